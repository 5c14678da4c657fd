// The caption in an upright window. app.tests has it on a phone that's held sideways.
import test_tabs { css }
import ./golfers { played }
import ./player { caption, resume }

with test_tabs

test "on an upright phone, a match's result covers neither the cup, the flag nor the ball" {
  set_time_limit(120s)
  tab = resume(played([(10, 40)], from: played(List.filled(71, (180, 3)))))
  for _ in 0..2 {
    for (width, height) in [(320, 568), (375, 553), (375, 667), (390, 750)] {
      tab.resize(width, height)
      expect caption(tab)
        == "The greenskeeper wins match 1 by 9 to 0. Hit that miss again for a hole in one."
      for part in [".cup", ".flag", ".ball"] {
        expect not tab.bounding_box(css(".caption"))
          .overlaps(tab.bounding_box(css("#hole-10 .links {part}")))
      }
    }

    tab.reload()
  }
}
