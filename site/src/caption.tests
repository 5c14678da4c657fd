// Where the caption goes, in an upright window and on a phone that's held sideways.
import test_tabs { BoundingBox, BrowserTab, becomes_true, css }
import ./fixed_rounds { played, round_that_went }
import ./player { caption, expect_in_window, play_first_hole, putt, resume, start }
import ./round { Round }

with test_tabs

test "on an upright phone, a match's result covers neither the cup, the flag nor the ball" {
  set_time_limit(120s)
  tab = resume(played([(10, 40)], from: played(List.filled(71, (180, 3)))))
  for _ in 0..2 {
    for (width, height) in [(320, 568), (375, 553), (375, 667), (390, 750)] {
      tab.resize(width, height)
      expect caption(tab)
        == "The greenskeeper wins match 1 by 9 to 0. Hit that miss again for a hole in one."
      for part in [".cup", ".flag", ".ball"] {
        expect not tab.bounding_box(css(".caption"))
          .overlaps(tab.bounding_box(css("#hole-10 .links {part}")))
      }
    }

    tab.reload()
  }
}

const upright_windows = [
  (320, 553), (320, 900), (375, 553), (390, 750), (430, 553), (553, 553), (759, 760), (760, 760),
  (820, 1180), (1049, 1050), (1050, 1050), (1080, 1920),
]

// Gives where the hole is in each window. No cup is nearer the top of its plot than 104 of 760
// units, a flag stands under 60 above that, and no ball is below 690.
fn expect_clear_of_play(tab: BrowserTab) -> List<BoundingBox> {
  var places = List<BoundingBox>()
  for (width, height) in upright_windows {
    tab.resize(width, height)
    (words, plot) =
      (tab.bounding_box(css(".caption")), tab.bounding_box(css("#hole-9 .links > svg")))
    unit = plot.height / 760.0
    in_play = BoundingBox { ..plot, y: plot.y + 44.0 * unit, height: (690.0 - 44.0) * unit }
    expect not words.overlaps(in_play)
    expect_in_window(words, width, height)
    expect not tab.overflows_horizontally(css(".caption"))
    places.push(plot)
  }

  places
}

test "in any upright window, no caption is where a cup, flag or ball can be, or moves the hole" {
  set_time_limit(120s)
  tab = resume(round_that_went("rwww lll h ."))
  places = expect_clear_of_play(tab)

  putt(tab, -90, 20)
  expect caption(tab) == "Splash. The ball goes back to where it was. Stroke 2."
  expect expect_clear_of_play(tab) == places

  for _ in 0..7 { putt(tab, 180, 3) }
  expect expect_clear_of_play(tab) == places
  expect caption(tab)
    == "Picked up. Greenskeeper's hole. You win match 1 by 4 to 4, with a miss redeemed. The greenskeeper is taking notes…"
}

test "the hole is in the same place, however wide the score above it" {
  set_time_limit(120s)
  var places = List<BoundingBox>()
  for round in [Round(), played(List.filled(72, (180, 3)))] {
    tab = resume(round, browser: "{round.holes.size}")
    tab.resize(320, 553)
    places.push(tab.bounding_box(css(".open > svg")))
  }

  expect places[0] == places[1]
}

// The caption is all in the window, and covers neither the hole in play nor any control.
fn expect_clear_caption(tab: BrowserTab, width: Int, height: Int) {
  tab.resize(width, height)
  box = tab.bounding_box(css(".caption"))
  expect_in_window(box, width, height)
  expect not tab.overflows_horizontally(css(".caption"))
  for part in ["#course", ".controls", ".scoreboard", ".contest", ".tools"] {
    expect not box.overlaps(tab.bounding_box(css(part)))
  }
}

test "on a phone held sideways, a new player's caption doesn't hide the cup" {
  (width, height) = each((568, 320), (667, 375), (932, 430))
  tab = start()
  expect_clear_caption(tab, width, height)
  expect caption(tab) == "Drag back from anywhere on the green, and let go."
}

fn expect_clear_caption_sideways(tab: BrowserTab) {
  for width in [568, 667, 759, 760, 844, 932] {
    for height in [320, 375, 430] { expect_clear_caption(tab, width, height) }
  }
}

test "on any phone held sideways, the longest and shortest captions cover nothing" {
  set_time_limit(120s)
  tab = start()
  play_first_hole(tab)
  longest = "Your favorite shot from hole 1, stroke 2… In the sand."
  expect becomes_true(10s, () => caption(tab) == longest)
  expect_clear_caption_sideways(tab)

  putt(tab, 180, 1)
  expect caption(tab) == "Stroke 2."
  expect_clear_caption_sideways(tab)
}

test "on any phone held sideways, the caption that ends a match covers nothing" {
  set_time_limit(120s)
  tab = resume(round_that_went("rwww lll h ."))
  for _ in 0..8 { putt(tab, 180, 3) }
  expect_clear_caption_sideways(tab)
  expect caption(tab)
    == "Picked up. Greenskeeper's hole. You win match 1 by 4 to 4, with a miss redeemed. The greenskeeper is taking notes…"
}
