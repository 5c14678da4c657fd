import test_tabs { css, wait }
import ./fixed_rounds { on_flooded_hole }
import ./player {
  caption, expect_in_window, line_up, note_on, putt, resume, scoreboard, stamps_on, standing, start,
  threat,
}

with test_tabs

test "the round's score counts finished holes against their par, and not the one in play" {
  tab = start()
  expect scoreboard(tab) == ["1 of ∞", "0 par 3", "Even"]
  putt(tab, 22, 80)
  expect scoreboard(tab) == ["1 of ∞", "1 par 3", "−2"]

  wait(3s)
  for _ in 0..7 { putt(tab, 0, 1) }
  expect scoreboard(tab) == ["2 of ∞", "7 par 2", "−2"]
  putt(tab, 0, 1)
  expect scoreboard(tab) == ["2 of ∞", "9 par 2", "+5"]
}

test "each tee starts with the sliders back in the middle" {
  tab = start()
  putt(tab, 22, 80)
  wait(3s)
  expect tab.texts(css(".controls b")) == ["straight up", "40%"]
}

test "the habit to avoid is named until the ball stops in the water, and the hole is then lost" {
  tab = resume(on_flooded_hole())
  line_up(tab, -90, 20)
  tab.click("Putt")
  while caption(tab).is_empty() {
    expect threat(tab) == "Avoid Banks left" and not tab.has_text(css("body"), "Caught")
    wait(200ms)
  }

  expect threat(tab) == "Caught on stroke 1" and standing(tab) == "Match 1 1 up"
  line_up(tab, -30, 50)
  tab.click("Putt")
  while caption(tab).is_empty() {
    expect standing(tab) == "Match 1 1 up" and stamps_on(tab, 2) == []
    wait(200ms)
  }

  expect threat(tab) == "" and standing(tab) == "Match 1 All square"
  wait(2s)
  expect threat(tab) == "Avoid Banks left"
  expect note_on(tab, 3)[0].starts_with("You banked left on 2 of your last 5 strokes")
}

test "a hole that blocks nothing has no habit to avoid" {
  tab = start()
  expect threat(tab) == "" and standing(tab) == "Match 1 All square"
}

test "the match and the habit stay in view on a phone, clear of the hole" {
  set_time_limit(120s)
  tab = resume(on_flooded_hole())
  for said in ["Avoid Banks left", "Caught on stroke 1"] {
    for (width, height) in [(320, 568), (390, 844), (568, 320), (932, 430), (1280, 800)] {
      tab.resize(width, height)
      expect threat(tab) == said and not tab.overflows_horizontally(css(".contest"))
      for part in [".standing", ".threat"] {
        box = tab.bounding_box(css(part))
        expect_in_window(box, width, height)
        expect box.height > 10.0
        for other in ["#course", ".caption", ".controls", ".scoreboard"] {
          expect not box.overlaps(tab.bounding_box(css(other)))
        }
      }
    }

    putt(tab, -90, 20)
  }
}

test "picking up uncaught squares the match, and forgives nothing" {
  tab = resume(on_flooded_hole())
  for _ in 0..8 {
    expect threat(tab) == "Avoid Banks left"
    putt(tab, 180, 3)
  }

  expect standing(tab) == "Match 1 All square"
  wait(2s)
  expect tab.count(css("#hole-3 .sign")) == 1 and not tab.has_text(css("#hole-3 .sign"), "concede")
}
