import test_tabs { becomes_true, css, wait }
import ./player { caption, play_first_hole, putt, saved, start }

with test_tabs

test "a new hole shows the favorite shot failing, and then the miss dropping" {
  tab = start()
  play_first_hole(tab)
  expect becomes_true(
    10s,
    () => caption(tab) == "Your favorite shot from hole 1, stroke 2… In the sand.",
  )
  expect tab.count(css("#hole-2 .ghost-ball.favorite")) == 1
  expect becomes_true(10s, () => caption(tab) == "Your miss from hole 1, stroke 1… In the cup.")
  expect tab.count(css("#hole-2 .ghost-ball.miss.sinking")) == 1
  (ghost, cup) = (tab.bounding_box(css(".ghost-ball .head")), tab.bounding_box(css("#hole-2 .rim")))
  expect ghost.overlaps(cup)

  wait(2s)
  expect caption(tab) == "Hit that miss again for a hole in one."
  expect tab.count(css(".ghost-ball")) == 0 and tab.count(css("#hole-2 .trail")) == 0
}

test "a putt cuts the replays short" {
  tab = start()
  play_first_hole(tab)
  expect becomes_true(10s, () => tab.count(css(".ghost-ball")) == 1)
  putt(tab, 180, 2)
  for _ in 0..10 {
    expect tab.count(css(".ghost-ball")) == 0
    wait(500ms)
  }
}

test "a replay can be watched again, and starts over if it's asked for twice" {
  tab = start()
  play_first_hole(tab)
  wait(15s)
  before = saved(tab)
  tab.click("Watch it fail")
  wait(700ms)
  tab.click("Watch it drop")
  wait(100ms)
  expect caption(tab) == "Your miss from hole 1, stroke 1…"
  expect becomes_true(10s, () => caption(tab).ends_with("In the cup."))
  expect saved(tab) == before
}

test "a new hole's replays are shown though the page is open in another tab too" {
  (tab, forgotten) = (start(), start())
  forgotten.hide()
  play_first_hole(tab)
  expect becomes_true(10s, () => tab.count(css(".ghost-ball.favorite")) == 1)
}
