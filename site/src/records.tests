import test_tabs { css, wait }
import ./golfers { Style }
import ./player { play_first_hole, putt, resume, start }

with test_tabs

test "the records say so when they're empty" {
  tab = start()
  tab.click("Scorecard")
  expect tab.is_visible("You haven't finished a hole yet.")
  tab.click("Stroke log")
  expect tab.is_visible("You haven't played a stroke yet.")
}

test "the scorecard has the finished holes, and the log has every stroke" {
  tab = start()
  play_first_hole(tab)
  wait(3s)
  putt(tab, -12, 45)
  wait(3s)
  putt(tab, 180, 1)

  tab.click("Scorecard")
  expect tab.texts(css("dialog tbody tr"))
    == ["Hole 1 The Interview Nothing 3 3", "Hole 2 Short Shrift Leaves it short 3 1"]
  expect tab.texts(css(".total")) == ["4 strokes over 2 holes, against a par of 6."]

  tab.click("Stroke log")
  expect tab.texts(css("dialog tbody tr")) == [
    "Hole 3 1 straight back 1% On the green Leaves it short",
    "Hole 2 1 12° left 45% In the cup Banks left",
    "Hole 1 3 62° right 10% In the cup",
    "Hole 1 2 62° right 5% On the green Leaves it short, Aims at the flag",
    "Hole 1 1 12° left 45% On the green Leaves it short",
  ]
}

test "a hole's name on the scorecard goes to it on the map" {
  tab = resume(Style.steady.play(20))
  tab.click("Scorecard")
  tab.click("The Interview")
  wait(1s)
  expect tab.count(css("dialog")) == 0 and tab.bounding_box(css("#hole-1")).y.abs() < 1.0
}
