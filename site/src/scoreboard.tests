import test_tabs { css, wait }
import ./player { putt, start }

with test_tabs

test "the round's score counts finished holes against their par, and not the one in play" {
  tab = start()
  expect tab.texts(css(".scoreboard dd")) == ["1 of ∞", "0 par 3", "Even"]
  putt(tab, 22, 80)
  expect tab.texts(css(".scoreboard dd")) == ["1 of ∞", "1 par 3", "−2"]

  wait(3s)
  for _ in 0..7 { putt(tab, 0, 1) }
  expect tab.texts(css(".scoreboard dd")) == ["2 of ∞", "7 par 2", "−2"]
  putt(tab, 0, 1)
  expect tab.texts(css(".scoreboard dd")) == ["2 of ∞", "9 par 2", "+5"]
}

test "each tee starts with the sliders back in the middle" {
  tab = start()
  putt(tab, 22, 80)
  wait(3s)
  expect tab.texts(css(".controls b")) == ["straight up", "40%"]
}
