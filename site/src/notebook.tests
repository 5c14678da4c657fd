import test_tabs { BrowserTab, css, wait }
import ./fixed_rounds { on_flooded_hole }
import ./player { line_up, putt, resume, standing, start }

with test_tabs

fn counts(tab: BrowserTab) -> List<Text> { tab.texts(css(".tally b")) }

test "the notebook tallies each habit, and names one once it has been seen twice" {
  tab = start()
  expect counts(tab) == ["0", "0", "0", "0", "0"]
  putt(tab, -12, 45)
  expect tab.texts(css(".verdict")) == ["No habit so far. Once is an accident."]

  putt(tab, 62, 5)
  expect tab.texts(css(".tally")) == [
    "Banks left 0",
    "Banks right 0",
    "Hits too hard 0",
    "Leaves it short 2",
    "Aims at the flag 1",
  ]
  expect tab.texts(css(".verdict")) == ["To block next: Leaves it short"]
  expect tab.count(css(".marked")) == 3
    and tab.count(css(".goes_straight .marked:nth-child(2)")) == 1
  expect tab.texts(css(".notebook ol li"))
    == ["1. 12° left at 45% On the green", "2. 62° right at 5% On the green"]
}

test "a stroke isn't marked until its ball stops, and is forgotten eight strokes later" {
  tab = start()
  line_up(tab, -90, 15)
  tab.click("Putt")
  wait(300ms)
  expect counts(tab)[0] == "0"
  wait(3s)
  expect counts(tab)[0] == "1"

  for _ in 0..7 { putt(tab, 0, 1) }
  wait(3s)
  expect counts(tab)[0] == "1"
  putt(tab, 0, 1)
  expect counts(tab)[0] == "0"
}

test "breaking a habit strikes its marks through as the ball drops, and leaves the others" {
  tab = resume(on_flooded_hole())
  for _ in 0..3 { putt(tab, 180, 1) }
  line_up(tab, 155, 90)
  tab.click("Putt")
  wait(300ms)
  expect counts(tab)[0] == "2" and tab.count(css(".struck")) == 0

  wait(10s)
  expect counts(tab)[0] == "0" and counts(tab)[3] == "3" and standing(tab) == "Match 1 1 up"
  expect tab.count(css(".banks_left .marked")) == 0
  expect tab.count(css(".struck")) == tab.count(css(".banks_left .struck")) >= 2
  expect tab.texts(css(".verdict")) == ["To block next: Leaves it short"]
}
