import test_tabs { css, in_row, wait }
import ./fixed_rounds { played, round_that_went }
import ./golfers { Style }
import ./player { line_up, play_first_hole, putt, resume, start }

with test_tabs

test "the records say so when they're empty" {
  tab = start()
  tab.click("Scorecard")
  expect tab.is_visible("You haven't finished a hole yet.")
  expect tab.is_visible("Your record: 0 won, 0 lost and 0 halved.")
  tab.click("Stroke log")
  expect tab.is_visible("You haven't played a stroke yet.")
}

test "the scorecard has the finished holes, and the log has every stroke" {
  tab = start()
  play_first_hole(tab)
  wait(3s)
  putt(tab, -12, 45)
  wait(3s)
  putt(tab, 180, 1)

  tab.click("Scorecard")
  expect tab.texts(css("dialog tbody tr")) == [
    "Hole 1 The Interview Nothing 3 3 Your hole",
    "Hole 2 Short Shrift Leaves it short 3 1 Your hole, Habit broken, Miss redeemed",
  ]
  expect tab.texts(css(".total")) == ["4 strokes over 2 holes, against a par of 6."]

  tab.click("Stroke log")
  expect tab.texts(css("dialog tbody tr")) == [
    "Hole 3 1 straight back 1% On the green Leaves it short",
    "Hole 2 1 12° left 45% In the cup Banks left",
    "Hole 1 3 62° right 10% In the cup",
    "Hole 1 2 62° right 5% On the green Leaves it short, Aims at the flag",
    "Hole 1 1 12° left 45% On the green Leaves it short",
  ]
}

test "a hole's name on the scorecard goes to it on the map" {
  tab = resume(Style.steady.play(20))
  tab.click("Scorecard")
  tab.click("The Interview")
  wait(1s)
  expect tab.count(css("dialog")) == 0 and tab.bounding_box(css("#hole-1")).y.abs() < 1.0
}

test "a hole's name goes to it on either side of a match's board" {
  round = Style.steady.play(30)
  number = each(9, 10)
  tab = resume(round)
  tab.click("Scorecard")
  tab.click(in_row("Hole {number}", notes.title(round.holes[number - 1])))
  wait(1s)
  expect tab.bounding_box(css("#hole-{number}")).y.abs() < 1.0
}

test "the scorecard lists finished matches, latest first, and the record over them" {
  script = "wwww llll h  rwww llll h  rrrr llll l  wwrr wwhh l  wwww wwww ."
  tab = resume(round_that_went(script))
  tab.click("Scorecard")
  expect tab.texts(css(".matches tbody tr")) == [
    "Match 4 6 1 2 2 You",
    "Match 3 4 5 0 4 The greenskeeper",
    "Match 2 4 4 1 1 You",
    "Match 1 4 4 1 0 Halved",
  ]
  expect tab.texts(css(".record")) == ["Your record: 2 won, 1 lost and 1 halved."]
}

test "a match isn't on the scorecard until its last ball has stopped" {
  tab = resume(played(List.filled(71, (180, 3))))
  line_up(tab, 180, 3)
  tab.click("Putt")
  tab.click("Scorecard")
  expect tab.texts(css(".record")) == ["Your record: 0 won, 0 lost and 0 halved."]
  wait(5s)
  expect tab.texts(css(".matches tbody tr")) == ["Match 1 0 9 0 0 The greenskeeper"]
  expect tab.texts(css(".record")) == ["Your record: 0 won, 1 lost and 0 halved."]
}

test "the scorecard shows its longest stamps in full, and doesn't scroll sideways" {
  tab = resume(round_that_went("lrwh wwww l  rwww llll h  ."))
  tab.click("Scorecard")
  for (width, height) in [(1024, 768), (1366, 768), (1920, 1080)] {
    tab.resize(width, height)
    expect tab.texts(css("dialog td:last-child"))[..2]
      == ["Greenskeeper's hole, Caught on stroke 1", "Your hole, Habit broken, Miss redeemed"]
    for part in ["dialog", "dialog .data-table", "dialog th", "dialog td"] {
      expect not tab.overflows_horizontally(css(part))
    }
  }
}
