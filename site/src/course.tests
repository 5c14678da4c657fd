import test_tabs { becomes_true, css, role, wait }
import ./fixed_rounds { played, round_that_went }
import ./golfers { Style }
import ./player {
  caption, line_up, play_first_hole, putt, resume, saved, scoreboard, standing, start,
}

with test_tabs

test "a finished hole stays on the map with its score and its strokes, below the next" {
  tab = start()
  play_first_hole(tab)
  expect caption(tab) == "Par. Your hole. The greenskeeper is taking notes…"
  expect tab.count(css(".plot")) == 1

  wait(5s)
  expect tab.texts(css(".flag text")) == ["2", "1"]
  expect tab.texts(css("#hole-1 .medal")) == ["3 Par"]
  expect tab.texts(css("#hole-1 .trail text")) == ["1", "2"]
  expect tab.attribute(css("#hole-1 .trail g", text: "1"), "transform") == "translate(146.0 177.9)"
  expect tab.attribute(css("#hole-1 .trail g", text: "2"), "transform") == "translate(190.7 154.2)"
  expect tab.count(css("#hole-2 .ball.yours")) == 1 and tab.count(css("#hole-1 .ball.yours")) == 0
}

test "the score isn't given away while the ball is still rolling" {
  tab = start()
  line_up(tab, 22, 80)
  tab.click("Putt")
  wait(500ms)
  expect tab.count(css(".medal")) == 0 and tab.count(css(".trail")) == 0
  wait(3s)
  expect tab.texts(css(".medal")) == ["1 Hole in one"]
}

test "the eighth miss picks the ball up, and the round goes on" {
  tab = start()
  for _ in 0..7 { putt(tab, 0, 1) }
  expect caption(tab) == "Last stroke."
  putt(tab, 0, 1)
  wait(5s)
  expect tab.texts(css(".medal")) == ["9 Picked up"] and tab.count(css(".plot")) == 2
}

test "a reload between two holes still builds just one more" {
  tab = start()
  play_first_hole(tab)
  tab.reload()
  wait(20s)
  expect tab.texts(css(".flag text")) == ["2", "1"]
}

test "two tabs that putt at once, and both walk on, share one round" {
  (first, second) = (start(), start())
  line_up(first, -12, 45)
  line_up(second, 62, 5)
  first.click("Putt")
  wait(100ms)
  second.click("Putt")
  wait(3s)
  putt(first, 62, 10)
  wait(20s)
  for tab in [first, second] {
    expect tab.texts(css(".medal")) == ["3 Par"] and tab.texts(css(".flag text")) == ["2", "1"]
  }
}

test "an old hole can be scrolled back to, but not played" {
  tab = resume(Style.steady.play(12))
  before = saved(tab)
  tab.scroll_by(css("#course"), 0.0, 800.0)
  wait(1s)
  tab.point_at(role(:img, "Hole 12"), 240.0, 300.0)
  tab.pointer_down()
  tab.point_at(role(:img, "Hole 12"), 240.0, 400.0)
  tab.pointer_up()
  wait(1s)
  expect saved(tab) == before

  tab.click("Back to hole 13")
  wait(1s)
  expect tab.bounding_box(css("#hole-13")).y == 0.0 and not tab.is_visible("Back to hole 13")
}

test "the map walks up to a new hole" {
  tab = start()
  putt(tab, 22, 80)
  wait(2200ms)
  expect -790.0 < tab.bounding_box(css("#hole-2")).y < -10.0
  wait(2s)
  expect tab.bounding_box(css("#hole-2")).y == 0.0
}

test "with reduced motion, the map is at a new hole as soon as it appears" {
  tab = start()
  tab.resize(1366, 768)
  tab.set_reduced_motion(true)
  putt(tab, 22, 80)
  expect becomes_true(3s, () => tab.count(css("#hole-2")) == 1)
  for _ in 0..6 {
    expect tab.bounding_box(css("#hole-2")).y == 0.0
    wait(200ms)
  }
}

test "a match's result is called as its ninth hole ends, and its board stands before the tenth" {
  set_time_limit(120s)
  tab = resume(played(List.filled(71, (180, 3))))
  expect standing(tab) == "Match 1 8 down"
  putt(tab, 180, 3)
  expect standing(tab) == "Match 1 9 down"
  expect caption(tab)
    == "Picked up. Greenskeeper's hole. The greenskeeper wins match 1 by 9 to 0. The greenskeeper is taking notes…"

  wait(4s)
  expect standing(tab) == "Match 2 All square"
  expect scoreboard(tab) == ["10 of ∞", "0 par 2", "+62"]
  expect tab.texts(css(".board"))
    == ["The greenskeeper wins match 1 by 9 to 0. Holes: 0 won, 9 lost and 0 halved"]
  (tenth, board) = (tab.bounding_box(css("#hole-10")), tab.bounding_box(css(".board")))
  expect tenth.y == 0.0 and tenth.height <= board.y
  expect board.y + board.height <= tab.bounding_box(css("#hole-9")).y
}

test "the next match's first tee gives the result, after a reload too, until the first putt" {
  set_time_limit(120s)
  tab = resume(played(List.filled(71, (180, 3))))
  expect caption(tab) == "Last stroke."
  putt(tab, 180, 3)
  wait(10s)
  for _ in 0..2 {
    expect caption(tab) == "The greenskeeper wins match 1 by 9 to 0. No tricks on this one."
    tab.reload()
  }

  putt(tab, 180, 3)
  expect caption(tab) == "Stroke 2."
}

test "only a match's first tee gives a result, which is that of the match before" {
  (script, told) = each(
    ("wwww wwww .", ""),
    ("wwww llll h  .", "Match 1 is halved, 4 to 4. "),
    ("wwww llll h  w.", ""),
    ("wwww llll h  wwww wlll h  .", "You win match 2 by 5 to 3. "),
  )
  tab = resume(round_that_went(script))
  expect caption(tab) == "{told}Hit that miss again for a hole in one."
}

test "a replay takes the caption from a match's result, and gives it back" {
  tab = resume(round_that_went("wwww wwww l  ."))
  tab.click(css("#hole-10 .miss button"))
  wait(100ms)
  expect caption(tab) == "Your miss from hole 1, stroke 1…"
  expect becomes_true(
    10s,
    () => caption(tab) == "You win match 1 by 8 to 1. Hit that miss again for a hole in one.",
  )
}
