import json
import test_tabs { BrowserTab, css, wait }
import ./fixed_rounds { on_flooded_hole }
import ./older_saves { saved_broken }
import ./physics { Aim, Power }
import ./player {
  caption, marks, note_on, play_first_hole, putt, resume, stamps_on, standing, start, threat,
}
import ./round { Round }

with test_tabs

test "the note counts the habit, and names the favorite shot and the miss" {
  tab = start()
  play_first_hole(tab)
  wait(5s)
  expect tab.texts(css("#hole-2 .sign header")) == ["Hole 2 · Par 3 Short Shrift"]
  expect note_on(tab, 2) == [
    "You left it short on 2 of your last 3 strokes, so I've laid sand across the green.",
    "Your shot from hole 1, stroke 2 now goes in the sand.",
    "On hole 1, stroke 1, you came up short. From this tee, that very shot drops.",
  ]
}

test "the sketches show the cited strokes as they were first played" {
  tab = start()
  play_first_hole(tab)
  wait(5s)
  miss = tab.attribute(css("#hole-2 .miss .route"), "d") else ""
  favorite = tab.attribute(css("#hole-2 .favorite .route"), "d") else ""
  expect miss.starts_with("M240.0 620.0L") and miss.ends_with("L146.0 177.9")
  expect favorite.starts_with("M146.0 178.0L")
}

test "the miss that the note names is a hole in one" {
  tab = start()
  play_first_hole(tab)
  wait(5s)
  putt(tab, -12, 45)
  expect tab.texts(css("#hole-2 .medal")) == ["1 Hole in one"]
}

test "an ace on the first hole gets a plain one, and the note says why" {
  tab = start()
  putt(tab, 22, 80)
  wait(5s)
  expect tab.texts(css("#hole-2 .sign header p")) == ["Hole 2 · Par 2"]
  expect tab.has_text(css("#hole-2 .words"), "You haven't left me a miss to build on")
  expect tab.count(css("#hole-2 .exhibit")) == 0
}

test "eight of the same shot can't be both blocked and perfect, so that hole is plain too" {
  tab = start()
  for _ in 0..8 { putt(tab, 0, 1) }
  wait(5s)
  expect tab.has_text(css("#hole-2 .words"), "nothing that I built passed its replays")
}

test "a finished hole's sign is stamped, and the caption says whose it is" {
  (shots, said, stamped) = each<(List<(Aim, Power)>, Text, List<Text>)>(
    ([(-30, 60)], "Hole in one. Your hole.", ["Your hole", "Habit broken", "Miss redeemed"]),
    ([(-30, 80)], "Hole in one. Your hole.", ["Your hole", "Habit broken"]),
    (
      [(-90, 20), (-30, 50)],
      "Birdie. Greenskeeper's hole.",
      ["Greenskeeper's hole", "Caught on stroke 1"],
    ),
    ([(180, 1), (180, 1), (180, 1), (155, 90)], "Bogey. Halved.", ["Halved", "Habit broken"]),
    (List.filled(8, (180, 3)), "Picked up. Greenskeeper's hole.", ["Greenskeeper's hole"]),
  )
  tab = resume(on_flooded_hole())
  for (aim, power) in shots {
    expect stamps_on(tab, 2) == []
    putt(tab, aim, power)
  }

  expect caption(tab) == "{said} The greenskeeper is taking notes…"
  expect stamps_on(tab, 2) == stamped and stamps_on(tab, 1) == ["Your hole"]
}

test "an older round is stamped and forgiven from its log, and its signs keep their words" {
  tab = resume(json.decode<Round>(saved_broken))
  expect standing(tab) == "Match 1 2 up" and marks(tab, :falls_short) == "0"
  expect stamps_on(tab, 2) == ["Your hole", "Habit broken", "Miss redeemed"]
  expect note_on(tab, 3)[0]
    == "You left it short on 2 of your last 4 strokes, so I've laid sand across the green."

  putt(tab, 0, 10)
  expect threat(tab) == "Caught on stroke 1"
  putt(tab, 40, 10)
  putt(tab, -5, 50)
  expect tab.texts(css("#hole-3 .medal")) == ["3 Par"]
  expect stamps_on(tab, 3) == ["Greenskeeper's hole", "Caught on stroke 1"]
  expect standing(tab) == "Match 1 1 up" and marks(tab, :falls_short) == "2"

  wait(2s)
  tab.reload()
  note = note_on(tab, 4)
  expect note[0]
    == "You left it short on 2 of your 3 strokes since hole 2, so I've laid sand across the green."
  expect note[1].starts_with("Your shot from hole 3,")
}

test "an ace on the flooded hole is conceded and forgiven, after a reload and in a second tab too" {
  set_time_limit(120s)
  (playing, watching) = (start(), start())
  for (aim, power) in [(-30, 50), (-90, 20), (45, 20)] { putt(playing, aim, power) }
  expect stamps_on(playing, 1) == ["Your hole"] and standing(playing) == "Match 1 1 up"
  wait(2s)
  expect threat(playing) == "Avoid Banks left"
  putt(playing, -30, 50)
  wait(2s)
  expect_left_bank_forgiven(playing)
  expect_left_bank_forgiven(watching)
  playing.reload()
  expect_left_bank_forgiven(playing)

  playing.click("Scorecard")
  playing.click("Stroke log")
  expect playing.texts(css("dialog tbody tr")).map(it => it.contains("Banks left"))
    == [false, false, true, true]
}

fn expect_left_bank_forgiven(tab: BrowserTab) {
  expect stamps_on(tab, 2) == ["Your hole", "Habit broken", "Miss redeemed"]
  expect standing(tab) == "Match 1 2 up" and threat(tab) == ""
  expect tab.count(css(".banks_left .struck")) == 2 and marks(tab, :banks_left) == "0"
  expect note_on(tab, 3)[..2] == [
    "I concede. You've broken the habit of banking left, and I've struck out its marks.",
    "I can't find a habit in your last strokes. Yet.",
  ]
}
