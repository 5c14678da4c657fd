// The allowance for sand, as the player sees it.
import json
import test_tabs { BrowserTab, css, wait }
import ./fixed_rounds { in_sand_by_the_lake, on_sandy_hole, played }
import ./older_saves { in_older_form, saved_sand }
import ./physics { Shot }
import ./player {
  caption, log_of, marks, note_on, putt, resume, saved, stamps_on, standing, start, threat,
}
import ./round { Round }

with test_tabs

test "a short stroke from sand catches nobody, after a reload and in a second tab too" {
  set_time_limit(120s)
  (playing, watching) = (resume(on_sandy_hole()), start())
  expect standing(playing) == "Match 1 1 up" and marks(playing, :falls_short) == "2"
  putt(playing, -20, 45)
  playing.reload()
  putt(playing, 0, 10)
  playing.reload()
  for tab in [playing, watching] {
    expect log_of(tab, 2)[0] == "2 straight up 10% On the green Aims at the flag"
    expect threat(tab) == "Avoid Leaves it short"
  }

  putt(playing, -5, 10)
  expect_par_won(playing)
  playing.reload()
  expect_par_won(playing)
  expect_par_won(watching)
}

fn expect_par_won(tab: BrowserTab) {
  expect tab.texts(css("#hole-2 .medal")) == ["3 Par"]
  expect stamps_on(tab, 2) == ["Your hole", "Habit broken"] and standing(tab) == "Match 1 2 up"
}

test "the allowance ends once the ball is out of the sand" {
  tab = resume(on_sandy_hole())
  for (aim, power) in [(-20, 45), (-20, 5), (0, 5)] { putt(tab, aim, power) }
  expect threat(tab) == "Caught on stroke 3"
  expect log_of(tab, 2)[..2] == [
    "3 straight up 5% On the green Leaves it short, Aims at the flag",
    "2 20° left 5% On the green",
  ]
}

test "the stroke into the sand is judged as any other, and those that stay there aren't" {
  tab = resume(on_sandy_hole())
  putt(tab, -25, 25)
  expect threat(tab) == "Caught on stroke 1"
  for _ in 0..2 { putt(tab, -25, 1) }
  expect marks(tab, :falls_short) == "3" and tab.count(css(".falls_short .marked")) == 3
  expect log_of(tab, 2) == [
    "3 25° left 1% In the sand",
    "2 25° left 1% In the sand",
    "1 25° left 25% In the sand Banks right, Leaves it short, Aims at the flag",
  ]
}

test "a stroke that drops from the sand still shows its bank" {
  tab = resume(on_sandy_hole())
  for (aim, power) in [(-20, 45), (-30, 40)] { putt(tab, aim, power) }
  expect tab.texts(css("#hole-2 .medal")) == ["2 Birdie"]
  expect stamps_on(tab, 2) == ["Your hole", "Habit broken"]
  expect log_of(tab, 2)[0] == "2 30° left 40% In the cup Banks left"
}

test "a hard stroke from sand catches nobody" {
  tab = resume(in_sand_by_the_lake())
  putt(tab, 10, 45)
  expect threat(tab) == "Avoid Hits too hard"
  expect log_of(tab, 2)[0] == "2 10° right 45% On the green Banks right"
  putt(tab, 150, 15)
  expect_par_won(tab)
}

test "water catches a stroke from sand, and the next one is from sand again" {
  tab = resume(in_sand_by_the_lake())
  putt(tab, 10, 70)
  expect threat(tab) == "Caught on stroke 2"
  for (aim, power) in [(10, 45), (150, 15)] { putt(tab, aim, power) }
  expect marks(tab, :hits_hard) == "2"
  expect log_of(tab, 2)[1..3]
    == ["3 10° right 45% On the green Banks right", "2 10° right 70% In the water Banks right"]

  wait(2s)
  expect note_on(tab, 3)[0].starts_with("You banked left on 2 of your last 7 strokes,")
}

test "a stroke from sand can be the chosen miss, and its sign doesn't say that it was short" {
  tab = resume(played([(-20, 45), (0, 10), (-5, 10), (-20, 45)], from: on_sandy_hole()))
  tab.reload()
  expect note_on(tab, 4).last()
    == "On hole 2, stroke 2, you missed the cup. From this tee, that very shot drops."
}

// Opens the page on a card that an earlier version wrote.
fn open_card(card: [u8]) -> BrowserTab {
  tab = start()
  tab.store_file("round/0", card)
  tab.reload()
  tab
}

test "an older round keeps its stamps and signs, though its log now allows for sand" {
  tab = if each(true, false) {
    open_card(saved_sand)
  } else {
    resume(json.decode<Round>(saved_sand))
  }

  for _ in 0..2 {
    expect standing(tab) == "Match 1 1 up"
    expect stamps_on(tab, 2) == ["Greenskeeper's hole", "Caught on stroke 2"]
    expect note_on(tab, 3)[0].starts_with("You left it short on 3 of your last 6 strokes,")
    expect note_on(tab, 4)[2].starts_with("On hole 2, stroke 2, you came up short.")
    expect log_of(tab, 2)[1] == "2 straight up 10% On the green Aims at the flag"
    putt(tab, 180, 1)
    tab.reload()
  }
}

test "an older round's hole in play gets the allowance, even for a stroke that had caught" {
  tab = open_card(in_older_form(played([(-20, 45), (0, 10)], from: on_sandy_hole())))
  expect threat(tab) == "Avoid Leaves it short" and marks(tab, :falls_short) == "2"
  putt(tab, -5, 10)
  tab.reload()
  expect_par_won(tab)
}

test "the next hole of an older round doesn't cite the strokes from sand that it already has" {
  var round = played([(-20, 45), (0, 10)], from: on_sandy_hole())
  _ = round.make(:putt(Shot { aim: -5, power: 10 }))
  tab = open_card(in_older_form(round))
  wait(2s)
  expect stamps_on(tab, 2) == ["Greenskeeper's hole", "Caught on stroke 2"]
  expect note_on(tab, 3)[0].starts_with("You left it short on 2 of your last 6 strokes,")
}

test "a tab that's open on an earlier version changes no stamp when it saves" {
  tab = resume(played([(-20, 45), (0, 10)], from: on_sandy_hole()))
  putt(tab, -5, 10)
  wait(2s)
  round = played([(180, 1)], from: saved(tab) else panic("nothing is saved"))
  tab.store_file("round/0", in_older_form(round))
  for _ in 0..2 {
    expect caption(tab) == "Stroke 2."
    expect_par_won(tab)
    tab.reload()
  }
}

test "a damaged list of allowances costs neither the round nor a stamp" {
  tab = resume(played([(-20, 45), (0, 10), (-5, 10)], from: on_sandy_hole()))
  expect tab.stored_file("round.allowances")?.text() == `{"holes":[2]}`
  tab.store_file("round.allowances", "torn")
  tab.reload()
  expect_par_won(tab)
}
