import json
import test_tabs { BrowserTab, open_blank_tab, wait }
import ./fixed_rounds { played }
import ./golfers { Style }
import ./notes
import ./older_saves { saved_sand }
import ./physics { Shot }
import ./player { ball, caption, is_warned, note_on, putt, resume, saved, scoreboard, start }

with test_tabs

const tap_back = Shot { aim: 180, power: 3 }

// It stands on hole 3, at +13.
fn sixteen_taps() -> Round { played(List.filled(16, (180, 3))) }

fn resume_with_no_room(round: Round) -> BrowserTab {
  tab = open_blank_tab()
  tab.store(:local, "round", json.encode(round))
  tab.set_storage_full(true)
  tab.visit("/")
  tab
}

test "an earlier version's round carries over by itself, and play goes on from there" {
  var round = sixteen_taps()
  tab = resume(round)
  expect scoreboard(tab) == ["3 of ∞", "0 par 2", "+13"]
  expect note_on(tab, 3) == notes.paragraphs(round.current()).map(it => it.text)
  expect saved(tab) == round and tab.stored(:local, "round") is none

  putt(tab, 180, 3)
  _ = round.play(tap_back)
  for _ in 0..2 {
    tab.reload()
    expect scoreboard(tab) == ["3 of ∞", "1 par 2", "+13"]
    expect saved(tab) == round and round.log().size == 17
  }
}

test "an earlier version's round isn't lost if the device refuses to move it" {
  round = sixteen_taps()
  tab = resume_with_no_room(round)
  tab.reload()
  expect scoreboard(tab) == ["3 of ∞", "0 par 2", "+13"] and is_warned(tab)
  expect saved(tab) is none and tab.stored(:local, "round") == json.encode(round)

  tab.set_storage_full(false)
  tab.reload()
  expect scoreboard(tab) == ["3 of ∞", "0 par 2", "+13"] and not is_warned(tab)
  expect saved(tab) == round
}

test "what an old tab plays before its round has moved is carried over too" {
  var round = sixteen_taps()
  tab = resume_with_no_room(round)
  tab.set_storage_full(false)
  _ = round.play(tap_back)
  tab.store(:local, "round", json.encode(round))
  expect scoreboard(tab) == ["3 of ∞", "1 par 2", "+13"] and saved(tab) == round
}

// A crash can bring the old save back, and an old tab can write another, which may be longer.
test "an earlier version's round never replaces later play" {
  var round = sixteen_taps()
  old_save = json.encode(each(sixteen_taps(), Style.steady.play(5)))
  tab = resume(round)
  putt(tab, 180, 3)
  _ = round.play(tap_back)

  tab.store(:local, "round", old_save)
  expect scoreboard(tab) == ["3 of ∞", "1 par 2", "+13"]
  tab.reload()
  expect scoreboard(tab) == ["3 of ∞", "1 par 2", "+13"] and saved(tab) == round
}

test "the round goes on when it can't be saved, and the player is told" {
  tab = start()
  tab.set_storage_full(true)
  putt(tab, 0, 20)
  expect ball(tab) == "translate(240.0 419.0)"
  expect is_warned(tab)
}

test "a refused save is made once there's room, without another move" {
  tab = start()
  tab.set_storage_full(true)
  for _ in 0..2 { putt(tab, 180, 3) }
  expect is_warned(tab) and saved(tab) is none

  tab.set_storage_full(false)
  wait(2s)
  expect not is_warned(tab) and saved(tab)?.log().size == 2
}

test "a warning that's dismissed stays away until saving has worked and failed again" {
  tab = start()
  tab.set_storage_full(true)
  putt(tab, 180, 3)
  tab.click("Dismiss")
  putt(tab, 180, 3)
  expect not is_warned(tab)

  tab.set_storage_full(false)
  putt(tab, 180, 3)
  tab.set_storage_full(true)
  putt(tab, 180, 3)
  expect is_warned(tab)
}

test "an earlier version's garbled round is put aside, and the player is told" {
  tab = start()
  tab.store(:local, "round", `{"holes":[]}`)
  tab.reload()
  expect caption(tab) == "Your saved round couldn't be read, so this is a new one."
  putt(tab, 0, 20)
  expect caption(tab) == "Stroke 2."
  expect tab.stored(:local, "round.unread") == `{"holes":[]}`
}

test "garbled cards are put aside at the first stroke, and the player is told" {
  tab = start()
  tab.store_file("round/0", "torn".bytes)
  tab.reload()
  expect caption(tab) == "Your saved round couldn't be read, so this is a new one."
  expect tab.stored_file("round/0")?.text() == "torn"

  putt(tab, 180, 3)
  tab.reload()
  expect caption(tab) == "Stroke 2." and tab.stored_file("round.unread/0")?.text() == "torn"
}

test "an older round with a stroke from sand carries over, and its old save is then removed" {
  round = json.decode<Round>(saved_sand)
  tab = resume(round)
  expect saved(tab) == round.with_sand_marked() and tab.stored(:local, "round") is none
}
