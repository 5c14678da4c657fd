import random
import test_tabs { BrowserTab, css, wait }
import ./golfers { Style }
import ./notes
import ./player { caption, line_up, note_on, putt, resume, saved, scoreboard, start }
import ./round { Round }

with test_tabs

// Plays out the hole both on the page and in `round`, and waits for the next. Copying the miss that
// the sign names keeps these tests short.
fn play_hole(tab: BrowserTab, edit round: Round) {
  var rng = random.new(round.holes.size)
  while not round.current().is_finished() {
    hole = round.current()
    shot = hole.design.brief()?.miss.shot else Style.steady.shot(hole, edit rng)
    _ = round.play(shot)
    putt(tab, shot.aim, shot.power)
  }

  round.walk_on()
  wait(2s)
}

test "past the eighteenth hole, the page has saved every stroke that was played and nothing else" {
  set_time_limit(120s)
  var round = Round()
  tab = start()
  for _ in 0..20 {
    play_hole(tab, edit round)
    expect saved(tab) == round

    // No claim says what's drawn, so each new sign and the last hole's score are read back.
    (played, next) = (round.holes[round.holes.size - 2], round.current())
    expect tab.texts(css("#hole-{played.number} .medal b")) == ["{played.score()}"]
    expect note_on(tab, next.number) == notes.paragraphs(next).map(it => it.text)
  }
}

test "a long round is carried on from where it was, and its score counts every hole" {
  set_time_limit(120s)
  var round = Style.steady.play(99)
  tab = resume(round)
  for _ in 0..2 { play_hole(tab, edit round) }
  expect saved(tab) == round

  var strokes = 0, par = 0
  for hole in round.holes[..101] {
    strokes += if hole.strokes.any(it => it.ending == :holed) { hole.strokes.size } else { 9 }
    par += if hole.design.plan is :plain(_) { 2 } else { 3 }
  }

  expect scoreboard(tab)[2] == "+{strokes - par}"
  tab.click("Scorecard")
  expect tab.texts(css(".total")) == ["{strokes} strokes over 101 holes, against a par of {par}."]
}

test "holes that are finished while the store is full are kept, and saved once there's room" {
  set_time_limit(120s)
  var round = Round()
  tab = start()
  play_hole(tab, edit round)
  saved_before = saved(tab)

  tab.set_storage_full(true)
  for _ in 0..2 { play_hole(tab, edit round) }
  expect saved(tab) == saved_before
  expect scoreboard(tab)[0] == "4 of ∞"

  tab.set_storage_full(false)
  play_hole(tab, edit round)
  expect saved(tab) == round
}

test "the one other thing that's saved, the mute button, leaves the round alone" {
  round = Style.steady.play(2)
  tab = resume(round)
  tab.click("Mute")
  tab.click("Unmute")
  expect saved(tab) == round
}

test "a tab that was hidden while another played on doesn't put its old round back" {
  set_time_limit(120s)
  var round = Round()
  (stale, playing) = (start(), start())
  stale.hide()
  for _ in 0..2 { play_hole(playing, edit round) }
  stale.show()
  play_hole(stale, edit round)
  expect saved(playing) == round
}

// Plays a shot, and gives each thing that the page then says, up to the next hole's first replay.
fn commentary_on(tab: BrowserTab, shot: Shot) -> List<Text> {
  line_up(tab, shot.aim, shot.power)
  tab.click("Putt")
  var said = List<Text>()
  for _ in 0..18 {
    if said.last() != caption(tab) { said.push(caption(tab)) }
    if tab.count(css(".ghost-ball")) > 0 { break }
    wait(500ms)
  }

  said
}

test "a tab that's left idle changes nothing that the player sees as a hole ends" {
  set_time_limit(120s)

  // A short putt drops, a long one drops, or the eighth stroke misses.
  (earlier, last) = each<(List<Shot>, Shot)>(
    ([Shot { aim: -12, power: 45 }, Shot { aim: 62, power: 5 }], Shot { aim: 62, power: 10 }),
    ([], Shot { aim: 22, power: 80 }),
    (List.filled(7, Shot { aim: 0, power: 2 }), Shot { aim: 90, power: 100 }),
  )
  var round = Round()
  for shot in earlier { _ = round.play(shot) }

  alone = resume(round, browser: "another")
  expected = commentary_on(alone, last)
  expect expected[1].ends_with("The greenskeeper is taking notes…")
  alone.close()

  (playing, idle) = (resume(round), start())
  if each(true, false) { idle.hide() }
  expect commentary_on(playing, last) == expected
}

test "if the tab that ended a hole is closed, another walks on, and is then as quick as ever" {
  (closed, other) = (start(), start())
  line_up(closed, 22, 80)
  closed.click("Putt")
  closed.close()
  wait(10s)
  expect other.texts(css(".flag text")) == ["2", "1"]

  putt(other, -5, 52)
  wait(2s)
  expect scoreboard(other)[0] == "3 of ∞"
}
