import test_tabs { css, wait }
import ./golfers { Style }
import ./player { caption, putt, resume, saved, scoreboard, start }

with test_tabs

test "play runs on from a full card to a new one, in both of two tabs and after a reload" {
  set_time_limit(120s)
  var round = Style.steady.play(48)
  (playing, watching) = (resume(round), start())
  for _ in 0..3 {
    shot = round.current().design.brief()?.miss.shot else panic("the hole is plain")
    _ = round.play(shot)
    round.walk_on()
    putt(playing, shot.aim, shot.power)
    wait(2s)
    playing.reload()
    expect saved(playing) == round
    for tab in [playing, watching] { expect scoreboard(tab)[0] == "{round.holes.size} of ∞" }
  }

  expect playing.stored_file("round/1")?.text() == json.encode(Card { holes: round.holes[50..] })
}

type Flaw = torn | gap | short_card | long_card | swapped | unfinished_hole

test "cards that don't make a round are all put aside, and none is left in the new round" {
  set_time_limit(120s)
  var holes = Style.steady.play(51).holes
  flaw = each(Flaw.all)
  if flaw == :swapped { holes.swap(3, 4) }
  if flaw == :unfinished_hole { holes[3].strokes.clear() }
  cut = if flaw == :short_card { 49 } else if flaw == :long_card { 51 } else { 50 }
  first = json.encode(Card { holes: holes[..cut] })
  second: Text = if flaw == :torn { "\{" } else { json.encode(Card { holes: holes[cut..] }) }
  cards = [(0, first), (if flaw == :gap { 2 } else { 1 }, second)]

  tab = start()
  for (index, text) in cards.reversed() { tab.store_file("round/{index}", text) }
  tab.reload()
  expect caption(tab) == "Your saved round couldn't be read, so this is a new one."

  putt(tab, 180, 3)
  tab.reload()
  expect caption(tab) == "Stroke 2." and saved(tab)?.log().size == 1
  for (index, text) in cards {
    expect tab.stored_file("round.unread/{index}")?.text() == text
  }
}
