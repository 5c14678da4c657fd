fn after(events: [Event]) -> Stage {
  var stage = Stage.looking
  for event in events { stage = next_stage(stage, event) }
  stage
}

test "cards are only given up at the player's word, and never once read" (events: List<Event>) {
  if after(events) == :giving_up {
    expect events.has(:start_over) and not events.has(:read) and not events.has(:synced)
  }
}

test "once a round is shown, the page never goes back to waiting" (events: List<Event>) {
  expect (after(events) is :looking | :opening) == events.all(it => it == :read)
}

test "a new round is on its way until it's synced, whether or not the old one turns up" {
  expect after([:start_over, :stop_waiting]) == :giving_up
  expect after([:start_over, :read, :stop_waiting]) == :spared
  expect after([:read, :start_over]) == :spared
  expect after([:start_over, :read, :synced]) == :playing
}
