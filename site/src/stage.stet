// Where a tab has got to with the saved round. saving.stet moves it on.

// A tab begins by `looking`, and is `playing` for good once it gets there.
pub type Stage =
  // The cards haven't been read, and no round is shown.
  | looking
  // They've been read, but the round isn't shown yet. A long one waits here until it's all on them.
  | opening
  // The player has started a new round, and the cards still haven't been read. It may replace them.
  | giving_up
  // The player has started a new round, but the cards could be read after all, so none is lost.
  | spared
  | playing

pub type Event =
  // The cards' bytes were all read, whatever they held.
  | read
  // There's nothing to gain by keeping the round from the player.
  | stop_waiting
  // The player pressed "Start a new round".
  | start_over
  // The cards were read, and any round that was to be saved was written.
  | synced

pub table next_stage(stage: Stage, event: Event) -> Stage {
  :looking             | :read         => :opening
  :looking or :opening | :stop_waiting => :playing
  :looking             | :start_over   => :giving_up
  :opening             | :start_over   => :spared
  :giving_up           | :read         => :spared
  _                    | :synced       => :playing
  _                    | _             => stage
}
