// Keeps this tab's round and the saved one the same.
import storage
import ./cards { Found }
import ./disk
import ./formats
import ./pocket
import ./round { Move, Round }
import ./stage { Event, Stage, next_stage }
import ./stroke { Stroke }
import ./time_limits { Patience }

// This is a constant so that app.stet can claim that the running page never starts a round.
const first_visit = Round()

// A move shows at once, and is on disk a moment later. `on.outside_change` runs when the round has
// been replaced by another tab's.
pub helper saved_round(on.outside_change) {
  live old_save = storage.slot(
    pocket.old_key,
    first_visit,
    from_text: formats.decode_old_save,
    on.outside_change: follow_old_page(),
  )

  live other_tabs = storage.watch(cards.folder, on.outside_change: sync())

  // This isn't to be shown until `is_loading` is false.
  pub var value = @old_save.found else first_visit
  var stage = Stage.looking

  // What was on the cards when this tab last read or wrote them.
  var found = Found.nothing

  // Storage has refused a read or a save, or a save is overdue. That can happen at any stage, and
  // the tab then keeps trying.
  var is_in_trouble = false

  // A withheld card has answered late. That too can happen at any stage, and is never forgotten.
  var is_disk_slow = false

  pub live is_loading = @stage is :looking | :opening
  live is_starting_over = @stage is :giving_up | :spared
  live is_withheld = @found is :withheld(_)

  // A slow disk's cards can be read in the end, so they aren't given up.
  live may_give_up = @stage == :giving_up and not @is_disk_slow

  live patience: Patience = if @is_disk_slow {
    :long
  } else if @may_give_up {
    :last_try
  } else {
    :usual
  }

  // Whether there's nothing to write. Walking on to a new hole has to be written too.
  live is_up_to_date = not @is_withheld and @value == round_in(@found)

  // Whether leaving now would lose no play. This asks less than `is_up_to_date`, since a new hole
  // that wasn't saved is built again from the strokes that were.
  pub fn has_every_stroke() -> Bool { @value.log() == round_in(@found).log() }

  pub live is_out_of_reach = @is_in_trouble and @is_loading
  pub live has_failed = @is_in_trouble and not @is_loading and not @is_up_to_date

  pub live is_garbled = @value == first_visit
    and (@found is :garbled or (@found is :nothing and @old_save.is_unreadable))

  // This takes a move and not a closure, so that whatever the page does is one of the round's own
  // methods.
  pub fn make(move: Move) -> Stroke? {
    if @is_loading { return none }

    played = @value.make(move)

    // A new round's stroke mustn't be replayed on the old one.
    if played is some(stroke) and not @is_starting_over { pocket.note_stroke(stroke) }
    sync()
    played
  }

  pub fn start_over() {
    if not @is_loading { return }

    move_on(:start_over)
    @is_in_trouble = false

    // A try that's under way would only wait for those cards again.
    if @is_withheld { sync.stop() }
    sync()
  }

  task load { sync() }

  task try_again {
    run while @is_in_trouble and not sync.running

    await sleep(time_limits.between_tries)
    sync()
  }

  // A save may never end, so the warning doesn't wait to hear that it has failed.
  task notice_delay {
    run while not @is_loading and not @is_up_to_date

    await sleep(time_limits.before_warning)
    @is_in_trouble = true
  }

  // A card that's only slow answers in the end, and has to be given longer.
  task notice_slow_disk {
    run while @is_withheld

    :withheld(keys) = @found else return
    if await disk.can_read(keys) { @is_disk_slow = true }
  }

  // Reads the cards, takes in what they have, and writes whatever they then lack.
  pub action sync() {
    queue if running

    await cards.update(
      @found,
      @patience,
      @may_give_up,
      latest => {
        take_in(latest)
        if @is_up_to_date { none } else { @value }
      },
      report => match report {
        :done(on_cards) => note_success(on_cards)
        :gave_up(new_round) => note_fresh_start(new_round)
        :refused => note_refusal()
      },
    )
  }

  // This may replace the tab's round with the saved one, and end the loading. Either of those may
  // play a stroke again.
  fn take_in(latest: Found) {
    // This comes first, since it goes by what the tab knew before.
    if latest is :round(saved) { catch_up(saved) }
    @found = latest
    if @is_withheld { return }

    if @is_loading { @is_in_trouble = false }
    move_on(:read)

    // A long round is carried over before it's shown, or the first stroke would be unsaved until
    // all its cards were written.
    if @value.holes.size <= cards.holes_per_card { move_on(:stop_waiting) }
  }

  // If two tabs have parted, the first to save wins. But one whose saves have been failing may have
  // finished holes since, so it keeps them, and `cards.write` goes on refusing it.
  fn catch_up(saved: Round) {
    if @value.continues(saved) { return }

    if saved.continues(@value) or @is_loading or @is_up_to_date or @value == first_visit {
      replace_with(saved)
    } else if not @has_failed and not @is_starting_over {
      // This tab putted before it had heard of the other's move, so its stroke comes second.
      overtaken = @value.current().strokes.last()?.shot
      replace_with(saved)
      if overtaken is some(shot) { _ = make(:putt(shot)) }
    }
  }

  fn note_success(on_cards: Found) {
    @found = on_cards

    // A move that was made meanwhile is still to be saved.
    if @is_up_to_date { @is_in_trouble = false }
    tidy_pocket()
    move_on(:synced)
  }

  fn note_fresh_start(new_round: Round) {
    // The stroke in the pocket is the old round's, and a reload mustn't play it on the new one.
    pocket.forget_stroke()
    note_success(:round(new_round))
  }

  fn note_refusal() {
    @is_in_trouble = true

    // A browser that has never saved a card may allow none, and its player can still play. So can
    // one whose round is known, and only couldn't be carried over.
    has_no_cards = not @is_withheld and not pocket.has_cards()
    if has_no_cards or @stage == :opening { move_on(:stop_waiting) }
  }

  fn move_on(event: Event) {
    was_loading = @is_loading
    @stage = next_stage(@stage, event)
    if was_loading and @stage == :playing { replay_unsaved_stroke() }
  }

  // The page may have been reloaded before its last stroke reached the cards.
  fn replay_unsaved_stroke() {
    stroke = pocket.last_stroke() else return
    if @value.current().is_waiting_for(stroke) and not @is_garbled { _ = make(:putt(stroke.shot)) }
  }

  fn tidy_pocket() {
    :round(saved) = @found else return
    if @old_save.found is some(moved) and saved.continues(moved) { pocket.remove_old_save() }
    if @old_save.is_unreadable { pocket.put_old_save_aside() }
    pocket.note_cards()
  }

  // A tab that's still on an earlier version of the page may play on before its round has moved.
  fn follow_old_page() {
    if @old_save.found is some(round) and round.continues(@value) {
      replace_with(round)
      sync()
    }
  }

  fn replace_with(round: Round) {
    @value = round
    if not @is_loading { _ = on.outside_change() }
  }
}

// Cards that have no round to give are as good as a new one.
fn round_in(found: Found) -> Round { found.as_round() else first_visit }
