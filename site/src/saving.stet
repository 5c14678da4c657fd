// Keeps this tab's round and the saved one the same.
import storage
import ./cards { Found }
import ./disk
import ./formats
import ./pocket
import ./round { Move, Round }
import ./stroke { Stroke }
import ./time_limits { Patience }

// This is a constant so that app.stet can claim that the running page never starts a round.
const first_visit = Round()

// A move shows at once, and is on disk a moment later. `on.outside_change` runs when the round has
// been replaced by another tab's.
pub helper saved_round(on.outside_change) {
  live old_save = storage.slot(
    pocket.old_key,
    first_visit,
    from_text: formats.decode_old_save,
    on.outside_change: follow_old_page(),
  )

  live other_tabs = storage.watch(cards.folder, on.outside_change: sync())

  // This isn't to be shown until `is_loading` is false.
  pub var value = @old_save.found else first_visit
  pub var is_loading = true

  // What was on the cards when this tab last read or wrote them.
  var found = Found.nothing
  var has_read = false

  // This is also set by a save that's taking too long.
  pub var is_refused = false

  // The player has asked for a new round, and it hasn't yet taken the old one's place.
  var is_starting_over = false
  var is_disk_slow = false

  // Once a round has turned out to be readable, it isn't given up.
  live may_give_up = @is_starting_over and not @has_read and not @is_disk_slow

  live patience: Patience = if @is_disk_slow {
    :long
  } else if @may_give_up {
    :last_try
  } else {
    :usual
  }

  live is_withheld = @found is :withheld(_)
  live is_saved = not @is_withheld and @value == (@found.as_round() else first_visit)
  pub live has_failed = @is_refused and not @is_loading and not @is_saved

  pub live is_garbled = @value == first_visit
    and (@found is :garbled or (@found is :nothing and @old_save.is_unreadable))

  // This takes a move and not a closure, so that whatever the page does is one of the round's own
  // methods.
  pub fn make(move: Move) -> Stroke? {
    if @is_loading { return none }

    played = @value.make(move)

    // A new round's stroke mustn't be replayed on the old one.
    if played is some(stroke) and not @is_starting_over { pocket.note_stroke(stroke) }
    sync()
    played
  }

  pub fn has_every_stroke() -> Bool { @value.log() == (@found.as_round() else first_visit).log() }

  pub fn start_over() {
    if not @is_loading { return }

    (@is_starting_over, @is_loading, @is_refused) = (true, false, false)

    // A try that's under way would only wait for those cards again.
    if @is_withheld { sync.stop() }
    sync()
  }

  task load { sync() }

  task try_again {
    run while @is_refused and not sync.running

    await sleep(2s)
    sync()
  }

  // A save may never end, so the warning doesn't wait to hear that it has failed.
  task notice_delay {
    run while not @is_loading and not @is_saved

    await sleep(5s)
    @is_refused = true
  }

  // A card that's only slow answers in the end, and has to be given longer.
  task notice_slow_disk {
    run while @is_withheld

    :withheld(keys) = @found else return
    if await disk.can_read(keys) { @is_disk_slow = true }
  }

  pub action sync() {
    queue if running

    await cards.update(
      @found,
      @patience,
      @may_give_up,
      latest => choose(latest),
      outcome => match outcome {
        some(on_cards) => note_success(on_cards)
        none => note_refusal()
      },
    )
  }

  // Takes in what has just been read, and gives the round to save, if there's one.
  fn choose(latest: Found) -> Round? {
    if latest is :withheld(_) {
      @found = latest
      return @value
    }

    catch_up(latest)
    (@found, @has_read) = (latest, true)
    if @is_loading { @is_refused = false }

    // A long round is carried over before it's shown, or the first stroke would be unsaved until
    // all its cards were written.
    if @value.holes.size <= cards.holes_per_card { finish_loading() }
    if @is_saved { none } else { @value }
  }

  fn note_success(on_cards: Found) {
    if @is_withheld { pocket.forget_stroke() }
    (@found, @is_starting_over) = (on_cards, false)

    // A move that was made meanwhile is still to be saved.
    if @is_saved { @is_refused = false }
    tidy_pocket()
    finish_loading()
  }

  fn note_refusal() {
    @is_refused = true

    // A browser that has never saved a card may allow none, and its player can still play.
    if not @is_withheld and (@has_read or not pocket.has_cards()) { finish_loading() }
  }

  fn catch_up(latest: Found) {
    // If two tabs have parted, the first to save wins. But one whose saves have been failing may
    // have finished holes since, so it keeps them, and `cards.write` goes on refusing it.
    if latest is :round(saved) and not @value.continues(saved) {
      if saved.continues(@value) or @is_loading or @is_saved or @value == first_visit {
        replace_with(saved)
      } else if not @has_failed and not @is_starting_over {
        // This tab putted before it had heard of the other's move, so its stroke comes second.
        overtaken = @value.current().strokes.last()?.shot
        replace_with(saved)
        if overtaken is some(shot) { _ = make(:putt(shot)) }
      }
    }
  }

  fn tidy_pocket() {
    :round(saved) = @found else return
    if @old_save.found is some(moved) and saved.continues(moved) { pocket.remove_old_save() }
    if @old_save.is_unreadable { pocket.put_old_save_aside() }
    pocket.note_cards()
  }

  fn finish_loading() {
    if not @is_loading { return }

    @is_loading = false
    if pocket.last_stroke() is some(stroke) and @value.current().is_waiting_for(stroke) {
      if not @is_garbled { _ = make(:putt(stroke.shot)) }
    }
  }

  // A tab that's still on an earlier version of the page may play on before its round has moved.
  fn follow_old_page() {
    if @old_save.found is some(round) and round.continues(@value) {
      replace_with(round)
      sync()
    }
  }

  fn replace_with(round: Round) {
    @value = round
    if not @is_loading { _ = on.outside_change() }
  }
}
