// The saved round, which is a row of files called cards. A stroke rewrites only the last card,
// however long the round has grown.
import browser
import json
import ./allowances
import ./aside
import ./disk { Refused }
import ./formats { Card }
import ./hole { Hole }
import ./round { Round }
import ./time_limits { Patience }

pub const folder = "round/"

// Every card but the last is full, so saved rounds couldn't be read if this changed.
pub const holes_per_card = 50

// What a read finds on the cards.
pub type Found =
  | nothing
  | round(Round)
  // Their bytes were read, and don't make a round.
  | garbled
  // The browser wouldn't give the bytes of the cards with these keys. That may yet pass.
  | withheld(List<Text>)

pub fn Found.as_round(self) -> Round? {
  if self is :round(round) { round } else { none }
}

// How an update ended. `done` has what's now on the cards, and `gave_up` the round that has taken
// the place of withheld ones.
pub type Report = done(Found) | gave_up(Round) | refused

// Reads the cards, and hands what it finds to `reconcile`. If that gives a round, it's saved,
// unless it would undo play. `known` is what this tab last read or wrote.
pub fn update(
  known: Found,
  patience: Patience,
  may_give_up: Bool,
  reconcile: fn(Found) -> Round?,
  finish: fn(Report),
) {
  await with_lock(() => {
    report = await read_and_write(known, patience, may_give_up, reconcile) catch _ { :refused }
    finish(report)
  }) catch _ {
    finish(:refused)
  }
}

fn read_and_write(
  known: Found,
  patience: Patience,
  may_give_up: Bool,
  reconcile: fn(Found) -> Round?,
) -> Report {
  // A round is compared with what has just been read, and never with what a caller says is saved.
  claim before write(_, compared, _) { last read returned compared } except [reconcile]

  found = await read(known, patience)
  round = reconcile(found) else return :done(found)
  await write(round, found, may_give_up)
  if found is :withheld(_) { :gave_up(round) } else { :done(:round(round)) }
}

// Keeps other tabs from writing between this one's read and its write.
fn with_lock(work: fn()) {
  // A page that's served without https has no locks.
  if not navigator.supports("locks") { return await work() }

  options = LockOptions(signal: AbortSignal.timeout(time_limits.for_lock.ms()))
  _ = await navigator.locks.request(folder, options, _ => await work()) catch _ { fail Refused {} }
}

fn read(known: Found, patience: Patience) -> Found {
  files = await disk.list(folder)
  if files.is_empty() { return :nothing }

  var cards = remembered_cards(known, files.size)
  answers = await fetch(files, cards.size, known, patience)
  withheld = answers.filter(it => it.bytes is none).map(it => it.key)
  if not withheld.is_empty() { return :withheld(withheld) }

  // A card that's remembered still has to be there.
  if cards.size + answers.size != files.size { return :garbled }
  for index in cards.size..files.size { cards.push(decode(answers, index) else return :garbled) }

  holes = holes_on(cards) else return :garbled
  restored = await allowances.restore(holes, known.as_round())
  :round(Round.from_holes(restored) else return :garbled)
}

// Only the last card that this tab knew can have changed, so those before it aren't read again.
fn remembered_cards(known: Found, files: Int) -> List<Card> {
  :round(round) = known else return []
  List.filled_by(min(last_card(round), files - 1), index => card_of(round, index))
}

// `bytes` is none if the browser withheld them.
data Answer { key: Text, bytes: List<u8>? }

// Reads all of these files at once, but for the first `remembered` cards.
fn fetch(files: [(Text, File)], remembered: Int, known: Found, patience: Patience) -> List<Answer> {
  skipped = List.filled_by(remembered, key_of)
  wanted = files.filter(((key, _)) => not skipped.has(key))
  await all_of(wanted, ((key, file)) => {
    was_withheld = known is :withheld(keys) and keys.has(key)
    limit = time_limits.for_card(patience, was_withheld)
    Answer { key, bytes: await disk.contents(file, limit) }
  })
}

// This is none if that card is missing, or makes no sense.
fn decode(answers: [Answer], index: Int) -> Card? {
  answer = try answers.first_where(it => it.key == key_of(index))
  formats.decode_card(try answer.bytes)
}

// This is none unless each card has some holes, and all but the last are full.
fn holes_on(take cards: List<Card>) -> List<Hole>? {
  var holes = List<Hole>()
  for index, card in take cards {
    if holes.size != index * holes_per_card { return none }
    if not (1 <= card.holes.size <= holes_per_card) { return none }
    holes.append(take card.holes)
  }

  holes
}

// Saves a round in place of what `read` has just found, unless that would undo any play.
fn write(round: Round, found: Found, may_give_up: Bool) {
  claim before write_card(written, _) {
    written == round and if found is :round(saved) { round.continues(saved) }
  }

  claim before write_card(_, _) {
    if found is :garbled | :withheld(_) { aside.put_cards(from: folder) returned _ }
  }

  // Only cards that couldn't be read are ever lost, and only by the player's choice.
  claim before aside.put_cards(from, lost) {
    from == folder and match found {
      :garbled => lost.is_empty()
      :withheld(keys) => lost == keys and may_give_up
      else => false
    }
  }

  claim before disk.store(_, _) { found is not :withheld(_) or may_give_up }

  first = match found {
    :nothing => 0
    :garbled => {
      await aside.put_cards(folder, [])
      0
    }
    :withheld(lost) => {
      if not may_give_up { fail Refused {} }
      await aside.put_allowances()
      await aside.put_cards(folder, lost)
      0
    }
    :round(saved) => if round.continues(saved) { last_card(saved) } else { fail Refused {} }
  }

  // In this order, a save that's cut short leaves the round as it was at some earlier moment.
  await allowances.save(round)
  for index in first..=last_card(round) { await write_card(round, index) }
}

fn write_card(round: Round, index: Int) {
  await disk.store_json(key_of(index), json.encode(card_of(round, index)))
}

fn key_of(index: Int) -> Text { "{folder}{index}" }

fn last_card(round: Round) -> Int { (round.holes.size - 1) / holes_per_card }

fn card_of(round: Round, index: Int) -> Card {
  from = index * holes_per_card
  Card { holes: round.holes[from..min(from + holes_per_card, round.holes.size)] }
}
