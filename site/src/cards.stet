// The saved round, which is a row of files called cards. Files outlast a crash and may fill the
// device. A stroke rewrites only the last card, however long the round has grown.
import browser
import json { Json }
import ./hole { Hole }
import ./round { Round }

pub const folder = "round/"

// Every card but the last is full, so saved rounds couldn't be read if this changed.
pub const holes_per_card = 50

data Card { holes: List<Hole> }
Card is Json { is_saved = true }

// A tab that's open on an earlier version drops `has_allowance` from each card that it writes,
// which would change stamps. So those holes' numbers are also kept in a file that it doesn't know
// of.
const allowances_key = "round.allowances"

data Allowances { holes: List<Int> = [] }
Allowances is Json { is_saved = true }

// How long a read is waited for. It's brief where a stroke would be held up by a file that the
// round can do without.
const patience = 5s
const brief_patience = 500ms

pub type Found = nothing | unreadable | round(Round)

// The cards couldn't be read or written. A later try may work.
pub data Refused {}

pub fn Found.as_round(self) -> Round? {
  if self is :round(round) { round } else { none }
}

// Reads the saved round, and saves the one that `choose` then gives, if any, unless that would undo
// play. `known` is what this tab last read or wrote. `finish` is told what's on the cards
// afterward, or none if any of that was refused.
pub fn update(known: Round?, choose: fn(Found) -> Round?, finish: fn(Found?)) {
  await with_lock(() => finish(await read_and_write(known, choose) catch _ { none })) catch _ {
    finish(none)
  }
}

fn read_and_write(known: Round?, choose: fn(Found) -> Round?) -> Found {
  // A round is compared with what has just been read, and never with what a caller says is saved.
  claim before write(_, compared) { last read returned compared } except [choose]

  found = await read(known)
  round = choose(found) else return found
  await write(round, found)
  :round(round)
}

// Keeps other tabs from writing between this one's read and its write.
fn with_lock(work: fn()) {
  // A page that's served without https has no locks.
  if not navigator.supports("locks") { return await work() }

  // The tab that has the lock may have been frozen.
  options = LockOptions(signal: AbortSignal.timeout(5000))
  _ = await navigator.locks.request(folder, options, _ => await work()) catch _ { fail Refused {} }
}

// Only the last card of `known` can have changed since this tab saw it.
fn read(known: Round?) -> Found {
  files = Map.of(await Storage.files(folder) else fail Refused {}, it => it)
  if files.size == 0 { return :nothing }

  var holes = List<Hole>()
  for index in 0..files.size {
    if holes.size != index * holes_per_card { return :unreadable }

    file = files.get(key_of(index)) else return :unreadable
    card = if known is some(round) and index < min(last_card(round), files.size - 1) {
      card_of(round, index)
    } else {
      bytes = await contents(file, patience) else fail Refused {}
      decoded = json.decode<Card>(bytes) catch _ { return :unreadable }
      Card { holes: decoded.holes.map(hole => hole.with_lies()) }
    }

    if not (1 <= card.holes.size <= holes_per_card) { return :unreadable }
    holes.append(card.holes)
  }

  if holes.any(hole => granted(hole) != hole) {
    listed = await recall_allowances(known)
    holes = holes.map(hole => if listed.holes.has(hole.number) { granted(hole) } else { hole })
  }

  :round(Round.from_holes(holes) else return :unreadable)
}

// The cards nearly always say the same, so a round can do without this file if it's damaged. But a
// passing failure mustn't change a stamp, so a tab that knows no better tries once more.
fn recall_allowances(known: Round?) -> Allowances {
  if await read_allowances(brief_patience) is some(listed) { return listed }
  if known is some(round) { return allowances_of(round) }

  await sleep(4s)
  await read_allowances(patience) else Allowances {}
}

// This is none if the file may be damaged.
fn read_allowances(limit: Duration) -> Allowances? {
  match await Storage.get_file(allowances_key) {
    :found(file) => json.decode<Allowances>(try await contents(file, limit)) catch _ { none }
    :missing => Allowances {}
    :failed(_) => none
  }
}

// Chromium never answers a read of a file that has been emptied on disk.
fn contents(file: File, limit: Duration) -> List<u8>? {
  await race(
    () => await Files.read_bytes(file),
    () => {
      await sleep(limit)
      none
    },
  )
}

fn granted(take hole: Hole) -> Hole {
  hole.grant_allowance()
  hole
}

// Saves a round in place of what `read` has just found, unless that would undo any play.
fn write(round: Round, found: Found) {
  claim before write_card(written, _) {
    written == round and if found is :round(saved) { round.continues(saved) }
  }

  claim before write_card(_, _) {
    if found is :unreadable { put_aside returned _ }
  }

  claim before put_aside() { found is :unreadable }

  first = match found {
    :nothing => 0
    :unreadable => {
      await put_aside()
      0
    }
    :round(saved) => if round.continues(saved) { last_card(saved) } else { fail Refused {} }
  }

  // In this order, a save that's cut short leaves the round as it was at some earlier moment.
  allowances = allowances_of(round)
  if await read_allowances(brief_patience) != some(allowances) {
    await store_json(allowances_key, json.encode(allowances))
  }

  for index in first..=last_card(round) { await write_card(round, index) }
}

fn write_card(round: Round, index: Int) {
  await store_json(key_of(index), json.encode(card_of(round, index)))
}

// The first card is removed first, so that what's left can't be taken for a round.
fn put_aside() {
  files = await Storage.files(folder) else fail Refused {}
  for (key, file) in files { await store(key.replace(folder, "round.unread/"), file) }
  for (key, _) in files { await store(key, none) }
}

fn store_json(key: Str, text: Str) {
  await store(key, Files.from_bytes("card.json", "application/json", text))
}

fn store(key: Str, file: File?) {
  if not await Storage.set_file(key, file) { fail Refused {} }
}

fn key_of(index: Int) -> Text { "{folder}{index}" }

fn allowances_of(round: Round) -> Allowances {
  Allowances { holes: round.holes.filter(hole => hole.has_allowance).map(hole => hole.number) }
}

fn last_card(round: Round) -> Int { (round.holes.size - 1) / holes_per_card }

fn card_of(round: Round, index: Int) -> Card {
  from = index * holes_per_card
  Card { holes: round.holes[from..min(from + holes_per_card, round.holes.size)] }
}
