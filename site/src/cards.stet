// The saved round, which is a row of files called cards. Files outlast a crash and may fill the
// device. A stroke rewrites only the last card, however long the round has grown.
import browser
import json { Json }
import ./formats { Card }
import ./hole { Hole }
import ./older_holes { needs_allowance_noted }
import ./round { Round }

pub const folder = "round/"

// Every card but the last is full, so saved rounds couldn't be read if this changed.
pub const holes_per_card = 50

// A tab that's open on an earlier version drops `has_allowance` from each card that it writes,
// which would change stamps. So those holes' numbers are also kept in a file that it doesn't know
// of.
const allowances_key = "round.allowances"

data Allowances { holes: List<Int> = [] }
Allowances is Json { is_saved = true }

// How long a read is waited for. It's brief where a stroke would be held up by a file that the
// round can do without.
const patience = 5s
const brief_patience = 500ms

// What to do about cards that can't be read. `wait_long` is for a disk that has proved to be slow,
// and `give_up` for a player who has asked for a new round.
pub type Policy = keep_trying | wait_long | give_up

// Cards are `unreadable` if they make no sense. `damaged` has the keys of those whose bytes the
// browser wouldn't give, which may yet pass.
pub type Found = nothing | unreadable | damaged(List<Text>) | round(Round)

// The cards couldn't be read or written. A later try may work.
pub data Refused {}

pub fn Found.as_round(self) -> Round? {
  if self is :round(round) { round } else { none }
}

// Reads the saved round, and saves the one that `choose` then gives, if any, unless that would undo
// play. `known` is what this tab last read or wrote. `finish` is told what's on the cards
// afterward, or none if any of that was refused.
pub fn update(known: Found, policy: Policy, choose: fn(Found) -> Round?, finish: fn(Found?)) {
  await with_lock(() => {
    outcome: Found? = await read_and_write(known, policy, choose) catch _ { none }
    finish(outcome)
  }) catch _ {
    finish(none)
  }
}

fn read_and_write(known: Found, policy: Policy, choose: fn(Found) -> Round?) -> Found {
  // A round is compared with what has just been read, and never with what a caller says is saved.
  claim before write(_, compared, _) { last read returned compared } except [choose]

  found = await read(known, policy)
  round = choose(found) else return found
  await write(round, found, policy)
  :round(round)
}

// Keeps other tabs from writing between this one's read and its write.
fn with_lock(work: fn()) {
  // A page that's served without https has no locks.
  if not navigator.supports("locks") { return await work() }

  // The tab that has the lock may have been frozen.
  options = LockOptions(signal: AbortSignal.timeout(5000))
  _ = await navigator.locks.request(folder, options, _ => await work()) catch _ { fail Refused {} }
}

fn read(known: Found, policy: Policy) -> Found {
  files = await Storage.files(folder) else fail Refused {}
  if files.is_empty() { return :nothing }

  // Only the last card of `known` can have changed since this tab saw it.
  remembered = if known is :round(round) { min(last_card(round), files.size - 1) } else { 0 }
  skipped = List.filled_by(remembered, key_of)
  wanted = files.filter(((key, _)) => not skipped.has(key))
  answers = await all_of(wanted, ((key, file)) => {
    (key, await contents(file, patience_with(key, known, policy)))
  })

  lost = answers.filter(((_, bytes)) => bytes is none).map(((key, _)) => key)
  if not lost.is_empty() { return :damaged(lost) }

  // A card that was skipped still has to be there.
  if remembered + wanted.size != files.size { return :unreadable }

  var holes = List<Hole>()
  for index in 0..files.size {
    if holes.size != index * holes_per_card { return :unreadable }

    card = if known is :round(round) and index < remembered {
      card_of(round, index)
    } else {
      some((_, some(bytes))) =
        answers.first_where(it => it.0 == key_of(index)) else return :unreadable
      formats.decode_card(bytes) else return :unreadable
    }

    if not (1 <= card.holes.size <= holes_per_card) { return :unreadable }
    holes.append(card.holes)
  }

  :round(Round.from_holes(await restore_notes(holes, known.as_round())) else return :unreadable)
}

// Notes the allowance again on each hole that's listed. The list may have to be waited for, so it's
// only read if it could make a difference.
fn restore_notes(take holes: List<Hole>, known: Round?) -> List<Hole> {
  if holes.all(hole => hole.is_allowance_noted == needs_allowance_noted(hole)) { return holes }

  listed = await recall_allowances(known)
  for edit hole in holes {
    if listed.holes.has(hole.number) { hole.is_allowance_noted = needs_allowance_noted(hole) }
  }

  holes
}

fn patience_with(key: Str, known: Found, policy: Policy) -> Duration {
  match policy {
    :wait_long => 2m

    // This card has had its time, and the new round's first stroke is waiting.
    :give_up if known is :damaged(lost) and lost.has(key) => 1s
    else => patience
  }
}

// Whether these cards can all be read. This may never answer, so it doesn't take the lock.
pub fn can_read(keys: [Text]) -> Bool {
  answers = await all_of(keys, key => {
    await Storage.get_file(key) is :found(file) and await Files.read_bytes(file) is not none
  })

  not answers.has(false)
}

// The cards nearly always say the same, so a round can do without this file if it's damaged. But a
// passing failure mustn't change a stamp, so a tab that knows no better tries once more.
fn recall_allowances(known: Round?) -> Allowances {
  if await read_allowances(brief_patience) is some(listed) { return listed }
  if known is some(round) { return allowances_of(round) }

  await sleep(4s)
  await read_allowances(patience) else Allowances {}
}

// This is none if the file may be damaged.
fn read_allowances(limit: Duration) -> Allowances? {
  match await Storage.get_file(allowances_key) {
    :found(file) => json.decode<Allowances>(try await contents(file, limit)) catch _ { none }
    :missing => Allowances {}
    :failed(_) => none
  }
}

// Chromium never answers a read of a file that has been emptied on disk.
fn contents(file: File, limit: Duration) -> List<u8>? {
  await race(
    () => await Files.read_bytes(file),
    () => {
      await sleep(limit)
      none
    },
  )
}

// Saves a round in place of what `read` has just found, unless that would undo any play.
fn write(round: Round, found: Found, policy: Policy) {
  claim before write_card(written, _) {
    written == round and if found is :round(saved) { round.continues(saved) }
  }

  claim before write_card(_, _) {
    if found is :unreadable | :damaged(_) { put_aside returned _ }
  }

  // Only cards that couldn't be read are ever lost, and only by the player's choice.
  claim before put_aside(lost) {
    match found {
      :unreadable => lost.is_empty()
      :damaged(keys) => lost == keys and policy == :give_up
      else => false
    }
  }

  claim before store(_, _) { found is not :damaged(_) or policy == :give_up }

  first = match found {
    :nothing => 0
    :unreadable => {
      await put_aside([])
      0
    }
    :damaged(lost) => {
      if policy != :give_up { fail Refused {} }
      await put_allowances_aside()
      await put_aside(lost)
      0
    }
    :round(saved) => if round.continues(saved) { last_card(saved) } else { fail Refused {} }
  }

  // In this order, a save that's cut short leaves the round as it was at some earlier moment.
  allowances = allowances_of(round)
  if await read_allowances(brief_patience) != some(allowances) {
    await store_json(allowances_key, json.encode(allowances))
  }

  for index in first..=last_card(round) { await write_card(round, index) }
}

fn write_card(round: Round, index: Int) {
  await store_json(key_of(index), json.encode(card_of(round, index)))
}

fn put_allowances_aside() {
  if await read_allowances(brief_patience) is some(listed) and not listed.holes.is_empty() {
    await store_json("round.unread/allowances", json.encode(listed))
  }
}

// The first card is removed first, so that what's left can't be taken for a round.
fn put_aside(lost: [Text]) {
  files = await Storage.files(folder) else fail Refused {}
  for (key, file) in files {
    if not lost.has(key) { await store(key.replace(folder, "round.unread/"), file) }
  }

  for (key, _) in files { await store(key, none) }
}

fn store_json(key: Str, text: Str) {
  await store(key, Files.from_bytes("card.json", "application/json", text))
}

fn store(key: Str, file: File?) {
  if not await Storage.set_file(key, file) { fail Refused {} }
}

fn key_of(index: Int) -> Text { "{folder}{index}" }

fn allowances_of(round: Round) -> Allowances {
  Allowances { holes: round.holes.filter(hole => hole.is_allowance_noted).map(hole => hole.number) }
}

fn last_card(round: Round) -> Int { (round.holes.size - 1) / holes_per_card }

fn card_of(round: Round, index: Int) -> Card {
  from = index * holes_per_card
  Card { holes: round.holes[from..min(from + holes_per_card, round.holes.size)] }
}
