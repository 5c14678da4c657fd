// This is only for a tab that's been open since before the allowance for sand. Such a tab drops the
// allowance's notes (older_holes.stet) from each card that it writes, which would change stamps. So
// the noted holes are also listed in a small file that it doesn't know of.
import json { Json }
import ./disk
import ./hole { Hole }
import ./older_holes { needs_allowance_noted }
import ./round { Round }
import ./time_limits

const key = "round.allowances"

data Allowances { holes: List<Int> = [] }
Allowances is Json { is_saved = true }

// Brings the file up to date, and writes it again if it's damaged.
pub fn save(round: Round) {
  noted = noted_in(round)
  if await read(time_limits.for_spare_file) != some(noted) {
    await disk.store_json(key, json.encode(noted))
  }
}

// Puts back any notes that these holes have lost. `known` is the round that this tab last saw.
pub fn restore(take holes: List<Hole>, known: Round?) -> List<Hole> {
  // The file may have to be waited for, so it's only read if it could make a difference.
  if holes.all(hole => hole.is_allowance_noted == needs_allowance_noted(hole)) { return holes }

  listed = await recall(known)
  for edit hole in holes {
    if listed.holes.has(hole.number) { hole.is_allowance_noted = needs_allowance_noted(hole) }
  }

  holes
}

// This does nothing if the file is damaged, or lists no hole.
pub fn copy_to(other_key: Str) {
  if await read(time_limits.for_spare_file) is some(listed) and not listed.holes.is_empty() {
    await disk.store_json(other_key, json.encode(listed))
  }
}

// The cards nearly always say the same, so a round can do without this file if it's damaged. But a
// passing failure mustn't change a stamp, so a tab that knows no better tries once more.
fn recall(known: Round?) -> Allowances {
  if await read(time_limits.for_spare_file) is some(listed) { return listed }
  if known is some(round) { return noted_in(round) }

  await sleep(time_limits.before_second_try)
  await read(time_limits.for_file) else Allowances {}
}

// This is none if the file may be damaged.
fn read(limit: Duration) -> Allowances? {
  match await Storage.get_file(key) {
    :found(file) => json.decode<Allowances>(try await disk.contents(file, limit)) catch _ { none }
    :missing => Allowances {}
    :failed(_) => none
  }
}

fn noted_in(round: Round) -> Allowances {
  holes = round.holes.filter(hole => hole.is_allowance_noted).map(hole => hole.number)
  Allowances { holes }
}
