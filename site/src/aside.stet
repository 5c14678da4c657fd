// Puts a save that can't be used out of a new round's way. The page never reads it again.
import ./allowances
import ./disk

const folder = "round.unread/"

// Moves a folder's cards here, but for the `lost` ones, which can't be copied and are just removed.
pub fn put_cards(from: Str, lost: [Text]) {
  files = await disk.list(from)
  for (key, file) in files {
    if not lost.has(key) { await disk.store(key.replace(from, folder), file) }
  }

  // The first card is removed first, so that what's left can't be taken for a round.
  for (key, _) in files { await disk.store(key, none) }
}

pub fn put_allowances() { await allowances.copy_to("{folder}allowances") }
