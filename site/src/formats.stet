// The two forms in which holes are saved. Either may be from before the allowance for sand, and
// that's dealt with here, so that nothing else ever sees a hole with its sand unmarked.
import json { Json }
import ./hole { Hole }
import ./older_holes
import ./round { Round }

// One of the files that cards.stet keeps.
pub data Card { holes: List<Hole> }
pub Card is Json { is_saved = true }

pub fn decode_card(bytes: [u8]) -> Card? {
  card = json.decode<Card>(bytes) catch _ { return none }
  Card { holes: card.holes.map(older_holes.with_sand_marked) }
}

// Earlier versions of the page kept the whole round in local storage.
pub fn decode_old_save(text: Str) -> Round? {
  json.try_decode<Round>(text).map(round => round.with_sand_marked())
}
