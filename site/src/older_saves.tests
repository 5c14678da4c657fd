// What earlier versions of the page saved, oldest first, for the tests that it's still read.
import json
import ./round { Round }

// The first version saved these two. One only has flooded rails, and the other has a lake, sand
// across the green and a windmill.
pub const saved_round: [u8] = embed "saved_round.json"
pub const saved_hazards: [u8] = embed "saved_hazards.json"

// Its last hole gives an ace for the habit that it blocks, which no new hole does.
pub const saved_rewarding: [u8] = embed "saved_rewarding.json"

// The page saved this before it forgave anything. Hole 2 was aced, and hole 3 blocks the same
// habit.
pub const saved_broken: [u8] = embed "saved_broken.json"

// The page saved this before it made any allowance for sand. Hole 2's second stroke, from sand,
// caught the player. Hole 3 was aced, and hole 4 is built for that stroke.
pub const saved_sand: [u8] = embed "saved_sand.json"

// The round as an earlier version writes it, which is without the fields that it doesn't know.
pub fn in_older_form(round: Round) -> Text {
  var text = json.encode(round)
  for field in [`"is_from_sand":true`, `"has_allowance":true`, `"has_allowance":false`] {
    text = text.replace(",{field}", "")
  }

  text
}
