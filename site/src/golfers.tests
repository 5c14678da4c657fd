// Imaginary golfers, for tests that need a whole round.
import json
import random { Rng }
import ./hole { Hole }
import ./physics { Aim, Power, Shot }
import ./round { Round }
import ./stroke { Stroke }

pub type Style = steady | lefty | righty | slugger | timid | wild

// Each goes for the cup with an unsteady hand, and has their own bias from far away. `pull` is
// added to a timid one's aim, who otherwise has a second habit of aiming at the flag.
pub fn Style.shot(self, hole: Hole, edit rng: Rng, pull: F64 = 0.0) -> Shot {
  to_cup = hole.design.layout.cup.vector() - hole.ball().vector()
  (aim, power) = (to_cup.bearing(), to_cup.length() / 10.0 + 6.0)
  (turn, strength) = match self {
    _ if power < 20.0 => (0.0, 1.0)
    :steady => (0.0, 1.0)
    :lefty => (-35.0, 1.3)
    :righty => (35.0, 1.3)
    :slugger => (0.0, 1.8)
    :timid => (pull, 0.5)
    :wild => (rng.normal() * 90.0, rng.float() * 2.0)
  }

  Shot {
    aim: (aim + turn + rng.normal() * 5.0).to_int_clamped(-180, 180),
    power: (power * strength + rng.normal() * 4.0).to_int_clamped(1, 100),
  }
}

// The round as it stands on the tee that follows so many holes.
pub fn Style.play(self, holes: Int, seed: Int = 1, pull: F64 = 0.0) -> Round {
  var round = Round(), rng = random.new(seed)
  for _ in 0..holes {
    while not round.current().is_finished() {
      _ = round.play(@shot(round.current(), edit rng, pull: pull))
    }

    round.walk_on()
  }

  round
}

// The round after these shots, walking on from each hole as it ends.
pub fn played(shots: [(Aim, Power)], from: Round = Round()) -> Round {
  var round = copy from
  for (aim, power) in shots {
    _ = round.play(Shot { aim, power })
    round.walk_on()
  }

  round
}

// It's one up on the tee of hole 2, which floods the left rail and is built for 30° left at 50%.
pub fn on_flooded_hole() -> Round { played([(-30, 50), (-90, 20), (45, 20)]) }

// Copies of that hole, one for each letter. It's won, won with its miss redeemed, lost or halved,
// and a dot is still on the tee.
pub fn holes_that_went(script: Str) -> List<Hole> {
  tee = on_flooded_hole()
  var holes = List<Hole>()
  for letter in script.replace(" ", "").bytes {
    shots: List<(Aim, Power)> = match letter {
      'w' => [(-30, 80)]
      'r' => [(-30, 50)]
      'l' => [(-90, 20), (-30, 50)]
      'h' => [(180, 1), (180, 1), (180, 1), (155, 90)]
      else => []
    }

    var round = copy tee
    for (aim, power) in shots { _ = round.play(Shot { aim, power }) }
    number = holes.size + 1
    strokes = round.current().strokes.map(it => Stroke { ..it, hole: number })
    holes.push(Hole { ..round.current(), number, strokes })
  }

  holes
}

pub fn round_that_went(script: Str) -> Round {
  Round.from_holes(holes_that_went(script)) else panic("only the last hole can be on the tee")
}

// It's one up on the tee of hole 2, which blocks leaving it short. 20° left at 45% finds the sand.
pub fn on_sandy_hole() -> Round { played([(10, 25), (25, 15), (-40, 30)]) }

// Here hole 2 blocks hitting too hard, and its first stroke has found the sand.
pub fn in_sand_by_the_lake() -> Round { played([(-30, 90), (140, 40), (-20, 30), (-20, 35)]) }

// The page saved this before it made any allowance for sand. Hole 2's second stroke, from sand,
// caught the player. Hole 3 was aced, and hole 4 is built for that stroke.
pub const saved_sand: [u8] = embed "saved_sand.json"

// The round as an earlier version writes it, which is without the fields that it doesn't know.
pub fn in_older_form(round: Round) -> Text {
  var text = json.encode(round)
  for field in [`"is_from_sand":true`, `"has_allowance":true`, `"has_allowance":false`] {
    text = text.replace(",{field}", "")
  }

  text
}
