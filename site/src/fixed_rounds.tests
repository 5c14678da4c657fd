// Rounds whose every stroke is written out, for tests that need a certain hole or score.
import ./hole { Hole }
import ./physics { Aim, Power, Shot }
import ./round { Round }
import ./stroke { Stroke }

// The round after these shots, walking on from each hole as it ends.
pub fn played(shots: [(Aim, Power)], from: Round = Round()) -> Round {
  var round = copy from
  for (aim, power) in shots {
    _ = round.play(Shot { aim, power })
    round.walk_on()
  }

  round
}

// It's one up on the tee of hole 2, which floods the left rail and is built for 30° left at 50%.
pub fn on_flooded_hole() -> Round { played([(-30, 50), (-90, 20), (45, 20)]) }

// Copies of that hole, one for each letter. It's won, won with its miss redeemed, lost or halved,
// and a dot is still on the tee.
pub fn holes_that_went(script: Str) -> List<Hole> {
  tee = on_flooded_hole()
  var holes = List<Hole>()
  for letter in script.replace(" ", "").bytes {
    shots: List<(Aim, Power)> = match letter {
      'w' => [(-30, 80)]
      'r' => [(-30, 50)]
      'l' => [(-90, 20), (-30, 50)]
      'h' => [(180, 1), (180, 1), (180, 1), (155, 90)]
      else => []
    }

    var round = copy tee
    for (aim, power) in shots { _ = round.play(Shot { aim, power }) }
    number = holes.size + 1
    strokes = round.current().strokes.map(it => Stroke { ..it, hole: number })
    holes.push(Hole { ..round.current(), number, strokes })
  }

  holes
}

pub fn round_that_went(script: Str) -> Round {
  Round.from_holes(holes_that_went(script)) else panic("only the last hole can be on the tee")
}

// It's one up on the tee of hole 2, which blocks leaving it short. 20° left at 45% finds the sand.
pub fn on_sandy_hole() -> Round { played([(10, 25), (25, 15), (-40, 30)]) }

// Here hole 2 blocks hitting too hard, and its first stroke has found the sand.
pub fn in_sand_by_the_lake() -> Round { played([(-30, 90), (140, 40), (-20, 30), (-20, 35)]) }
