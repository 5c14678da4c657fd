// One line of the stroke log.
import json { Json }
import ./geometry { Point, whole }
import ./layout { Layout, Side }
import ./physics { Ending, Shot, roll }

// Holes and strokes are numbered from 1. `cup_distance` and `cup_bearing` are measured from where
// the ball lay, `rolled` is the length of its path, and `rest` is where it's played from next.
pub data Stroke is Json {
  hole: Int,
  number: Int,
  from: Point,
  shot: Shot,
  cup_distance: Int,
  cup_bearing: Int,
  rolled: Int,
  bank: Side?,
  ending: Ending,
  rest: Point,
}

// Plays a shot, and writes down what happened.
pub fn Stroke.played(layout: Layout, hole: Int, number: Int, from: Point, shot: Shot) -> Stroke {
  claim result.hole == hole and result.number == number
  claim result.from == from and result.shot == shot
  claim result.ending == roll(layout, from, shot).ending

  rolled = roll(layout, from, shot)
  to_cup = layout.cup.vector() - from.vector()
  Stroke {
    hole,
    number,
    from,
    shot,
    cup_distance: whole(to_cup.length()),
    cup_bearing: whole(to_cup.bearing()),
    rolled: whole(rolled.length()),
    bank: rolled.bank,
    ending: rolled.ending,
    rest: if rolled.ending == :water { from } else { rolled.end.point() },
  }
}

pub fn Stroke.is_miss(self) -> Bool { @ending != :holed }
