// One line of the stroke log.
import json { Json }
import ./geometry { Point, whole }
import ./layout { Layout, Side }
import ./physics { Ending, Shot, roll }

// Holes and strokes are numbered from 1. `cup_distance` and `cup_bearing` are measured from where
// the ball lay, `rolled` is the length of its path, and `rest` is where it's played from next.
pub data Stroke {
  hole: Int,
  number: Int,
  from: Point,
  shot: Shot,
  cup_distance: Int,
  cup_bearing: Int,
  rolled: Int,
  bank: Side?,
  ending: Ending,
  rest: Point,
  is_from_sand: Bool = false,
}

pub Stroke is Json { omits_defaults = true }

// Whether every measurement in a stroke is what its shot really does on a layout.
pub spec fn Stroke.is_true_to(self, layout: Layout) -> Bool {
  happened = roll(layout, @from, @shot)
  to_cup = layout.cup.vector() - @from.vector()
  @ending == happened.ending
    and @bank == happened.bank
    and @rolled == whole(happened.length())
    and @cup_distance == whole(to_cup.length())
    and @cup_bearing == whole(to_cup.bearing())
    and @rest == (if @ending == :water { @from } else { happened.end.point() })
}

// Plays a shot, and writes down what happened.
pub fn Stroke.played(
  layout: Layout,
  hole: Int,
  number: Int,
  from: Point,
  shot: Shot,
  is_from_sand: Bool = false,
) -> Stroke {
  claim result.hole == hole and result.number == number
  claim result.from == from and result.shot == shot and result.is_from_sand == is_from_sand
  claim result.is_true_to(layout)

  rolled = roll(layout, from, shot)
  to_cup = layout.cup.vector() - from.vector()
  Stroke {
    hole,
    number,
    from,
    shot,
    cup_distance: whole(to_cup.length()),
    cup_bearing: whole(to_cup.bearing()),
    rolled: whole(rolled.length()),
    bank: rolled.bank,
    ending: rolled.ending,
    rest: if rolled.ending == :water { from } else { rolled.end.point() },
    is_from_sand,
  }
}

pub fn Stroke.is_miss(self) -> Bool { @ending != :holed }

// This goes by a stroke's place in the log, since an older sign's copy of it may lack
// `is_from_sand`.
pub fn Stroke.is_same_as(self, other: Stroke) -> Bool {
  @hole == other.hole and @number == other.number
}
