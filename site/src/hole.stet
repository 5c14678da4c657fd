// One hole of the round, and how it has been played.
import json { Json }
import ./design { Design }
import ./geometry { Point }
import ./sand { was_left_in_sand }
import ./stroke { Stroke }

// After this many strokes, the ball is picked up for one more.
pub const most_strokes = 8

pub data Hole {
  number: Int,
  design: Design,
  strokes: List<Stroke> = [],
  // This only tells a finished hole from an older save's (older_holes.stet).
  is_allowance_noted: Bool = false,
}

pub Hole is Json { is_allowance_noted as "has_allowance" }

// Whether a stroke is numbered by its place, was played from where the one before it left the ball,
// and says what really happened on this hole.
pub spec fn Hole.logs_truly(self, index: Int) -> Bool {
  stroke = @strokes.get(index) else return false
  lay = if @strokes.get(index - 1) is some(before) { before.rest } else { @design.layout.tee }
  stroke.hole == @number
    and stroke.number == index + 1
    and stroke.from == lay
    and stroke.is_from_sand == was_left_in_sand(@strokes[..index])
    and stroke.is_true_to(@design.layout)
}

spec fn has_dropped(strokes: [Stroke]) -> Bool {
  strokes.size > 0 and strokes[strokes.size - 1].ending == :holed
}

pub fn Hole.is_holed(self) -> Bool { @strokes.last()?.ending == some(:holed) }

pub fn Hole.is_finished(self) -> Bool {
  claim result == (has_dropped(@strokes) or @strokes.size >= 8)

  @is_holed() or @strokes.size >= most_strokes
}

pub fn Hole.is_picked_up(self) -> Bool { @is_finished() and not @is_holed() }

pub fn Hole.score(self) -> Int {
  // Water costs nothing extra, and an eighth stroke that drops scores eight.
  claim if has_dropped(@strokes) or @strokes.size < 8 { result == @strokes.size }
  claim if @strokes.size == 8 and not has_dropped(@strokes) { result == 9 }

  @strokes.size + (if @is_picked_up() { 1 } else { 0 })
}

pub fn Hole.over_par(self) -> Int { @score() - @design.par() }

pub fn Hole.ball(self) -> Point { @strokes.last()?.rest else @design.layout.tee }

// Whether a stroke was hit from just where this hole has got to.
pub fn Hole.is_waiting_for(self, stroke: Stroke) -> Bool {
  stroke.hole == @number and stroke.number == @strokes.size + 1 and stroke.from == @ball()
}
