// One hole of the round, and how it has been played.
import json { Json }
import ./design { Design }
import ./geometry { Point }
import ./stroke { Stroke }

// After this many strokes, the ball is picked up for one more.
pub const most_strokes = 8

// `has_allowance` is set as a hole that was played from sand is finished. One that was finished
// before there was an allowance for sand doesn't have it, and so keeps the stamps that it got.
pub data Hole is Json {
  number: Int,
  design: Design,
  strokes: List<Stroke> = [],
  has_allowance: Bool = false,
}

// Whether a stroke is numbered by its place, was played from where the one before it left the ball,
// and says what really happened on this hole.
pub spec fn Hole.logs_truly(self, index: Int) -> Bool {
  stroke = @strokes.get(index) else return false
  lay = if @strokes.get(index - 1) is some(before) { before.rest } else { @design.layout.tee }
  stroke.hole == @number
    and stroke.number == index + 1
    and stroke.from == lay
    and stroke.is_from_sand == @is_from_sand(index)
    and stroke.is_true_to(@design.layout)
}

// The rule in README.md: an earlier stroke ended in the sand, and all those since in water.
pub spec fn Hole.is_from_sand(self, index: Int) -> Bool {
  any earlier in 0..min(index, @strokes.size) {
    @strokes[earlier].ending == :sand
      and every later in earlier + 1..min(index, @strokes.size) { @strokes[later].ending == :water }
  }
}

spec fn has_dropped(strokes: [Stroke]) -> Bool {
  strokes.size > 0 and strokes[strokes.size - 1].ending == :holed
}

pub fn Hole.is_holed(self) -> Bool { @strokes.last()?.ending == some(:holed) }

pub fn Hole.is_finished(self) -> Bool {
  claim result == (has_dropped(@strokes) or @strokes.size >= 8)

  @is_holed() or @strokes.size >= most_strokes
}

pub fn Hole.is_picked_up(self) -> Bool { @is_finished() and not @is_holed() }

pub fn Hole.score(self) -> Int {
  // Water costs nothing extra, and an eighth stroke that drops scores eight.
  claim if has_dropped(@strokes) or @strokes.size < 8 { result == @strokes.size }
  claim if @strokes.size == 8 and not has_dropped(@strokes) { result == 9 }

  @strokes.size + (if @is_picked_up() { 1 } else { 0 })
}

pub fn Hole.over_par(self) -> Int { @score() - @design.par() }

pub fn Hole.ball(self) -> Point { @strokes.last()?.rest else @design.layout.tee }

pub fn Hole.is_in_sand_after(self, strokes: Int) -> Bool {
  require 0 <= strokes <= @strokes.size
  claim result == @is_from_sand(strokes)

  @strokes[..strokes].last_where(it => it.ending != :water)?.ending == some(:sand)
}

// Earlier versions of the page didn't save which strokes were from sand, so that's worked out again
// for each hole that's read.
pub fn Hole.with_lies(self) -> Hole {
  claim result == Hole { ..self, strokes: result.strokes } and result.strokes.size == @strokes.size
  claim every i, stroke in @strokes {
    result.strokes[i] == Stroke { ..stroke, is_from_sand: @is_from_sand(i) }
  }

  strokes =
    List.filled_by(@strokes.size, i => Stroke { ..@strokes[i], is_from_sand: @is_in_sand_after(i) })
  Hole { ..self, strokes }
}

pub fn Hole.grant_allowance(edit self) {
  @has_allowance = @is_finished() and @strokes.any(it => it.is_from_sand)
}

// Whether a stroke was hit from just where this hole has got to.
pub fn Hole.is_waiting_for(self, stroke: Stroke) -> Bool {
  stroke.hole == @number and stroke.number == @strokes.size + 1 and stroke.from == @ball()
}
