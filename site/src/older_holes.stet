// All of this is only for holes that were saved before there was an allowance for sand.
//
// Their strokes from sand weren't marked, so they're marked as they're read. That gives them the
// allowance, except that a hole that was already finished has to keep its stamps. To tell such a
// hole from a newer one, the allowance is noted on each newer one as it's finished.
import ./hole { Hole }
import ./sand { is_ball_in_sand, was_left_in_sand }
import ./stroke { Stroke }

pub fn with_sand_marked(hole: Hole) -> Hole {
  claim result == Hole { ..hole, strokes: result.strokes }
    and result.strokes.size == hole.strokes.size
  claim every i, stroke in hole.strokes {
    result.strokes[i] == Stroke { ..stroke, is_from_sand: was_left_in_sand(hole.strokes[..i]) }
  }

  strokes = List.filled_by(hole.strokes.size, i => Stroke {
    ..hole.strokes[i],
    is_from_sand: is_ball_in_sand(hole.strokes[..i]),
  })

  Hole { ..hole, strokes }
}

// A hole in play always has the allowance, and it's nothing to one with no stroke from sand.
pub fn needs_allowance_noted(hole: Hole) -> Bool {
  hole.is_finished() and hole.strokes.any(it => it.is_from_sand)
}

// A stroke as its hole's stamps see it, which is unmarked if the hole ended without the allowance.
pub fn as_stamped(hole: Hole, stroke: Stroke) -> Stroke {
  if hole.is_allowance_noted or not hole.is_finished() { return stroke }
  Stroke { ..stroke, is_from_sand: false }
}
