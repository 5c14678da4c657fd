// The allowance for sand, which is that the power of a stroke from sand isn't held against you.
//
// `Round.play` marks a stroke `is_from_sand` if the ball is in the sand as it's hit, and
// `Habit.shows_in` excuses the power of a stroke that's marked. That's the whole rule. All else
// about it is only for older saves, and begins in older_holes.stet.
import ./stroke { Stroke }

// The rule in README.md: one of these strokes ended in the sand, and all those since in water.
pub spec fn was_left_in_sand(strokes: [Stroke]) -> Bool {
  any earlier in 0..strokes.size {
    strokes[earlier].ending == :sand
      and every later in earlier + 1..strokes.size { strokes[later].ending == :water }
  }
}

// `strokes` are those so far on one hole.
pub fn is_ball_in_sand(strokes: [Stroke]) -> Bool {
  claim result == was_left_in_sand(strokes)

  strokes.last_where(it => it.ending != :water)?.ending == some(:sand)
}
