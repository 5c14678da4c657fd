// The habits that the greenskeeper looks for in the stroke log.
import json { Json }
import ./physics { reach_per_power }
import ./stroke { Stroke }

// A tie goes to the habit that's listed first.
pub table Habit | label: Str {
  banks_left    | "Banks left"
  banks_right   | "Banks right"
  hits_hard     | "Hits too hard"
  falls_short   | "Leaves it short"
  goes_straight | "Aims at the flag"
}

pub Habit is Json

// The last hole on which each habit was broken. Its marks are forgiven up to the end of that hole.
pub type Pardons = Map<Habit, Int>

// The greenskeeper studies this many of the latest strokes.
pub const memory = 8

// Once is an accident.
pub const fewest_sightings = 2

const too_far = 250
const too_short = 25
const tap_in = 100
const straight_degrees = 4

// The table of habits in README.md, with its own numbers. A point of power is worth ten units.
pub spec fn is_sighting(habit: Habit, stroke: Stroke) -> Bool {
  spare = 10 * stroke.shot.power - stroke.cup_distance
  turn = (stroke.shot.aim - stroke.cup_bearing).floor_mod(360)
  match habit {
    :banks_left => stroke.bank is some(:left)
    :banks_right => stroke.bank is some(:right)
    :hits_hard => not stroke.is_from_sand and stroke.ending != :holed and spare >= 250
    :falls_short => not stroke.is_from_sand
      and stroke.ending is not :holed | :water
      and spare <= -25
      and stroke.cup_distance - stroke.rolled >= 25
    :goes_straight => stroke.cup_distance >= 100 and (turn <= 4 or turn >= 356)
  }
}

// Where each habit stands in that table.
spec fn row_of(habit: Habit) -> Int {
  match habit {
    :banks_left => 1
    :banks_right => 2
    :hits_hard => 3
    :falls_short => 4
    :goes_straight => 5
  }
}

// Whether a stroke counts for a habit, by showing it on a later hole than any that broke it.
pub spec fn is_mark(habit: Habit, stroke: Stroke, pardons: Pardons) -> Bool {
  is_sighting(habit, stroke) and (if pardons.get(habit) is some(hole) { stroke.hole > hole })
}

// Whether a habit has more marks than every other, or ties only with those that are lower down.
pub spec fn is_leading(habit: Habit, strokes: [Stroke], pardons: Pardons) -> Bool {
  marks = habit.count_in(strokes, pardons)
  every other: Habit {
    other.count_in(strokes, pardons) < marks
      or (other.count_in(strokes, pardons) == marks and row_of(habit) <= row_of(other))
  }
}

// Nobody is accused of a fault in a putt that dropped, of the power that they used in sand, or of
// opposite faults in one stroke.
pub proof fn accusations_are_fair(stroke: Stroke) {
  claim if stroke.ending == :holed or stroke.is_from_sand {
    not is_sighting(:hits_hard, stroke) and not is_sighting(:falls_short, stroke)
  }

  claim not (is_sighting(:hits_hard, stroke) and is_sighting(:falls_short, stroke))
  claim not (is_sighting(:banks_left, stroke) and is_sighting(:banks_right, stroke))
}

pub fn Habit.shows_in(self, stroke: Stroke) -> Bool {
  claim result == is_sighting(self, stroke)

  if stroke.is_from_sand and self is :hits_hard | :falls_short { return false }

  reach = stroke.shot.power * reach_per_power
  match self {
    :banks_left => stroke.bank == some(:left)
    :banks_right => stroke.bank == some(:right)
    :hits_hard => stroke.is_miss() and reach - too_far >= stroke.cup_distance
    :falls_short => stroke.ending is :green | :sand
      and stroke.cup_distance > reach
      and max(reach, stroke.rolled) <= stroke.cup_distance - too_short
    :goes_straight => stroke.cup_distance >= tap_in and degrees_off_line(stroke) <= straight_degrees
  }
}

fn degrees_off_line(stroke: Stroke) -> Int {
  ((stroke.shot.aim - stroke.cup_bearing.floor_mod(360) + 180).floor_mod(360) - 180).abs()
}

pub fn Habit.is_forgiven_in(self, stroke: Stroke, pardons: Pardons) -> Bool {
  pardons.get(self) is some(hole) and stroke.hole <= hole
}

pub fn Habit.has_mark_on(self, stroke: Stroke, pardons: Pardons) -> Bool {
  claim result == is_mark(self, stroke, pardons)

  @shows_in(stroke) and not @is_forgiven_in(stroke, pardons)
}

pub fn Habit.count_in(self, strokes: [Stroke], pardons: Pardons) -> Int {
  claim result == strokes.count(it => is_mark(self, it, pardons))

  strokes.count(it => @has_mark_on(it, pardons))
}

// The end of the log, which is all that the greenskeeper remembers.
pub fn recent(log: [Stroke]) -> [Stroke] {
  claim result.size == min(log.size, 8)
  claim every i, stroke in result { stroke == log[log.size - result.size + i] }

  log[max(log.size - memory, 0)..]
}

// Whether a habit has enough marks, and no other has more.
pub fn Habit.is_favorite_in(self, strokes: [Stroke], pardons: Pardons) -> Bool {
  marks = @count_in(strokes, pardons)
  marks >= fewest_sightings and Habit.all.all(other => other.count_in(strokes, pardons) <= marks)
}

pub fn favorite(strokes: [Stroke], pardons: Pardons) -> Habit? {
  claim if result is some(habit) {
    habit.count_in(strokes, pardons) >= 2 and is_leading(habit, strokes, pardons)
  } else {
    every habit: Habit { habit.count_in(strokes, pardons) < 2 }
  }

  Habit.all.first_where(habit => habit.is_favorite_in(strokes, pardons))
}
