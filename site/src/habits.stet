// The habits that the greenskeeper looks for in the stroke log.
import json { Json }
import ./physics { reach_per_power }
import ./stroke { Stroke }

// A tie goes to the habit that's listed first.
pub table Habit | label: Str {
  banks_left    | "Banks left"
  banks_right   | "Banks right"
  hits_hard     | "Hits too hard"
  falls_short   | "Leaves it short"
  goes_straight | "Aims at the flag"
}

pub Habit is Json

// The greenskeeper studies this many of the latest strokes.
pub const memory = 8

// Once is an accident.
pub const fewest_sightings = 2

const too_far = 250
const too_short = 25
const tap_in = 100
const straight_degrees = 4

pub fn Habit.shows_in(self, stroke: Stroke) -> Bool {
  reach = stroke.shot.power * reach_per_power
  match self {
    :banks_left => stroke.bank == some(:left)
    :banks_right => stroke.bank == some(:right)
    :hits_hard => stroke.is_miss() and reach - too_far >= stroke.cup_distance
    :falls_short => stroke.ending is :green | :sand
      and max(reach, stroke.rolled) + too_short <= stroke.cup_distance
    :goes_straight => stroke.cup_distance >= tap_in and degrees_off_line(stroke) <= straight_degrees
  }
}

fn degrees_off_line(stroke: Stroke) -> Int {
  ((stroke.shot.aim - stroke.cup_bearing + 180).floor_mod(360) - 180).abs()
}

pub fn Habit.count_in(self, strokes: [Stroke]) -> Int { strokes.count(it => @shows_in(it)) }

// The end of the log, which is all that the greenskeeper remembers.
pub fn recent(log: [Stroke]) -> [Stroke] {
  claim result.size == min(log.size, 8)
  claim every i, stroke in result { stroke == log[log.size - result.size + i] }

  log[max(log.size - memory, 0)..]
}

// Whether a habit shows often enough to count, and no other shows more often.
pub fn Habit.is_favorite_in(self, strokes: [Stroke]) -> Bool {
  @count_in(strokes) >= fewest_sightings
    and Habit.all.all(other => other.count_in(strokes) <= @count_in(strokes))
}

pub fn favorite(strokes: [Stroke]) -> Habit? {
  claim if result is some(habit) {
    habit.count_in(strokes) >= 2
      and every other: Habit { other.count_in(strokes) <= habit.count_in(strokes) }
  } else {
    every habit: Habit { habit.count_in(strokes) < 2 }
  }

  Habit.all.first_where(habit => habit.is_favorite_in(strokes))
}
