// The contest on one hole. It's all worked out from the hole, so no stamp is saved.
import ./habits { Habit, Pardons, is_sighting }
import ./hole { Hole }
import ./older_holes
import ./physics { Shot }
import ./stroke { Stroke }

const redeeming_degrees = 5
const redeeming_power = 10

// How a hole or a match went for the player.
pub type Outcome = won | lost | halved

// What a finished hole's sign is stamped with. `caught_on` is the number of a stroke.
pub data Stamps { outcome: Outcome, caught_on: Int?, broken: Habit?, is_redeemed: Bool }

// The rules in README.md, with its own numbers.
spec fn is_catch(hole: Hole, stroke: Stroke) -> Bool {
  is_older = hole.is_finished() and not hole.is_allowance_noted
  judged = Stroke { ..stroke, is_from_sand: stroke.is_from_sand and not is_older }
  hole.design.plan is :tailored(brief)
    and brief.block is some(block)
    and stroke.ending != :holed
    and (is_sighting(block.habit, judged) or stroke.ending == :water)
}

// Whether the player is caught for the power of a stroke from sand that stayed dry.
pub spec fn is_caught_for_sand(hole: Hole) -> Bool {
  hole.design.blocked_habit() is some(:hits_hard | :falls_short)
    and caught_on(hole) is some(number)
    and hole.strokes.get(number - 1) is some(stroke)
    and stroke.is_from_sand
    and stroke.ending != :water
}

spec fn was_caught(hole: Hole) -> Bool {
  any stroke in hole.strokes { is_catch(hole, stroke) }
}

pub spec fn was_broken(habit: Habit, hole: Hole) -> Bool {
  hole.design.plan is :tailored(brief)
    and brief.block is some(block)
    and block.habit == habit
    and hole.is_holed()
    and not was_caught(hole)
}

pub spec fn was_redeemed(hole: Hole) -> Bool {
  :tailored(brief) = hole.design.plan else return false
  [ace] = hole.strokes else return false
  turn = (ace.shot.aim - brief.miss.shot.aim).floor_mod(360)
  ace.ending == :holed
    and (turn <= 5 or turn >= 355)
    and -10 <= ace.shot.power - brief.miss.shot.power <= 10
}

pub spec fn ended(outcome: Outcome, hole: Hole) -> Bool {
  is_clean = hole.is_holed() and not was_caught(hole)
  hole.is_finished() and match outcome {
    :won => is_clean and hole.strokes.size <= hole.design.par()
    :halved => is_clean and hole.strokes.size > hole.design.par()
    :lost => not is_clean
  }
}

// The number of the stroke at which a hole caught the player, which may still be in play.
pub fn caught_on(hole: Hole) -> Int? {
  claim (result is not none) == was_caught(hole)
  claim if result is some(number) {
    1 <= number <= hole.strokes.size
      and is_catch(hole, hole.strokes[number - 1])
      and every i in 0..number - 1 { not is_catch(hole, hole.strokes[i]) }
  }

  habit = try hole.design.blocked_habit()
  index = try hole.strokes.find_where(
    stroke => stroke.is_miss()
      and (habit.shows_in(older_holes.as_stamped(hole, stroke)) or stroke.ending == :water)
  )
  index + 1
}

pub fn broken_habit(hole: Hole) -> Habit? {
  claim every habit: Habit { (result == some(habit)) == was_broken(habit, hole) }

  if hole.is_holed() and caught_on(hole) is none { hole.design.blocked_habit() } else { none }
}

// `holes` are a round's, in order.
pub fn pardons_after(holes: [Hole]) -> Pardons {
  claim every habit: Habit {
    result.get(habit) == holes.last_where(hole => was_broken(habit, hole))?.number
  }

  var pardons = Pardons()
  for hole in holes {
    if broken_habit(hole) is some(habit) { pardons[habit] = hole.number }
  }

  pardons
}

// This is none until the hole is finished.
pub fn stamps_of(hole: Hole) -> Stamps? {
  claim (result is not none) == hole.is_finished()
  claim if result is some(stamps) {
    ended(stamps.outcome, hole)
      and stamps.caught_on == caught_on(hole)
      and stamps.broken == broken_habit(hole)
      and stamps.is_redeemed == was_redeemed(hole)
  }

  // Nobody loses a hole that they aced, or is both praised and blamed for one.
  claim if result is some(stamps) and hole.score() == 1 { stamps.outcome == :won }
  claim if result is some(stamps) and stamps.outcome == :lost {
    stamps.broken is none and not stamps.is_redeemed
  }

  if not hole.is_finished() { return none }

  caught = caught_on(hole)
  outcome: Outcome = if caught is not none or hole.is_picked_up() {
    :lost
  } else if hole.over_par() <= 0 {
    :won
  } else {
    :halved
  }

  is_redeemed = hole.score() == 1
    and hole.design.plan is :tailored(brief)
    and is_near(hole.strokes[0].shot, brief.miss.shot)
  Stamps { outcome, caught_on: caught, broken: broken_habit(hole), is_redeemed }
}

// Marking an older hole's strokes from sand changes none of its stamps.
pub proof fn older_stamps_are_kept(hole: Hole) {
  claim if not hole.is_allowance_noted {
    stamps_of(older_holes.with_sand_marked(hole)) == stamps_of(hole)
  }
}

fn is_near(shot: Shot, miss: Shot) -> Bool {
  turn = (shot.aim - miss.aim).abs()
  min(turn, 360 - turn) <= redeeming_degrees and (shot.power - miss.power).abs() <= redeeming_power
}
