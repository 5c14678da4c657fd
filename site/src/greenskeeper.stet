// Studies the stroke log, and decides what the next hole will be.
import random
import ./builder
import ./design { Block, Brief, Design, Plan, rewards_habit }
import ./habits { Habit, Pardons, is_leading, is_mark, recent }
import ./stroke { Stroke }

const most_misses_tried = 4
const most_favorites_tried = 2

// Whether everything that a plan says about the player is in the log. A tailored hole blocks a
// favorite habit of the latest strokes, and may only go without a block if there's no such habit.
pub spec fn is_honest(plan: Plan, log: [Stroke], pardons: Pardons) -> Bool {
  :tailored(brief) = plan else return true
  log.has(brief.miss) and match brief.block {
    some(block) => cites_truly(block, recent(log), pardons)
    none => every habit: Habit { habit.count_in(recent(log), pardons) < 2 }
  }
}

// The count is out of all the strokes that were studied, unless some are from the hole where the
// habit was last broken, or earlier.
spec fn counts_truly(block: Block, studied: [Stroke], pardons: Pardons) -> Bool {
  if pardons.get(block.habit) is some(hole) and studied.any(it => it.hole <= hole) {
    block.since == some(hole) and block.studied == studied.count(it => it.hole > hole)
  } else {
    block.since is none and block.studied == studied.size
  }
}

spec fn cites_truly(block: Block, studied: [Stroke], pardons: Pardons) -> Bool {
  counts_truly(block, studied, pardons)
    and block.evidence == studied.filter(stroke => is_mark(block.habit, stroke, pardons))
    and block.evidence.size >= 2
    and block.evidence.has(block.favorite)
    and every other: Habit { other.count_in(studied, pardons) <= block.evidence.size }
    and is_leading(block.habit, studied, pardons)
}

fn is_among(spent: [Stroke], miss: Stroke) -> Bool { spent.any(it => it.is_same_as(miss)) }

spec fn unspent_misses(log: [Stroke], spent: [Stroke]) -> [Stroke] {
  log.filter(it => it.ending != :holed and not is_among(spent, it))
}

spec fn newer_than(miss: Stroke, strokes: [Stroke]) -> Int {
  strokes.count(it => it.hole > miss.hole)
}

// `spent` has the misses that earlier holes were built for, since each gets only one.
pub fn design_hole(number: Int, log: [Stroke], spent: [Stroke], pardons: Pardons) -> Design {
  claim is_honest(result.plan, log, pardons)
  claim result.plan != :opening
  claim if result.plan is :tailored(brief) { not is_among(spent, brief.miss) }
  claim if result.plan is :tailored(brief) { not rewards_habit(result.layout, brief) }
  claim (result.plan == :plain(:no_miss))
    == log.all(it => it.ending == :holed or is_among(spent, it))

  // A miss is only passed over for an older hole's if it was tried, and four at most are tried.
  claim if result.plan is :tailored(brief) {
    newer_than(brief.miss, unspent_misses(log, spent)) < 4
  }

  studied = recent(log)
  habit = habits.favorite(studied, pardons)
  misses = promising_misses(log, spent, habit, pardons)
  if misses.is_empty() { return Design.plain(number, :no_miss) }

  var rng = random.new(seed(number, studied))
  for tried, miss in misses[..min(misses.size, most_misses_tried)] {
    // The newest come first, so any that are newer than this one have been tried.
    prove newer_than(miss, misses[tried..]) == 0
    for block in possible_blocks(studied, pardons, habit, miss) {
      if builder.build(Brief { miss, block }, edit rng) is some(design) { return design }
    }
  }

  Design.plain(number, :failed)
}

// The last hole's misses come first. Among those, the best is a firm one that's free of the habit.
fn promising_misses(
  log: [Stroke],
  spent: [Stroke],
  habit: Habit?,
  pardons: Pardons,
) -> List<Stroke> {
  claim is_permutation(result, unspent_misses(log, spent))
  claim every later in 0..result.size {
    every earlier in 0..later { result[earlier].hole >= result[later].hole }
  }

  log
    .filter(stroke => stroke.is_miss() and not is_among(spent, stroke))
    .sorted_by(
      stroke => (
        -1 - stroke.hole,  // Unlike a plain minus, this can't overflow.
        habit is some(it) and it.has_mark_on(stroke, pardons),
        -min(stroke.shot.power, 60),
      )
    )
}

// The favorite shots that are least like the miss are the easiest to trap.
fn possible_blocks(
  studied: [Stroke],
  pardons: Pardons,
  favorite_habit: Habit?,
  miss: Stroke,
) -> List<Block?> {
  proved require if favorite_habit is some(it) {
    it.count_in(studied, pardons) >= 2 and is_leading(it, studied, pardons)
  }

  claim every choice in result {
    if choice is some(block) {
      cites_truly(block, studied, pardons)
    } else {
      favorite_habit is none
    }
  }

  habit = favorite_habit else return [none]
  later = studied.count(stroke => not habit.is_forgiven_in(stroke, pardons))
  since = if later < studied.size { pardons.get(habit) } else { none }
  evidence = studied.filter(stroke => habit.has_mark_on(stroke, pardons))
  favorites = evidence
    .filter(stroke => stroke.shot != miss.shot)
    .sorted_by(stroke => -min((stroke.shot.aim - miss.shot.aim).abs(), 30) - stroke.shot.power)

  prove evidence.size == habit.count_in(studied, pardons)
  prove every other: Habit { other.count_in(studied, pardons) <= evidence.size }
  prove every favorite in favorites { evidence.has(favorite) }
  favorites[..min(favorites.size, most_favorites_tried)].map(favorite => some(Block {
    habit,
    studied: later,
    evidence,
    favorite,
    since,
  }))
}

// The strokes themselves are the only source of chance, so the same play builds the same course.
fn seed(number: Int, strokes: [Stroke]) -> Int {
  var hash = number
  for stroke in strokes {
    hash = (hash *% 31 +% stroke.shot.aim) *% 31 +% stroke.shot.power
  }

  hash
}
