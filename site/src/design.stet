// A hole's layout together with the reasons for it. A Design can't say anything untrue about its
// own layout, because the only way to get a tailored one is to pass the checks here.
import json { Json }
import ./habits { Habit, is_sighting }
import ./layout { Layout }
import ./physics { Roll, Shot, reach_per_power, roll }
import ./remedies { has_remedy, is_remedied }
import ./stock
import ./stroke { Stroke }

// `evidence` has the strokes that showed the habit, out of the last `studied`. `favorite` is the
// one of them that the hole turns into a hazard. If forgiveness cut the study short, `since` is the
// hole on which the habit was last broken.
pub data Block is Json {
  habit: Habit,
  studied: Int,
  evidence: List<Stroke>,
  favorite: Stroke,
  since: Int? = none,
}

// What a hole is asked to do. There's no block if the player has no habit.
pub data Brief is Json { miss: Stroke, block: Block? }

// Why a hole is plain: there was no miss to build it round, or nothing passed the replays.
pub type Excuse = no_miss | failed
pub Excuse is Json

pub type Plan = opening | plain(Excuse) | tailored(Brief)
pub Plan is Json

// `conceded` is the habit that was broken on the hole before. It's saved, and not worked out from
// the log, since a hole that was built before there was any forgiveness keeps its sign's words.
pub type Design {
  pub readonly layout: Layout,
  pub readonly plan: Plan,
  pub readonly conceded: Habit? = none,
}
  // The chosen miss really was one, and the same aim and power drop it from this hole's tee.
  claim if @plan is :tailored(brief) {
    brief.miss.ending != :holed and roll(@layout, @layout.tee, brief.miss.shot).ending == :holed
  }
  // The favorite shot ends in a hazard.
  claim if @plan is :tailored(brief) and brief.block is some(block) {
    roll(@layout, @layout.tee, block.favorite.shot).ending is :water | :sand
  }
  // The habit's own hazard, which the sign names, is on the hole.
  // allow(slow-guard): a hole has about a dozen rails and pieces.
  claim if @plan is :tailored(brief) and brief.block is some(block) {
    has_remedy(@layout, block.habit)
  }

pub Design is Json

pub fn Design.opening() -> Design { Design { layout: stock.opening(), plan: :opening } }

pub fn Design.plain(number: Int, excuse: Excuse) -> Design {
  claim result.layout.pieces.is_empty() and result.plan == :plain(excuse)

  Design { layout: stock.plain(number), plan: :plain(excuse) }
}

// This is none unless the layout does what the brief asks.
pub fn Design.tailored(layout: Layout, brief: Brief) -> Design? {
  claim if result is some(design) { design.layout == layout and design.plan == :tailored(brief) }

  // This isn't one of the type's claims, since a saved round may have an older hole that breaks it.
  claim if result is not none { not rewards_habit(layout, brief) }

  // A layout that does all that it's asked is never turned down.
  claim if result is none {
    brief.miss.ending == :holed
      or roll(layout, layout.tee, brief.miss.shot).ending != :holed
      or rewards_habit(layout, brief)
      or (brief.block is some(block)
        and not (has_remedy(layout, block.habit)
          and roll(layout, layout.tee, block.favorite.shot).ending is :water | :sand))
  }

  if not brief.miss.is_miss() or replay(layout, brief.miss).ending != :holed { return none }
  if brief.block is some(block) {
    if not ends_in_hazard(replay(layout, block.favorite)) { return none }
    if not is_remedied(layout, block.habit) or rewards_habit(layout, brief) { return none }
  }

  Design { layout, plan: :tailored(brief) }
}

pub fn Design.conceding(self, habit: Habit?) -> Design { Design { ..self, conceded: habit } }

// Plays an earlier stroke's aim and power from another hole's tee.
pub fn replay(layout: Layout, stroke: Stroke) -> Roll { roll(layout, layout.tee, stroke.shot) }

pub fn ends_in_hazard(rolled: Roll) -> Bool { rolled.ending is :water | :sand }

// The obvious shot from the tee, which is straight at the cup with a little to spare.
pub fn shot_at_flag(layout: Layout) -> Shot {
  to_cup = layout.cup.vector() - layout.tee.vector()
  Shot {
    aim: to_cup.bearing().round().to_int_clamped(-180, 180),
    power: (to_cup.length() / F64(reach_per_power) + 5.0).to_int_clamped(1, 100),
  }
}

spec fn is_ace_by(habit: Habit, layout: Layout, shot: Shot) -> Bool {
  roll(layout, layout.tee, shot).ending == :holed
    and is_sighting(habit, Stroke.played(layout, 1, 1, layout.tee, shot))
}

// Whether the chosen miss or the obvious shot is a hole in one by the very habit that's blocked.
pub fn rewards_habit(layout: Layout, brief: Brief) -> Bool {
  claim result
    == (brief.block is some(blocked)
      and (is_ace_by(blocked.habit, layout, brief.miss.shot)
        or is_ace_by(blocked.habit, layout, shot_at_flag(layout))))

  block = brief.block else return false
  [brief.miss.shot, shot_at_flag(layout)].any(shot => {
    stroke = Stroke.played(layout, 1, 1, layout.tee, shot)
    stroke.ending == :holed and block.habit.shows_in(stroke)
  })
}

pub fn Design.brief(self) -> Brief? {
  if @plan is :tailored(brief) { brief } else { none }
}

pub fn Design.blocked_habit(self) -> Habit? {
  if @plan is :tailored(brief) and brief.block is some(block) { block.habit } else { none }
}

pub fn Design.par(self) -> Int {
  if @plan is :plain(_) { 2 } else { 3 }
}
