// The round: every hole so far, of which only the last can still be played.
import json { Json }
import ./contest { broken_habit, is_caught_for_sand, pardons_after, stamps_of, was_broken }
import ./design { Design, rewards_habit }
import ./greenskeeper { design_hole, is_honest }
import ./habits { Habit }
import ./hole { Hole, most_strokes }
import ./matches
import ./older_holes
import ./physics { Shot, roll }
import ./sand { is_ball_in_sand }
import ./stroke { Stroke }

// The claims on its methods are grouped under the names that README.md gives their rules.
pub type Round { pub readonly holes: List<Hole> }
  claim @holes.size > 0
  claim every i, hole in @holes { hole.number == i + 1 and hole.strokes.size <= most_strokes }
  claim every i in 0..@holes.size - 1 { @holes[i].is_finished() }

  // ---- Finished holes never change ----
  // No hole is ever removed or redesigned, and a finished one stays just as it is. Its score and
  // par are worked out from it alone, so they stay too.
  claim every method {
    @holes.size >= (old @holes).size and every i, hole in old @holes {
      @holes[i].design == hole.design and (if hole.is_finished() { @holes[i] == hole })
    }
  }
  // Nor does later play reach its stamps, or its match's score as far as that hole.
  claim every method {
    every i, hole in old @holes {
      if hole.is_finished() {
        stamps_of(@holes[i]) == stamps_of(hole)
          and matches.through(@holes, i + 1) == matches.through(old @holes, i + 1)
      }
    }
  }

  // ---- The log says what happened ----
  // No stroke is ever taken back, even on the hole that's in play.
  claim every method {
    every i, hole in old @holes { @holes[i].strokes.starts_with(hole.strokes) }
  }
  // Whichever move adds a stroke, it's logged truly. A new hole has no strokes.
  claim every method {
    every i, hole in @holes {
      if (old @holes).get(i) is some(before) {
        every index in before.strokes.size..hole.strokes.size { hole.logs_truly(index) }
      } else {
        hole.strokes.is_empty()
      }
    }
  }

  // ---- The greenskeeper cites only what's in the log ----
  // That's the log as it stood before the new hole.
  claim every method {
    every i in (old @holes).size..@holes.size {
      is_honest(@holes[i].design.plan, (old self).log(), pardons_after(old @holes))
    }
  }

  // ---- The two likeliest aces don't reward the blocked habit ----
  // Those are the chosen miss and the obvious shot. That the miss drops, and the habit is blocked,
  // are Design's own claims.
  claim every method {
    every i in (old @holes).size..@holes.size {
      design = @holes[i].design
      if design.plan is :tailored(brief) { not rewards_habit(design.layout, brief) }
    }
  }

  // ---- A miss gets one hole ----
  // No new hole is for a miss that has had one, however long ago that was.
  claim every method {
    every i in (old @holes).size..@holes.size {
      if @holes[i].design.plan is :tailored(brief) { not is_spent(brief.miss, @holes[..i]) }
    }
  }
  // The latest misses come first, and only three can be passed over.
  claim every method {
    every i in (old @holes).size..@holes.size {
      if @holes[i].design.plan is :tailored(brief) {
        (old self).log().count(
          it => it.ending != :holed and not is_spent(it, @holes[..i]) and it.hole > brief.miss.hole
        ) < 4
      }
    }
  }
  // A sign says that no miss was left just when that's so, and only the first greets a stranger.
  claim every method {
    every i in (old @holes).size..@holes.size {
      plan = @holes[i].design.plan
      plan != :opening
        and (plan == :plain(:no_miss)) == every stroke in (old self).log() {
          stroke.ending == :holed or is_spent(stroke, @holes[..i])
        }
    }
  }

  // ---- A broken habit is forgiven ----
  // Nothing up to the end of the hole that broke it is cited or trapped for it again.
  claim every method {
    every i in (old @holes).size..@holes.size {
      if @holes[i].design.plan is :tailored(brief) and brief.block is some(block) {
        every hole in old @holes {
          if was_broken(block.habit, hole) {
            block.favorite.hole > hole.number
              and every stroke in block.evidence { stroke.hole > hole.number }
          }
        }
      }
    }
  }
  // A new hole concedes a habit just when the one before broke it.
  claim every method {
    every i in (old @holes).size..@holes.size {
      every habit: Habit {
        (@holes[i].design.conceded == some(habit)) == was_broken(habit, @holes[i - 1])
      }
    }
  }

  // ---- The power of a stroke from sand isn't held against you ----
  // No new hole cites or traps it.
  claim every method {
    every i in (old @holes).size..@holes.size {
      if @holes[i].design.plan is :tailored(brief) and brief.block is some(block) {
        if block.habit is :hits_hard | :falls_short {
          not block.favorite.is_from_sand
            and every stroke in block.evidence { not stroke.is_from_sand }
        }
      }
    }
  }
  // Nor does it catch anyone, whether or not the hole then ends.
  claim every method {
    every i, before in old @holes {
      if not before.is_finished() { not is_caught_for_sand(@holes[i]) }
    }
  }

pub Round is Json

// Whether one of these holes was built for a miss.
spec fn is_spent(miss: Stroke, holes: [Hole]) -> Bool {
  any hole in holes {
    hole.design.plan is :tailored(brief)
      and brief.miss.hole == miss.hole
      and brief.miss.number == miss.number
  }
}

pub fn Round.new() -> Round {
  claim result.holes.size == 1 and result.current().strokes.is_empty()
  claim result.current().design.plan == :opening

  Round { holes: [Hole { number: 1, design: Design.opening() }] }
}

// Puts a saved round together again. This is none if nobody could have played these in order.
pub fn Round.from_holes(take holes: List<Hole>) -> Round? {
  claim if result is some(round) { round.holes == holes }

  if holes.is_empty() { return none }
  for i, hole in holes {
    if hole.number != i + 1 or hole.strokes.size > most_strokes { return none }
    if i < holes.size - 1 and not hole.is_finished() { return none }
  }

  Round { holes }
}

pub proof fn every_round_is_put_together_again(round: Round) {
  claim Round.from_holes(round.holes) is not none
}

// This is only for a round from an older save.
pub fn Round.with_sand_marked(self) -> Round {
  claim result.holes == @holes.map(hole => older_holes.with_sand_marked(hole))

  Round { holes: @holes.map(hole => older_holes.with_sand_marked(hole)) }
}

// Whether this is that same round, with any amount of later play.
pub fn Round.continues(self, earlier: Round) -> Bool {
  claim result
    == (@holes.size >= earlier.holes.size and every i, hole in earlier.holes {
      @holes[i].design == hole.design
        and @holes[i].strokes.starts_with(hole.strokes)
        and (if hole.is_finished() { @holes[i] == hole })
    })

  last = earlier.current()
  hole = @holes.get(last.number - 1) else return false
  @holes.starts_with(earlier.holes[..last.number - 1])
    and if last.is_finished() {
      hole == last
    } else {
      hole.design == last.design and hole.strokes.starts_with(last.strokes)
    }
}

pub fn Round.current(self) -> read Hole { @holes[@holes.size - 1] }

// Every stroke of the round, in order.
pub fn Round.log(self) -> List<Stroke> {
  claim is_log_of(result, @holes)

  log_of(@holes)
}

// The page gathers the holes that it's showing with this too.
pub fn log_of(holes: [Hole]) -> List<Stroke> {
  claim is_log_of(result, holes)

  holes.flat_map(hole => hole.strokes)
}

// Each hole's strokes come straight after those of the holes before it, and there's nothing else.
spec fn is_log_of(log: [Stroke], holes: [Hole]) -> Bool {
  log.size == strokes_on(holes) and every i, hole in holes {
    every index, stroke in hole.strokes { log.get(strokes_on(holes[..i]) + index) == some(stroke) }
  }
}

spec fn strokes_on(holes: [Hole]) -> Int { holes.sum(hole => hole.strokes.size) }

// The holes as the page shows them, which is without a stroke whose ball is still rolling.
pub fn Round.holes_before(self, rolling: Stroke?) -> List<Hole> {
  claim result.size == @holes.size
  claim every i, hole in @holes {
    if rolling is some(stroke) and stroke.hole == hole.number {
      result[i] == Hole { ..hole, strokes: result[i].strokes }
        and hole.strokes.starts_with(result[i].strokes)
        and result[i].strokes.size == min(hole.strokes.size, stroke.number - 1)
    } else {
      result[i] == hole
    }
  }

  var shown = copy @holes
  if rolling is some(stroke) and edit shown.get(stroke.hole - 1) is some(hole) {
    hole.strokes.truncate(stroke.number - 1)
  }

  shown
}

// All that the page can do to a round. A new kind of move has to keep the claims above.
pub type Move = putt(Shot) | walk_on

// Returns the stroke, if the move played one.
pub fn Round.make(edit self, move: Move) -> Stroke? {
  // A move that crashed or hung would do so again after a reload, and that would end the round.
  claim never panics
  claim terminates

  // Each move does its own job, so the page can't be left on a finished hole.
  claim match move {
    :putt(shot) => @holes.size == (old @holes).size
      and if (old self).current().is_finished() {
        result is none
      } else {
        result is some(stroke)
          and stroke.shot == shot
          and @current().strokes == (old self).current().strokes + [stroke]
      }
    :walk_on => result is none and not @current().is_finished()
  }

  match move {
    :putt(shot) => @play(shot)
    :walk_on => {
      @walk_on()
      none
    }
  }
}

// Plays a shot from where the ball lies. This is none if the hole is finished.
pub fn Round.play(edit self, shot: Shot) -> Stroke? {
  claim (result is none) == (old self).current().is_finished()
  claim @holes.size == (old @holes).size
  claim if result is some(stroke) {
    stroke.shot == shot
      and stroke.from == (old self).current().ball()
      and @current().strokes == (old self).current().strokes + [stroke]
  }

  // The log has what really happened to the ball on this hole.
  claim if result is some(stroke) {
    stroke.ending == roll(@current().design.layout, stroke.from, shot).ending
  }

  // The sign never makes an empty promise: the miss that it names is a hole in one.
  claim if @current().design.plan is :tailored(brief) and shot == brief.miss.shot {
    if (old self).current().strokes.is_empty() { @current().is_holed() and @current().score() == 1 }
  }

  edit hole = @holes[@holes.size - 1]
  if hole.is_finished() { return none }

  stroke = Stroke.played(
    hole.design.layout,
    hole.number,
    hole.strokes.size + 1,
    hole.ball(),
    shot,
    is_from_sand: is_ball_in_sand(hole.strokes),
  )
  hole.strokes.push(stroke)
  hole.is_allowance_noted = older_holes.needs_allowance_noted(hole)
  stroke
}

// Adds the next hole, if the last one is finished.
pub fn Round.walk_on(edit self) {
  // The round never ends.
  claim not @current().is_finished()
  claim @holes.size == (old @holes).size + (if (old self).current().is_finished() { 1 } else { 0 })

  if not @current().is_finished() { return }

  number = @holes.size + 1
  spent = @holes.filter_map(hole => hole.design.brief()?.miss)
  design = design_hole(number, @log(), spent, pardons_after(@holes))
  @holes.push(Hole { number, design: design.conceding(broken_habit(@current())) })
}
