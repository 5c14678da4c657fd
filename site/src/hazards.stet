// Blocks a habit. Each habit has a hazard of its own, which is in the way of any shot of that kind,
// and the favorite shot gets a pond or a bunker too if it would slip past.
import random { Rng }
import ./design { ends_in_hazard, replay }
import ./geometry { Point, Segment, Vector }
import ./habits { Habit }
import ./layout { Kind, Layout, Piece, Side, plot_width }
import ./outlines { far_end }
import ./routing { moving_at }
import ./stroke { Stroke }

const canal_width = 30
const lake_depth = 66
const windmill_radius = 28

// These are dug before the miss is routed, which then has to find its way round them.
pub fn earthworks(layout: Layout, habit: Habit, edit rng: Rng) -> List<Piece> {
  match habit {
    :banks_left => canal(layout, :left)
    :banks_right => canal(layout, :right)
    :hits_hard => [band(:water, far_end, lake_depth, edit rng)]
    :falls_short => [band(:sand, rng.between(400, 520), 22, edit rng)]
    :goes_straight => []
  }
}

// Water along every rail on one side, so that no ball can reach those rails.
fn canal(layout: Layout, side: Side) -> List<Piece> {
  layout.rails().filter(rail => rail.side == side).map(rail => Piece {
    kind: :water,
    from: rail.line.from.point(),
    to: rail.line.to.point(),
    radius: canal_width,
  })
}

// A slightly slanted strip, right across the plot.
fn band(kind: Kind, y: Int, radius: Int, edit rng: Rng) -> Piece {
  tilt = rng.between(-20, 20)
  Piece {
    kind,
    from: Point { x: 0, y: y - tilt },
    to: Point { x: plot_width, y: y + tilt },
    radius,
  }
}

// Makes sure that the favorite shot ends in a hazard. A timid one dies in sand, and the rest drown.
pub fn trap(take layout: Layout, habit: Habit, favorite: Stroke, edit rng: Rng) -> Layout? {
  trial = replay(layout, favorite)
  if ends_in_hazard(trial) { return layout }

  last_step = trial.path.size - 1
  is_sand = habit == :falls_short or rng.chance(0.15)
  ball = moving_at(trial, if is_sand { last_step } else { rng.between(1, last_step) })
  radius = rng.between(24, 32)
  from = ball.place + ball.velocity.with_length(F64(radius) / 2.0)
  to = from + Vector { x: F64(rng.between(-22, 22)), y: F64(rng.between(-22, 0)) }
  if not layout.encloses(from) { return none }

  kind: Kind = if is_sand { :sand } else { :water }
  layout.pieces.push(Piece { kind, from: from.point(), to: to.point(), radius })
  layout
}

// Stands a windmill between the tee and the cup, which is why it has to come after the routing.
pub fn add_windmill(take layout: Layout, edit rng: Rng) -> Layout? {
  center = layout.straight_line().at(0.35 + 0.35 * rng.float())
  if not layout.is_open(center, F64(windmill_radius) + 22.0) { return none }

  layout.pieces.push(Piece.round(:windmill, center.point(), windmill_radius))
  layout
}
