// Turns a miss into an ace. It rolls the shot, lays planks and belts in its way until it ends up
// somewhere good, and then cuts the cup there.
import random { Rng }
import ./geometry { Vector }
import ./layout { Layout, Piece }
import ./physics { Roll, Shot, ball_radius, roll }

const most_helpers = 3
const shortest_hole = 320.0
const cup_room = 34.0
const belt_radius = 17
const belt_length = 52.0
const plank_radius = 6
const half_plank = 34.0

pub fn route(take layout: Layout, shot: Shot, edit rng: Rng) -> Layout? {
  fewest_helpers = rng.below(2)
  for helpers in 0..=most_helpers {
    trial = roll(layout, layout.tee, shot)
    if helpers >= fewest_helpers and cup_site(layout, trial, edit rng) is some(site) {
      layout.cup = site.point()
      return layout
    }

    layout.pieces.push(try choose_helper(layout, trial, edit rng))
  }

  none
}

// The ball's place and velocity partway through a roll. The velocity is in units a step.
pub data Moving { place: Vector, velocity: Vector }

pub fn moving_at(trial: Roll, step: Int) -> Moving {
  Moving { place: trial.path[step], velocity: trial.path[step] - trial.path[step - 1] }
}

// The cup goes where the ball is slow but still rolling, so that a little more or less power works.
fn cup_site(layout: Layout, trial: Roll, edit rng: Rng) -> Vector? {
  var sites = List<Vector>()
  for step in 1..trial.path.size by 6 {
    ball = moving_at(trial, step)
    is_good = 1.0 < ball.velocity.length() < 1.9
      and layout.tee.vector().y - ball.place.y >= shortest_hole
      and layout.is_open(ball.place, cup_room)
    if is_good { sites.push(ball.place) }
  }

  rng.choice(sites)
}

// A ball with plenty left is turned by a plank, and one that's running out gets a belt.
fn choose_helper(layout: Layout, trial: Roll, edit rng: Rng) -> Piece? {
  for _ in 0..12 {
    ball = moving_at(trial, rng.between(1, trial.path.size - 1))
    target = Vector { x: F64(rng.between(60, 420)), y: F64(rng.between(90, 260)) }
    toward = (target - ball.place).with_length(1.0)
    piece = if ball.velocity.length() > 2.6 and rng.chance(0.85) {
      plank(ball, toward) else continue
    } else {
      belt(ball, toward)
    }

    if layout.encloses(target) and fits(layout, piece) { return piece }
  }

  none
}

// This is none if the turn is too slight or too sharp to look deliberate.
fn plank(ball: Moving, toward: Vector) -> Piece? {
  heading = ball.velocity.with_length(1.0)
  if not (-0.4 < heading.dot(toward) < 0.85) { return none }

  face = (toward - heading).with_length(1.0)
  center = ball.place - face * (F64(plank_radius) + ball_radius)
  half = face.turned_right() * half_plank
  Piece {
    kind: :plank,
    from: (center - half).point(),
    to: (center + half).point(),
    radius: plank_radius,
  }
}

fn belt(ball: Moving, toward: Vector) -> Piece {
  from = ball.place + ball.velocity.with_length(F64(belt_radius) - 4.0)
  to = from + toward * belt_length
  Piece { kind: :belt, from: from.point(), to: to.point(), radius: belt_radius }
}

// A plank leaves room for the ball to pass either end. A belt may come right up to the tee, which
// is the only way to rescue a feeble tap.
fn fits(layout: Layout, piece: Piece) -> Bool {
  (room, tee_room) = if piece.kind == :plank { (24.0, 45.0) } else { (4.0, 4.0) }
  piece.gap_to(layout.tee.vector()) >= tee_room
    and [0.0, 0.5, 1.0].all(
      share => layout.is_open(piece.spine().at(share), F64(piece.radius) + room)
    )
}
