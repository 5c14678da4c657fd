// Rolls a ball. Nothing here depends on chance or the clock, so the same shot from the same place
// always does the same thing. The player's strokes and the greenskeeper's replays both use `roll`.
//
// A saved round's replays are checked again when it's read, so a change to how the ball rolls can
// make people's rounds unreadable. round.tests reads an old one to catch that.
import json { Json }
import ./geometry { Point, Segment, Vector, heading }
import ./layout { Kind, Layout, Rail, Side }

pub const ball_radius = 7.0
pub const cup_radius = 12.0
pub const steps_per_second = 120

// On open green, the ball rolls this far for each point of power.
pub const reach_per_power = 10

const step_seconds = 1.0 / F64(steps_per_second)
const green_friction = 260.0
const sand_friction = 1100.0
const fastest_drop = 300.0
const belt_speed = 500.0
const belt_grip = 0.16

// Belts cut out after a while, so that they can't pass a ball round for ever. No shot is faster
// than a full one, which friction then stops within three seconds.
const belt_steps = 4 * steps_per_second
pub const most_steps = belt_steps + 3 * steps_per_second

// An aim is a bearing, and power is a percentage.
pub type Aim = Int where -180 <= it <= 180
pub type Power = Int where 1 <= it <= 100
pub data Shot is Json { aim: Aim, power: Power }

pub type Ending = holed | green | sand | water
pub Ending is Json

// The path has the ball's place at each step, and `knocks` has the steps at which it hit something.
// `bank` is the side of the first rail that it touched.
pub data Roll { path: List<Vector>, knocks: List<Int>, bank: Side?, end: Vector, ending: Ending }

pub fn Roll.length(self) -> F64 {
  var length = 0.0
  for i in 1..@path.size { length += @path[i - 1].distance_to(@path[i]) }
  length
}

data Ball { place: Vector, velocity: Vector, bank: Side? = none }

// A piece, with its measurements converted once for the whole roll.
data Shape { kind: Kind, spine: Segment, radius: F64 }

spec fn is_in(kind: Kind, layout: Layout, place: Vector) -> Bool {
  any piece in layout.pieces {
    piece.kind == kind and piece.spine().distance_to(place) < F64(piece.radius)
  }
}

pub fn roll(layout: Layout, from: Point, shot: Shot) -> Roll {
  claim 2 <= result.path.size <= most_steps + 1
  claim identical(result.path[0], from.vector())
  claim identical(result.path[result.path.size - 1], result.end)

  // Nobody is said to have banked unless the ball hit something, or off a side that has no rail.
  claim if result.bank is some(side) {
    not result.knocks.is_empty() and any rail in layout.rails() { rail.side == side }
  }

  // A ball only drops at the cup, and only ends in a hazard where the hole has one.
  claim match result.ending {
    :holed => result.end.distance_to(layout.cup.vector()) < cup_radius
    :water => is_in(:water, layout, result.end)
    :sand => is_in(:sand, layout, result.end)
    :green => not is_in(:water, layout, result.end) and not is_in(:sand, layout, result.end)
  }

  rails = layout.rails()
  shapes =
    layout.pieces.map(it => Shape { kind: it.kind, spine: it.spine(), radius: F64(it.radius) })
  cup = layout.cup.vector()

  speed = (2.0 * green_friction * F64(shot.power * reach_per_power)).sqrt()
  var ball = Ball { place: from.vector(), velocity: heading(F64(shot.aim)) * speed }
  var path: List<Vector> = [ball.place], knocks = List<Int>(), ending = Ending.green
  for step in 1..=most_steps {
    ball.place += ball.velocity * step_seconds
    if ball.collide(shapes, rails) { knocks.push(step) }
    path.push(ball.place)

    ending = ball.lie(shapes, cup)
    if ending is :holed | :water { break }

    ball.slow(if ending == :sand { sand_friction } else { green_friction })
    if step <= belt_steps { ball.ride_belts(shapes) }
    if ball.velocity.length() == 0.0 { break }
  }

  Roll { path, knocks, bank: ball.bank, end: ball.place, ending }
}

// The rails come last, so that nothing else can push the ball through one.
fn Ball.collide(edit self, shapes: [Shape], rails: [Rail]) -> Bool {
  var has_hit = false
  for shape in shapes {
    if shape.kind.is_solid and @bounce(shape.spine, shape.radius, springiness(shape.kind)) {
      has_hit = true
    }
  }

  for rail in rails {
    if @bounce(rail.line, 0.0, springiness(:plank)) {
      has_hit = true
      if @bank is none { @bank = rail.side }
    }
  }

  has_hit
}

table springiness(kind: Kind) -> F64 {
  :bumper   => 1.0
  :windmill => 0.5
  else      => 0.82
}

// Returns true if the ball ran into the line, and false if it's clear or already moving away.
fn Ball.bounce(edit self, line: Segment, thickness: F64, spring: F64) -> Bool {
  contact = line.nearest(@place)
  away = @place - contact
  if away.length() >= thickness + ball_radius { return false }

  normal = away.with_length(1.0)
  @place = contact + normal * (thickness + ball_radius)
  approach = @velocity.dot(normal)
  if approach >= 0.0 { return false }

  @velocity -= normal * ((1.0 + spring) * approach)
  true
}

fn Shape.covers(self, place: Vector) -> Bool { @spine.distance_to(place) < @radius }

// How the stroke would end if it ended here. A fast ball skips over the cup.
fn Ball.lie(self, shapes: [Shape], cup: Vector) -> Ending {
  if @place.distance_to(cup) < cup_radius and @velocity.length() < fastest_drop { return :holed }
  if shapes.any(shape => shape.kind == :water and shape.covers(@place)) { return :water }
  if shapes.any(shape => shape.kind == :sand and shape.covers(@place)) { return :sand }
  :green
}

fn Ball.slow(edit self, friction: F64) {
  @velocity = @velocity.with_length(max(@velocity.length() - friction * step_seconds, 0.0))
}

fn Ball.ride_belts(edit self, shapes: [Shape]) {
  for shape in shapes {
    if shape.kind == :belt and shape.covers(@place) {
      @velocity += (shape.spine.direction() * belt_speed - @velocity) * belt_grip
    }
  }
}
