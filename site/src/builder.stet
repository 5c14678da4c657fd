// Builds a hole for a brief, by making random drafts and keeping the best that passes its replays.
// Nothing here has to be right, since `Design.tailored` has the last word.
import random { Rng }
import ./design { Brief, Design, replay, rewards_habit, shot_at_flag }
import ./geometry { Point, Segment }
import ./hazards
import ./layout { Layout, Piece }
import ./outlines { Shape }
import ./physics { Roll, Shot, roll }
import ./routing

const most_drafts = 120
const enough_designs = 12
const tee_room = 24.0

pub fn build(brief: Brief, edit rng: Rng) -> Design? {
  claim if result is some(design) { design.plan == :tailored(brief) }
  claim if result is some(design) { not rewards_habit(design.layout, brief) }

  var best: Design? = none, best_appeal = 0, found = 0
  for _ in 0..most_drafts {
    layout = draft(brief, edit rng) else continue
    design = Design.tailored(layout, brief) else continue
    score = appeal(layout, brief.miss.shot)
    if best is none or score > best_appeal { (best, best_appeal) = (some(design), score) }

    found += 1
    if found == enough_designs { break }
  }

  best
}

fn draft(brief: Brief, edit rng: Rng) -> Layout? {
  var layout = empty_green(edit rng)
  if brief.block is some(block) {
    layout.pieces = hazards.earthworks(layout, block.habit, edit rng)
    layout = try hazards.trap(layout, block.habit, block.favorite, edit rng)
  }

  if not layout.is_open(layout.tee.vector(), tee_room) { return none }
  layout = try routing.route(layout, brief.miss.shot, edit rng)
  if brief.block?.habit == some(:goes_straight) {
    layout = try hazards.add_windmill(layout, edit rng)
  }

  var replays: List<Roll> = [replay(layout, brief.miss)]
  if brief.block is some(block) { replays.push(replay(layout, block.favorite)) }
  decorate(edit layout, replays, edit rng)
  layout
}

// The cup starts off the green, so that trial shots can roll to their end.
fn empty_green(edit rng: Rng) -> Layout {
  shape = Shape.all[rng.below(Shape.all.size)]
  outline = shape.outline(is_mirrored: rng.chance(0.5), shift: rng.between(-40, 40))
  (left, right) = (outline[0].x, outline[outline.size - 1].x)
  tee = Point { x: rng.between(left + 20, right - 20), y: rng.between(600, 630) }
  Layout { outline, tee, cup: Point { x: -100, y: -100 } }
}

// Fills some empty green with obstacles, well away from the replays. The first is tried on the
// straight line to the cup, so that the miss is the best way there.
fn decorate(edit layout: Layout, replays: [Roll], edit rng: Rng) {
  direct = layout.straight_line()
  pieces_before = layout.pieces.size
  wanted = rng.between(2, 4)
  for attempt in 0..30 {
    added = layout.pieces.size - pieces_before
    if added == wanted { break }

    center = if added == 0 and attempt < 8 {
      direct.at(0.3 + 0.5 * rng.float()).point()
    } else {
      Point { x: rng.between(60, 420), y: rng.between(110, 520) }
    }

    piece = obstacle(center, edit rng)
    is_clear = layout.is_open(center.vector(), F64(piece.radius) + 30.0)
      and piece.gap_to(layout.cup.vector()) > 45.0
      and replays.all(rolled => rolled.path.all(place => piece.gap_to(place) > 20.0))
    if is_clear { layout.pieces.push(piece) }
  }
}

fn obstacle(center: Point, edit rng: Rng) -> Piece {
  if rng.chance(0.65) { return Piece.round(:bumper, center, rng.between(14, 20)) }

  to = Point { x: center.x + rng.between(-16, 16), y: center.y + rng.between(-16, 16) }
  Piece { kind: :sand, from: center, to, radius: rng.between(22, 28) }
}

// A good hole forgives a shot that's nearly the miss, but not just any shot, and not the obvious
// one. Its route is one that the eye can follow. Belts make any miss easy to rescue, so without a
// cost nearly every hole would have one.
fn appeal(layout: Layout, miss: Shot) -> Int {
  near = aces(layout, miss, [(-1, 0), (1, 0), (0, -4), (0, 4)])
  sloppy = aces(layout, miss, [(-7, 0), (7, 0), (0, -25), (0, 25)])
  knocks = roll(layout, layout.tee, miss).knocks.size
  belts = layout.pieces.count(piece => piece.kind == :belt)
  2 * near
    - sloppy
    - 4 * belts
    + (if 1 <= knocks <= 3 { 3 } else { 0 })
    - (if has_straight_ace(layout) { 5 } else { 0 })
}

pub fn has_straight_ace(layout: Layout) -> Bool {
  roll(layout, layout.tee, shot_at_flag(layout)).ending == :holed
}

// How many of these changes to a shot's aim and power still drop from the tee.
fn aces(layout: Layout, shot: Shot, changes: [(Int, Int)]) -> Int {
  changes.count(((turn, push)) => {
    (aim, power) = ((shot.aim + turn).clamp(-180, 180), (shot.power + push).clamp(1, 100))
    roll(layout, layout.tee, Shot { aim, power }).ending == :holed
  })
}
