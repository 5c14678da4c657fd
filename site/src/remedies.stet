// Whether a hole has what its sign says was built against a habit. hazards.stet does the building.
import ./habits { Habit }
import ./layout { Layout, Piece, Side }
import ./physics { cup_radius }

// No ball is fast enough to cross a hazard with this radius between two steps of its roll.
const least_radius = 14

// Water runs the whole length of every rail on that side.
pub spec fn has_flooded_rail(layout: Layout, side: Side) -> Bool {
  (any rail in layout.rails() { rail.side == side }) and every rail in layout.rails() {
    rail.side != side or any piece in layout.pieces {
      piece.kind == :water and piece.radius >= 14 and piece.spine() == rail.line
    }
  }
}

// Water runs right across the green beyond the cup, covers its far end, and leaves the cup dry.
pub spec fn has_lake_behind_cup(layout: Layout) -> Bool {
  any piece in layout.pieces {
    piece.kind == :water
      and runs_across(piece, layout)
      and max(piece.from.y, piece.to.y) < layout.cup.y < layout.tee.y
      and piece.gap_to(layout.cup.vector()) > cup_radius
      and every corner in layout.outline {
        piece.gap_to(corner.vector()) < 0.0 or any other in layout.outline { other.y < corner.y }
      }
  }
}

// Sand runs right across the green, and all of it is between the tee and the cup.
pub spec fn has_sand_across(layout: Layout) -> Bool {
  any piece in layout.pieces {
    piece.kind == :sand
      and runs_across(piece, layout)
      and layout.cup.y + piece.radius < min(piece.from.y, piece.to.y)
      and max(piece.from.y, piece.to.y) + piece.radius < layout.tee.y
  }
}

// The straight line from the tee to the cup goes through a windmill.
pub spec fn has_windmill_in_the_way(layout: Layout) -> Bool {
  any piece in layout.pieces {
    piece.kind == :windmill
      and piece.radius >= 14
      and layout.straight_line().distance_to(piece.from.vector()) < F64(piece.radius)
  }
}

spec fn runs_across(piece: Piece, layout: Layout) -> Bool {
  piece.radius >= 14
    and layout.outline.size > 0
    and every corner in layout.outline { piece.from.x <= corner.x <= piece.to.x }
}

pub spec fn has_remedy(layout: Layout, habit: Habit) -> Bool {
  match habit {
    :banks_left => has_flooded_rail(layout, :left)
    :banks_right => has_flooded_rail(layout, :right)
    :hits_hard => has_lake_behind_cup(layout)
    :falls_short => has_sand_across(layout)
    :goes_straight => has_windmill_in_the_way(layout)
  }
}

pub fn is_remedied(layout: Layout, habit: Habit) -> Bool {
  claim result == has_remedy(layout, habit)

  pieces = layout.pieces.filter(it => it.radius >= least_radius)
  match habit {
    :banks_left => is_flooded(layout, :left, pieces)
    :banks_right => is_flooded(layout, :right, pieces)
    :hits_hard => pieces.any(it => is_lake(it, layout))
    :falls_short => pieces.any(it => is_sand_bar(it, layout))
    :goes_straight => pieces.any(it => is_blocking_windmill(it, layout))
  }
}

fn is_flooded(layout: Layout, side: Side, pieces: [Piece]) -> Bool {
  rails = layout.rails().filter(rail => rail.side == side)
  not rails.is_empty()
    and rails.all(rail => pieces.any(it => it.kind == :water and it.spine() == rail.line))
}

fn is_lake(piece: Piece, layout: Layout) -> Bool {
  if piece.kind != :water or not spans(piece, layout) { return false }

  far_end = layout.outline.map(corner => corner.y).min() else return false
  [piece.from, piece.to].all(end => end.y < layout.cup.y < layout.tee.y)
    and piece.gap_to(layout.cup.vector()) > cup_radius
    and layout.outline.all(corner => corner.y != far_end or piece.gap_to(corner.vector()) < 0.0)
}

fn is_sand_bar(piece: Piece, layout: Layout) -> Bool {
  (top, bottom) = (i128(layout.cup.y) + piece.radius, i128(layout.tee.y) - piece.radius)
  piece.kind == :sand
    and spans(piece, layout)
    and [piece.from, piece.to].all(end => top < end.y < bottom)
}

fn is_blocking_windmill(piece: Piece, layout: Layout) -> Bool {
  piece.kind == :windmill
    and layout.straight_line().distance_to(piece.from.vector()) < F64(piece.radius)
}

fn spans(piece: Piece, layout: Layout) -> Bool {
  not layout.outline.is_empty() and layout.outline.all(it => piece.from.x <= it.x <= piece.to.x)
}
