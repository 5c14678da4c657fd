// What a hole is made of: rails round a green, a tee, a cup and some pieces.
import json { Json }
import ./geometry { Point, Segment, Vector }

// Every hole fits in a plot of this size, and is played up the page.
pub const plot_width = 480
pub const plot_height = 760

pub table Kind | is_solid: Bool {
  sand         | false
  water        | false
  belt         | false
  plank        | true
  bumper       | true
  windmill     | true
}

pub Kind is Json

// A piece covers everything within `radius` of a line, so it's a circle if the two ends are the
// same. A belt runs toward `to`.
pub data Piece is Json { kind: Kind, from: Point, to: Point, radius: Int }

pub fn Piece.round(kind: Kind, center: Point, radius: Int) -> Piece {
  Piece { kind, from: center, to: center, radius }
}

pub fn Piece.spine(self) -> Segment { Segment { from: @from.vector(), to: @to.vector() } }

// This is negative for a place that the piece covers.
pub fn Piece.gap_to(self, place: Vector) -> F64 { @spine().distance_to(place) - F64(@radius) }

// The outline's corners go clockwise.
pub data Layout is Json { outline: List<Point>, tee: Point, cup: Point, pieces: List<Piece> = [] }

pub fn Layout.straight_line(self) -> Segment { Segment { from: @tee.vector(), to: @cup.vector() } }

// Which side of the green a rail is on, as seen from the tee.
pub type Side = left | right | far | near
pub Side is Json

pub data Rail { line: Segment, side: Side }

pub fn Layout.rails(self) -> List<Rail> {
  List.filled_by(@outline.size, i => {
    line = Segment { from: @outline[i].vector(), to: @outline[(i + 1) % @outline.size].vector() }
    Rail { line, side: side_facing(line.direction().turned_right()) }
  })
}

fn side_facing(inward: Vector) -> Side {
  if inward.x > 0.5 { return :left }
  if inward.x < -0.5 { return :right }
  if inward.y > 0.0 { :far } else { :near }
}

// A place is inside the rails if a line from it to the right crosses an odd number of them.
pub fn Layout.encloses(self, place: Vector) -> Bool {
  crossings = @rails().count(rail => {
    (from, to) = (rail.line.from, rail.line.to)
    (from.y > place.y) != (to.y > place.y)
      and rail.line.at((place.y - from.y) / (to.y - from.y)).x > place.x
  })

  crossings % 2 == 1
}

// Whether there's nothing but open green within `room` of a place.
pub fn Layout.is_open(self, place: Vector, room: F64) -> Bool {
  @pieces.all(piece => piece.gap_to(place) >= room)
    and @rails().all(rail => rail.line.distance_to(place) >= room)
    and @encloses(place)
}
