// Points and directions on a hole, with x to the right and y down the page.
import json { Json }

// A place in whole units, which is how everything that's saved is measured.
pub data Point is Json { x: Int, y: Int }

// A place or a velocity while the ball is moving.
pub data Vector { x: F64 = 0.0, y: F64 = 0.0 }
pub Vector is vector

pub fn Point.vector(self) -> Vector { Vector { x: F64(@x), y: F64(@y) } }

pub fn Vector.point(self) -> Point { Point { x: whole(@x), y: whole(@y) } }

pub fn whole(number: F64) -> Int { number.round().to_int_clamped(-1_000_000, 1_000_000) }

pub fn Vector.dot(self, other: Vector) -> F64 { @x * other.x + @y * other.y }

pub fn Vector.length(self) -> F64 { @dot(self).sqrt() }

pub fn Vector.distance_to(self, other: Vector) -> F64 { (other - self).length() }

// A vector of zero has no direction, and stays zero.
pub fn Vector.with_length(self, length: F64) -> Vector {
  current = @length()
  if current == 0.0 { self } else { self * (length / current) }
}

pub fn Vector.turned_right(self) -> Vector { Vector { x: -@y, y: @x } }

// A bearing is in degrees from straight up the page, and is negative to the left.
pub fn Vector.bearing(self) -> F64 { @x.atan2(-@y).to_degrees() }

pub fn heading(bearing: F64) -> Vector {
  Vector { x: bearing.to_radians().sin(), y: -bearing.to_radians().cos() }
}

pub data Segment { from: Vector, to: Vector }

pub fn Segment.direction(self) -> Vector { (@to - @from).with_length(1.0) }

pub fn Segment.at(self, share: F64) -> Vector { @from + (@to - @from) * share }

pub fn Segment.nearest(self, place: Vector) -> Vector {
  along = @to - @from
  length_squared = along.dot(along)
  if length_squared == 0.0 { return @from }
  @at(((place - @from).dot(along) / length_squared).clamp(0.0, 1.0))
}

pub fn Segment.distance_to(self, place: Vector) -> F64 { @nearest(place).distance_to(place) }
