import json { Json }

// A position or a direction on the mat, with y pointing down.
pub data Vector { x: F64 = 0.0, y: F64 = 0.0 }
pub Vector is vector
pub Vector is Json

pub fn Vector.new(x: F64, y: F64) -> Vector { Vector { x, y } }
pub fn Vector.at_angle(radians: F64) -> Vector { Vector(radians.cos(), radians.sin()) }

pub fn Vector.dot(self, other: Vector) -> F64 { @x * other.x + @y * other.y }
pub fn Vector.cross(self, other: Vector) -> F64 { @x * other.y - @y * other.x }
pub fn Vector.length(self) -> F64 { @dot(self).sqrt() }
pub fn Vector.distance_to(self, other: Vector) -> F64 { (other - self).length() }
pub fn Vector.angle(self) -> F64 { @y.atan2(@x) }
pub fn Vector.turned_right(self) -> Vector { Vector(-@y, @x) }
pub fn Vector.toward(self, other: Vector, share: F64) -> Vector { self + (other - self) * share }

// A vector of zero has no direction, and stays zero.
pub fn Vector.unit(self) -> Vector {
  length = @length()
  if length == 0.0 { self } else { self / length }
}

pub fn Vector.nearest_on_segment(self, from: Vector, to: Vector) -> Vector {
  span = to - from
  if span.dot(span) == 0.0 { return from }
  from.toward(to, ((self - from).dot(span) / span.dot(span)).clamp(0.0, 1.0))
}

expect Vector(1.0, 0.0).turned_right() == Vector(0.0, 1.0)
expect Vector(3.0, 5.0).nearest_on_segment(Vector {}, Vector(6.0, 0.0)) == Vector(3.0, 0.0)
expect Vector(9.0, 5.0).nearest_on_segment(Vector {}, Vector(6.0, 0.0)) == Vector(6.0, 0.0)
