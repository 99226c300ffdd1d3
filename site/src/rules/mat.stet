// The mat and the points on it. Roads and lots have whole coordinates, so that the rules about them
// are decided exactly, with no rounding.
import json { Json }
import ./shapes
import ./vector { Vector }

pub const width = 14_400
pub const height = 9600

pub type Across = Int where 0 <= it <= width
pub type Down = Int where 0 <= it <= height

pub data Point { x: Across, y: Down }
pub Point is Json

// The nearest point that's on the mat.
pub fn Point.near(place: Vector) -> Point {
  Point {
    x: place.x.round().to_int_clamped(0, width),
    y: place.y.round().to_int_clamped(0, height),
  }
}

pub fn Point.vector(self) -> Vector { Vector(F64(@x), F64(@y)) }

pub data Bounds { left: Across, top: Down, right: Across, bottom: Down }

pub const whole = Bounds { left: 0, top: 0, right: width, bottom: height }

// The part of a convex polygon that's on the mat.
pub fn cut_to_fit(shape: [Vector]) -> List<Vector> {
  edges = whole.corners().map(corner => corner.vector())
  var kept: List<Vector> = shape
  for i, corner in edges {
    kept = shapes.clipped(kept, corner, (edges[(i + 1) % 4] - corner).turned_right())
  }

  kept
}

pub fn Bounds.around(points: [Point]) -> Bounds {
  claim every point in points { result.has(point) }

  var bounds = Bounds { left: width, top: height, right: 0, bottom: 0 }
  for point in points {
    bounds.left = min(bounds.left, point.x)
    bounds.top = min(bounds.top, point.y)
    bounds.right = max(bounds.right, point.x)
    bounds.bottom = max(bounds.bottom, point.y)
  }

  bounds
}

pub fn Bounds.width(self) -> Int { @right - @left }
pub fn Bounds.height(self) -> Int { @bottom - @top }

pub fn Bounds.corners(self) -> List<Point> {
  [
    Point { x: @left, y: @top },
    Point { x: @right, y: @top },
    Point { x: @right, y: @bottom },
    Point { x: @left, y: @bottom },
  ]
}

pub fn Bounds.has(self, point: Point) -> Bool {
  @left <= point.x <= @right and @top <= point.y <= @bottom
}

// Whether more than `gap` lies between the two, either across or down.
pub fn Bounds.is_apart_from(self, other: Bounds, gap: Int) -> Bool {
  @left - other.right > gap
    or other.left - @right > gap
    or @top - other.bottom > gap
    or other.top - @bottom > gap
}

expect Point.near(Vector(-5.0, 1e9)) == Point { x: 0, y: height }
expect Point.near(Vector(1.4, 1.6)) == Point { x: 1, y: 2 }
