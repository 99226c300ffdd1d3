// Polygons, each given by its corners in order.
import ./vector { Vector }

// This is positive if the corners go clockwise on the screen.
pub fn signed_area(corners: [Vector]) -> F64 {
  var twice = 0.0
  for i, corner in corners { twice += corner.cross(corners[(i + 1) % corners.size]) }
  twice / 2.0
}

pub fn contains(corners: [Vector], place: Vector) -> Bool {
  var is_inside = false
  for i, a in corners {
    b = corners[(i + 1) % corners.size]
    if (a.y > place.y) == (b.y > place.y) { continue }
    if place.x < a.x + (b.x - a.x) * (place.y - a.y) / (b.y - a.y) { is_inside = not is_inside }
  }

  is_inside
}

// The part of a convex polygon that lies past `edge`, in the direction `inward`.
pub fn clipped(corners: [Vector], edge: Vector, inward: Vector) -> List<Vector> {
  var kept = List<Vector>()
  for i, a in corners {
    b = corners[(i + 1) % corners.size]
    (from, to) = ((a - edge).dot(inward), (b - edge).dot(inward))
    if from >= 0.0 { kept.push(a) }
    if (from >= 0.0) != (to >= 0.0) { kept.push(a.toward(b, from / (from - to))) }
  }

  kept
}

test "a square has an area and an inside, and can be cut" {
  square = [Vector(0.0, 0.0), Vector(4.0, 0.0), Vector(4.0, 4.0), Vector(0.0, 4.0)]
  expect signed_area(square) == 16.0 and signed_area(square.reversed()) == -16.0
  expect contains(square, Vector(1.0, 3.0)) and not contains(square, Vector(-1.0, 3.0))
  expect signed_area(clipped(square, Vector(1.0, 0.0), Vector(1.0, 0.0))) == 12.0
}
