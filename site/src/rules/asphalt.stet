// The ground that roads cover, and exact tests of how a shape lies against it.
import ./distances
import ./mat { Bounds, Point }
import ./network { Junction, Network, Radius }
import ./roads { Road }
import ./vector { Vector }

// All the ground within `radius` of a segment. A junction's patch is a disc, whose ends are equal.
pub data Patch { from: Point, to: Point, radius: Radius }

pub fn patch_of(road: Road, end: Size) -> Patch {
  require 1 <= end < road.points.size

  Patch { from: road.points[end - 1], to: road.points[end], radius: road.kind.half_width }
}

pub fn disc_of(junction: Junction) -> Patch {
  Patch { from: junction.point, to: junction.point, radius: junction.radius }
}

pub fn patches(network: Network) -> List<Patch> {
  var all = network.junctions.map(disc_of)
  for road in network.roads {
    for end in 1..road.points.size { all.push(patch_of(road, end)) }
  }

  all
}

// How far a place is from the patch's edge.
pub fn Patch.gap_to(self, place: Vector) -> F64 {
  place.distance_to(place.nearest_on_segment(@from.vector(), @to.vector())) - F64(@radius)
}

type Step = Int where -mat.width <= it <= mat.width
pub data Direction { x: Step, y: Step }

fn direction(from: Point, to: Point) -> Direction {
  Direction { x: to.x - from.x, y: to.y - from.y }
}

fn across(from: Point, to: Point) -> Direction { Direction { x: from.y - to.y, y: to.x - from.x } }

// Whether `point` is at least `distance` past `origin`, measured in the direction `way`. Both sides
// are squared, so that no root has to be rounded.
fn is_past(point: Point, origin: Point, way: Direction, distance: Radius) -> Bool {
  reach = (point.x - origin.x) * way.x + (point.y - origin.y) * way.y
  reach > 0 and reach * reach >= distance * distance * (way.x * way.x + way.y * way.y)
}

pub fn separates(way: Direction, corners: [Point], patch: Patch) -> Bool {
  corners.all(
    corner => is_past(corner, patch.from, way, patch.radius)
      and is_past(corner, patch.to, way, patch.radius)
  )
}

// A straight fence could be put up with the whole patch on one side, and the shape on the other.
pub spec fn is_off(corners: [Point], patch: Patch) -> Bool {
  any way: Direction { separates(way, corners, patch) }
}

pub spec fn is_off_road(corners: [Point], road: Road) -> Bool {
  every end in 1..road.points.size { is_off(corners, patch_of(road, end)) }
}

// Looks for that fence along the patch, along each side of the shape, and past each corner.
pub fn clears(corners: [Point], patch: Patch) -> Bool {
  claim if result { is_off(corners, patch) }

  if separates(across(patch.from, patch.to), corners, patch) { return true }
  if separates(across(patch.to, patch.from), corners, patch) { return true }
  for i, corner in corners {
    next = corners[(i + 1) % corners.size]
    if separates(across(corner, next), corners, patch) { return true }
    if separates(direction(patch.from, corner), corners, patch) { return true }
    if separates(direction(patch.to, corner), corners, patch) { return true }
  }

  false
}

// The same for a whole road, which is quick where the road is far away.
pub fn clears_road(corners: [Point], road: Road, road_bounds: Bounds) -> Bool {
  proved require every point in road.points { road_bounds.has(point) }
  claim if result { is_off_road(corners, road) }

  bounds = Bounds.around(corners)
  if bounds.is_apart_from(road_bounds, road.kind.half_width) {
    prove every end in 1..road.points.size { is_off(corners, patch_of(road, end)) } by {
      apart_is_off(corners, bounds, patch_of(road, end), road_bounds)
    }

    return true
  }

  for end in 1..road.points.size {
    patch = patch_of(road, end)
    patch_bounds = Bounds.around([patch.from, patch.to])
    if bounds.is_apart_from(patch_bounds, patch.radius) {
      proof apart_is_off(corners, bounds, patch, patch_bounds)
    } else if not clears(corners, patch) {
      return false
    }
  }

  true
}

// The same for a rectangle and many patches, which is quick where they're far away.
pub fn clears_all(area: Bounds, all: [Patch]) -> Bool {
  claim if result {
    every patch in all { is_off(area.corners(), patch) }
  }

  corners = area.corners()
  bounds = Bounds.around(corners)
  for patch in all {
    patch_bounds = Bounds.around([patch.from, patch.to])
    if bounds.is_apart_from(patch_bounds, patch.radius) {
      proof apart_is_off(corners, bounds, patch, patch_bounds)
    } else if not clears(corners, patch) {
      return false
    }
  }

  true
}

proof fn apart_is_off(corners: [Point], bounds: Bounds, patch: Patch, patch_bounds: Bounds) {
  require every corner in corners { bounds.has(corner) }
  require patch_bounds.has(patch.from), patch_bounds.has(patch.to)
  require bounds.is_apart_from(patch_bounds, patch.radius)

  claim is_off(corners, patch)

  if bounds.left - patch_bounds.right > patch.radius {
    prove separates(Direction { x: 1, y: 0 }, corners, patch)
  } else if patch_bounds.left - bounds.right > patch.radius {
    prove separates(Direction { x: -1, y: 0 }, corners, patch)
  } else if bounds.top - patch_bounds.bottom > patch.radius {
    prove separates(Direction { x: 0, y: 1 }, corners, patch)
  } else {
    prove separates(Direction { x: 0, y: -1 }, corners, patch)
  }
}

// One of the corners is no further from the road's center line than the sidewalk's outer edge is.
pub spec fn reaches_sidewalk(corners: [Point], road: Road) -> Bool {
  reach = road.kind.half_width + roads.sidewalk
  any end in 1..road.points.size {
    any corner in corners {
      distances.is_near(corner, road.points[end - 1], road.points[end], reach)
    }
  }
}

pub fn touches(corners: [Point], road: Road) -> Bool {
  claim result == reaches_sidewalk(corners, road)

  reach = u16(road.kind.half_width + roads.sidewalk)
  for end in 1..road.points.size {
    (from, to) = (road.points[end - 1], road.points[end])
    if corners.any(corner => distances.comes_within(corner, from, to, reach)) { return true }
  }

  false
}
