// What it means for a shape not to overlap a road, and the proof that a fence between them is
// enough. None of this runs.
import ./asphalt { Direction, Patch, separates }
import ./distances { Share, square }
import ./mat { Point }

// No place in the shape, or on its edge, is nearer than `distance` to any place on the segment.
pub spec fn keeps_away(corners: [Point], from: Point, to: Point, distance: Int) -> Bool {
  every spot: Spot {
    every at: Share {
      if spot.is_among(corners) and at.is_proper() { are_apart(spot, from, to, at, distance) }
    }
  }
}

// A weighted average of three points, which can be any place in their triangle or on its sides.
spec data Spot { a: Point, b: Point, c: Point, of_a: Int, of_b: Int, of_c: Int }

spec fn Spot.is_among(self, corners: [Point]) -> Bool {
  corners.has(@a)
    and corners.has(@b)
    and corners.has(@c)
    and @of_a >= 0
    and @of_b >= 0
    and @of_c >= 0
    and @weight() > 0
}

spec fn Spot.weight(self) -> Int { @of_a + @of_b + @of_c }

// This is Pythagoras, with every length multiplied by both totals.
spec fn are_apart(spot: Spot, from: Point, to: Point, at: Share, distance: Int) -> Bool {
  x = offset(spot, from, to, at, Direction { x: 1, y: 0 })
  y = offset(spot, from, to, at, Direction { x: 0, y: 1 })
  square(x) + square(y) >= square(distance * at.whole * spot.weight())
}

// How far the spot is past the place on the segment, in the direction `way`.
spec fn offset(spot: Spot, from: Point, to: Point, at: Share, way: Direction) -> Int {
  spot_height(spot, way) * at.whole - share_height(from, to, at, way) * spot.weight()
}

spec fn spot_height(spot: Spot, way: Direction) -> Int {
  height(spot.a, way) * spot.of_a
    + height(spot.b, way) * spot.of_b
    + height(spot.c, way) * spot.of_c
}

spec fn share_height(from: Point, to: Point, at: Share, way: Direction) -> Int {
  height(from, way) * (at.whole - at.part) + height(to, way) * at.part
}

spec fn height(point: Point, way: Direction) -> Int { point.x * way.x + point.y * way.y }

pub proof fn fence_keeps_off(corners: [Point], patch: Patch) {
  require asphalt.is_off(corners, patch)

  claim keeps_away(corners, patch.from, patch.to, patch.radius)

  prove every way: Direction {
    every spot: Spot {
      every at: Share {
        if separates(way, corners, patch) and spot.is_among(corners) and at.is_proper() {
          are_apart(spot, patch.from, patch.to, at, patch.radius)
        }
      }
    }
  } by {
    spot_is_apart(corners, patch, way, spot, at)
  }
}

// The spot is no lower than its lowest corner, and the segment no higher than its higher end.
proof fn spot_is_apart(corners: [Point], patch: Patch, way: Direction, spot: Spot, at: Share) {
  require separates(way, corners, patch), spot.is_among(corners), at.is_proper()

  claim are_apart(spot, patch.from, patch.to, at, patch.radius)

  (from, to) = (patch.from, patch.to)
  corner = lower(spot.a, lower(spot.b, spot.c, way), way)
  end = if height(from, way) >= height(to, way) { from } else { to }
  (near, far) = (height(corner, way), height(end, way))
  corner_is_past(corners, patch, way, corner, end)
  averages_stay_apart(spot, from, to, at, way, near, far)

  x = offset(spot, from, to, at, Direction { x: 1, y: 0 })
  y = offset(spot, from, to, at, Direction { x: 0, y: 1 })
  prove x * way.x + y * way.y == offset(spot, from, to, at, way)
  shadow_is_shorter(x, y, way, near - far, at.whole * spot.weight(), patch.radius)
}

spec fn lower(a: Point, b: Point, way: Direction) -> Point {
  if height(a, way) <= height(b, way) { a } else { b }
}

proof fn corner_is_past(corners: [Point], patch: Patch, way: Direction, corner: Point, end: Point) {
  require separates(way, corners, patch), corners.has(corner), end == patch.from or end == patch.to

  spec gap = height(corner, way) - height(end, way)
  claim gap > 0 and square(gap) >= square(patch.radius) * (square(way.x) + square(way.y))
}

proof fn averages_stay_apart(
  spot: Spot,
  from: Point,
  to: Point,
  at: Share,
  way: Direction,
  near: Int,
  far: Int,
) {
  require spot.of_a >= 0, spot.of_b >= 0, spot.of_c >= 0, at.is_proper()
  require height(spot.a, way) >= near, height(spot.b, way) >= near, height(spot.c, way) >= near
  require height(from, way) <= far, height(to, way) <= far

  claim offset(spot, from, to, at, way) >= (near - far) * (at.whole * spot.weight())

  // Each bound holds of an average, since no weight is negative.
  mul_monotonic(near, height(spot.a, way), spot.of_a)
  mul_monotonic(near, height(spot.b, way), spot.of_b)
  mul_monotonic(near, height(spot.c, way), spot.of_c)
  mul_monotonic(height(from, way), far, at.whole - at.part)
  mul_monotonic(height(to, way), far, at.part)
  mul_monotonic(near * spot.weight(), spot_height(spot, way), at.whole)
  mul_monotonic(share_height(from, to, at, way), far * at.whole, spot.weight())
}

// An offset is at least as long as its shadow on any direction.
proof fn shadow_is_shorter(x: Int, y: Int, way: Direction, gap: Int, scale: Int, distance: Int) {
  spec (shadow, way_squared) = (x * way.x + y * way.y, square(way.x) + square(way.y))

  require gap > 0, scale > 0, shadow >= gap * scale, square(gap) >= square(distance) * way_squared

  claim square(x) + square(y) >= square(distance * scale)

  product_grows(gap * scale, gap * scale, shadow, shadow)
  mul_monotonic(square(distance) * way_squared, square(gap), square(scale))
  prove (square(x) + square(y)) * way_squared == square(shadow) + square(x * way.y - y * way.x)
  prove way_squared > 0
  scaling_keeps_order(square(x) + square(y), square(distance * scale), way_squared)
}
