// What it means for a point to be near a segment, and an exact test that's proved to say just that.
import ./mat { Point }

// The place that's `part / whole` of the way along a segment.
pub spec data Share { part: Int, whole: Int }

pub spec fn Share.is_proper(self) -> Bool { 0 <= @part <= @whole and @whole > 0 }

// Some place on the segment is at most `distance` from the point.
pub spec fn is_near(point: Point, from: Point, to: Point, distance: Int) -> Bool {
  any at: Share {
    is_within(point.x - from.x, point.y - from.y, to.x - from.x, to.y - from.y, at, distance)
  }
}

// This is Pythagoras, for the point (x, y) and a place on the segment from (0, 0) to (run, rise).
// Every length is multiplied by `whole`, so that nothing has to be divided.
spec fn is_within(x: Int, y: Int, run: Int, rise: Int, at: Share, distance: Int) -> Bool {
  at.is_proper()
    and square(x * at.whole - run * at.part) + square(y * at.whole - rise * at.part)
      <= square(distance * at.whole)
}

pub spec fn square(n: Int) -> Int { n * n }

// The nearest place is one of the ends, or else straight across from the point.
pub fn comes_within(point: Point, from: Point, to: Point, distance: u16) -> Bool {
  claim result == is_near(point, from, to, distance)

  (x, y, run, rise) = (point.x - from.x, point.y - from.y, to.x - from.x, to.y - from.y)
  (ahead, aside) = (run * x + rise * y, run * y - rise * x)
  (length_squared, limit) = (run * run + rise * rise, Int(distance) * distance)
  if ahead <= 0 {
    proof start_is_nearest(x, y, run, rise, distance)
    x * x + y * y <= limit
  } else if ahead >= length_squared {
    proof end_is_nearest(x, y, run, rise, distance)
    (x - run) * (x - run) + (y - rise) * (y - rise) <= limit
  } else {
    proof side_is_nearest(x, y, run, rise, distance)
    aside * aside <= limit * length_squared
  }
}

proof fn start_is_nearest(x: Int, y: Int, run: Int, rise: Int, distance: Int) {
  require run * x + rise * y <= 0
  claim (any at: Share { is_within(x, y, run, rise, at, distance) })
    == (square(x) + square(y) <= square(distance))

  prove is_within(x, y, run, rise, Share { part: 0, whole: 1 }, distance)
    == (square(x) + square(y) <= square(distance))
}

// This is the start of the same segment, turned round.
proof fn end_is_nearest(x: Int, y: Int, run: Int, rise: Int, distance: Int) {
  require run * x + rise * y >= square(run) + square(rise)
  claim (any at: Share { is_within(x, y, run, rise, at, distance) })
    == (square(x - run) + square(y - rise) <= square(distance))

  start_is_nearest(x - run, y - rise, -run, -rise, distance)
  prove is_within(x, y, run, rise, Share { part: 1, whole: 1 }, distance)
    == (square(x - run) + square(y - rise) <= square(distance))
  prove every at: Share {
    if is_within(x, y, run, rise, at, distance) {
      square(x - run) + square(y - rise) <= square(distance)
    }
  } by {
    prove is_within(
      x - run,
      y - rise,
      -run,
      -rise,
      Share { part: at.whole - at.part, whole: at.whole },
      distance,
    )
  }
}

proof fn side_is_nearest(x: Int, y: Int, run: Int, rise: Int, distance: Int) {
  spec (ahead, aside, length_squared) =
    (run * x + rise * y, run * y - rise * x, square(run) + square(rise))

  require 0 < ahead < length_squared

  claim (any at: Share { is_within(x, y, run, rise, at, distance) })
    == (square(aside) <= square(distance) * length_squared)

  prove every at: Share {
    if is_within(x, y, run, rise, at, distance) {
      square(aside) <= square(distance) * length_squared
    }
  } by {
    split_gap(x, y, run, rise, at, distance, ahead, aside, length_squared)
  }

  split_gap(
    x,
    y,
    run,
    rise,
    Share { part: ahead, whole: length_squared },
    distance,
    ahead,
    aside,
    length_squared,
  )
}

// The gap to a place has a part along the segment and a part across it, and only the first varies.
proof fn split_gap(
  x: Int,
  y: Int,
  run: Int,
  rise: Int,
  at: Share,
  distance: Int,
  ahead: Int,
  aside: Int,
  length_squared: Int,
) {
  require ahead == run * x + rise * y,
    aside == run * y - rise * x,
    length_squared == square(run) + square(rise)
  require length_squared > 0, at.is_proper()
  claim if is_within(x, y, run, rise, at, distance) {
    square(aside) <= square(distance) * length_squared
  }

  claim if ahead * at.whole == length_squared * at.part
      and square(aside) <= square(distance) * length_squared {
    is_within(x, y, run, rise, at, distance)
  }

  gap = square(x * at.whole - run * at.part) + square(y * at.whole - rise * at.part)
  along = ahead * at.whole - length_squared * at.part
  prove gap * length_squared == square(aside) * square(at.whole) + square(along)
  scaling_keeps_order(gap, square(distance * at.whole), length_squared)
  scaling_keeps_order(square(aside), square(distance) * length_squared, square(at.whole))
}
