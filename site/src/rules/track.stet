// A line that's been measured, so that a place on it can be found by its distance from the start.
import json { Json }
import ./vector { Vector }

pub type Track { pub readonly points: List<Vector>, pub readonly distances: List<F64> }

// A place, and the direction that something there faces.
pub data Pose { place: Vector, heading: Vector }
pub Pose is Json

pub fn Pose.beside(self, rightward: F64) -> Vector { @place + @heading.turned_right() * rightward }

pub fn Track.new(take points: List<Vector>) -> Track {
  require points.size >= 2

  var distances: List<F64> = [0.0]
  for i in 1..points.size {
    distances.push(distances[i - 1] + points[i - 1].distance_to(points[i]))
  }

  Track { points, distances }
}

pub fn Track.length(self) -> F64 { @distances[@distances.size - 1] }
pub fn Track.start(self) -> Pose { @pose_at(0.0) }
pub fn Track.end(self) -> Pose { @pose_at(@length()) }

// The number of the point that ends the segment at this distance.
pub fn Track.point_after(self, distance: F64) -> Int {
  @distances.partition_point(it => it <= distance).clamp(1, @points.size - 1)
}

// A distance that's beyond an end gives that end.
pub fn Track.place_at(self, distance: F64) -> Vector {
  next = @point_after(distance)
  span = @distances[next] - @distances[next - 1]
  share = if span == 0.0 { 0.0 } else { (distance - @distances[next - 1]) / span }
  @points[next - 1].toward(@points[next], share.clamp(0.0, 1.0))
}

// The heading is taken over a short stretch, so that it turns smoothly at the line's corners.
pub fn Track.pose_at(self, distance: F64) -> Pose {
  heading = @place_at(distance + 30.0) - @place_at(distance - 30.0)
  Pose { place: @place_at(distance), heading: heading.unit() }
}

// The place to the right of the track. Where the track folds back on itself, this draws in and
// comes out on the other side, instead of hopping across.
pub fn Track.place_beside(self, distance: F64, rightward: F64) -> Vector {
  (from, to) = (max(distance - 30.0, 0.0), min(distance + 30.0, @length()))
  if to <= from { return @place_at(distance) }
  @place_at(distance) + (@place_at(to) - @place_at(from)).turned_right() * (rightward / (to - from))
}

pub fn Track.between(self, from: F64, to: F64) -> Track {
  var points: List<Vector> = [@place_at(from)]
  for i, point in @points {
    if from < @distances[i] < to { points.push(point) }
  }

  points.push(@place_at(to))
  Track(points)
}

pub fn Track.poses(self) -> List<Pose> { @distances.map(distance => @pose_at(distance)) }

pub fn Track.shifted(self, rightward: F64) -> Track {
  Track(@poses().map(pose => pose.beside(rightward)))
}

// Places at equal distances, about `spacing` apart, including both ends.
pub fn Track.spaced(self, spacing: F64) -> List<Vector> {
  steps = (@length() / spacing).round().to_int_clamped(1, 100_000)
  List.filled_by(steps + 1, i => @place_at(@length() * F64(i) / F64(steps)))
}

// Whether two tracks have the same points, but for rounding.
pub fn Track.lies_on(self, other: Track) -> Bool {
  @points.size == other.points.size
    and every i, point in @points { point.distance_to(other.points[i]) < 1.0 }
}

// Where a track comes closest to a place: how far along it that is, and how far off the place is.
pub data Approach { along: F64, gap: F64 }

pub fn Track.approach(self, place: Vector) -> Approach {
  var best = Approach { along: 0.0, gap: F64.infinity() }
  for i in 1..@points.size {
    nearest = place.nearest_on_segment(@points[i - 1], @points[i])
    gap = nearest.distance_to(place)
    if gap < best.gap {
      best = Approach { along: @distances[i - 1] + @points[i - 1].distance_to(nearest), gap }
    }
  }

  best
}

// A curve that sets off toward `corner`, and arrives as if it came from there.
pub fn curve(from: Vector, corner: Vector, to: Vector) -> List<Vector> {
  List.filled_by(9, i => {
    share = F64(i) / 8.0
    from.toward(corner, share).toward(corner.toward(to, share), share)
  })
}

test "places are found by their distance along a track" {
  track = Track([Vector(0.0, 0.0), Vector(300.0, 0.0), Vector(300.0, 400.0)])
  expect track.length() == 700.0
  expect track.pose_at(500.0) == Pose { place: Vector(300.0, 200.0), heading: Vector(0.0, 1.0) }
  expect track.place_at(9999.0) == Vector(300.0, 400.0)
  expect track.between(150.0, 400.0).length() == 250.0
  expect track.shifted(10.0).points[0] == Vector(0.0, 10.0)
  expect track.spaced(100.0).size == 8
  expect track.approach(Vector(350.0, 100.0)) == Approach { along: 400.0, gap: 50.0 }
}
