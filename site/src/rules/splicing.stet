// Cutting a road in two to make a junction, and joining two that no longer need one.
import ./junctions
import ./mat { Point }
import ./roads { Road }
import ./survey
import ./vector { Vector }

// A road that comes this close to a junction is led into it, and doesn't get one of its own.
const junction_pull = 520.0

// A dead end pulls less, and so does the unseen point where a ring closes.
const end_pull = 200.0

// The point at which to meet a road, for something that reaches it at `place`. That's one of the
// road's `ends`, if it's near enough.
pub fn meeting_point(roads: [Road], ends: [Point], place: Vector) -> Point {
  in_reach = ends.filter(end => {
    pull = if roads.count(road => road.ends_at(end)) > 1 { junction_pull } else { end_pull }
    end.vector().distance_to(place) < pull
  })

  in_reach.min_by(end => end.vector().distance_to(place)) else Point.near(place)
}

// Makes a road end at a point that's on it, by cutting it in two if need be.
pub fn split(edit roads: List<Road>, number: Size, point: Point) {
  if roads[number].start() == point or roads[number].end() == point { return }
  road = roads.remove(number)
  center = road.center()
  along = center.approach(point.vector()).along
  for part in [center.between(0.0, along), center.between(along, center.length())] {
    // The cut lands within a unit of the point, and both halves have to end exactly on it.
    line = part.points.map(place => if place.distance_to(center.place_at(along)) < 0.001 {
      point.vector()
    } else {
      place
    })

    if Road.along(road.kind, line) is some(half) { roads.push(half) }
  }
}

// Joins each pair of roads of one kind that simply run on into each other.
pub fn merge_all(edit roads: List<Road>) {
  for point in Set.of(roads.flat_map(road => road.ends())) { merge_at(edit roads, point) }
}

fn merge_at(edit roads: List<Road>, point: Point) {
  if survey.ends_at(roads, point) != 2 { return }
  [one, other] = roads.filter_map(road => road.leaving(point)) else return
  angle = junctions.angle_between(junctions.arm_of(one), junctions.arm_of(other))
  if one.kind != other.kind or angle < junctions.nearly_straight { return }

  roads.retain(road => not road.ends_at(point))
  roads.push(Road { kind: one.kind, points: one.points.reversed() + other.points[1..] })
}
