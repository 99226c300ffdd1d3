// Mends the loose ends around a new stroke: overshoots are trimmed, and near misses are joined.
import ./mat { Point }
import ./roads { Road }
import ./splicing
import ./strokes
import ./survey
import ./track { Track }
import ./vector { Vector }

// A dead end that sticks out less than this from a junction wasn't meant.
const overshoot = 520.0

// How far from a stroke its tidying reaches. The rest of the town is left as it is.
const reach = 750.0

// A loose end looks this far ahead, and joins a road whose edge is within `near_miss` of its own.
const look_ahead = 150.0
const near_miss = 230

fn loose_ends(roads: [Road], stroke: Track) -> List<Point> {
  ends = roads.flat_map(road => [road.start(), road.end()])
  ends.filter(end => survey.ends_at(roads, end) == 1 and stroke.approach(end.vector()).gap < reach)
}

// Returns how many it trimmed.
pub fn trim_overshoots(edit roads: List<Road>, stroke: Track) -> ignorable Int {
  var trimmed = 0
  for end in loose_ends(roads, stroke) {
    (number, stub) = road_to(roads, end) else continue
    if Track(stub.line()).length() < overshoot and survey.ends_at(roads, stub.start()) >= 3 {
      _ = roads.remove(number)
      trimmed += 1
    }
  }

  trimmed
}

// Returns how many it joined. The newest roads go first, so that they're the ones that bend.
pub fn join_near_misses(edit roads: List<Road>, stroke: Track) -> Int {
  var joined = 0
  for end in loose_ends(roads, stroke).sorted_by(end => stroke.approach(end.vector()).gap > 1.0) {
    if join(edit roads, end) { joined += 1 }
  }

  joined
}

// The one road that has an end here, turned to run toward it.
fn road_to(roads: [Road], end: Point) -> (Size, Road)? {
  if survey.ends_at(roads, end) != 1 { return none }
  number = try roads.find_where(road => road.ends_at(end))
  (number, (try roads[number].leaving(end)).reversed())
}

fn join(edit roads: List<Road>, end: Point) -> Bool {
  (number, loose) = road_to(roads, end) else return false
  (other, place) = nearest_miss(roads, number, loose) else return false
  target = splicing.meeting_point(roads, roads[other], place)
  (head, tail) = rerouted(loose, target.vector()) else return false

  var mended = copy roads
  mended[number] = head
  if Track(mended[other].line()).approach(target.vector()).gap > 1.0 { return false }
  splicing.split(edit mended, other, target)
  if survey.first_hit(mended, tail) is not none or survey.crosses_itself(tail) { return false }

  mended.push(tail)
  splicing.merge_all(edit mended)
  roads = mended
  true
}

// The road that a loose end just missed, and the place on it.
fn nearest_miss(roads: [Road], own: Size, loose: Road) -> (Size, Vector)? {
  center = Track(loose.line())
  tip = center.end()
  aim = tip.place + tip.heading * look_ahead
  var misses = List<(Size, Vector)>()
  for number, road in roads {
    // A road can close a loop with itself, but not with the part just behind its tip.
    line = if number == own {
      center.between(0.0, center.length() - 1200.0)
    } else {
      Track(road.line())
    }

    nearest = line.approach(aim)
    is_near = nearest.gap < F64(near_miss + road.kind.half_width + loose.kind.half_width)
    is_just_leaving = road.ends_at(loose.start()) and center.length() < 1400.0
    if is_near and not is_just_leaving { misses.push((number, line.place_at(nearest.along))) }
  }

  misses.min_by(((_, place)) => place.distance_to(aim))
}

// Replaces the end of a road with a curve to the target. The further that is to one side, the
// earlier the curve begins.
fn rerouted(road: Road, target: Vector) -> (Road, Road)? {
  center = Track(road.line())
  tip = center.end()
  miss = target - tip.place
  run_up = 150.0 + 1.2 * tip.heading.cross(miss).abs() + max(-tip.heading.dot(miss), 0.0)
  kept = center.between(0.0, center.length() - min(run_up, center.length() / 2.0))

  from = kept.end()
  corner = from.place + from.heading * max(from.heading.dot(target - from.place), 0.0) * 0.6
  tail = Track(track.curve(from.place, corner, target)).spaced(strokes.spacing)
  (try Road.along(road.kind, kept.points), try Road.along(road.kind, tail))
}
