// Mends the loose ends around a new stroke: overshoots are trimmed, and near misses are joined.
import ./mat { Point }
import ./paving
import ./roads { Road }
import ./splicing
import ./strokes
import ./survey
import ./track { Track }
import ./vector { Vector }

// A dead end that sticks out less than this from a junction wasn't meant.
const overshoot = 520.0

// Two junctions that are closer than this are made into one.
pub const shortest_link = 400.0

// How far from a stroke its tidying reaches. The rest of the town is left as it is.
const reach = 750.0

// A loose end looks this far ahead, and joins a road whose edge is within `near_miss` of its own.
const look_ahead = 150.0
const near_miss = 230.0

// The roads after tidying, with how many overshoots were trimmed and near misses joined.
pub data Tidied { roads: List<Road>, trimmed: Int, joined: Int }

// `before` has the roads as they were before the stroke.
pub fn tidy(take roads: List<Road>, before: [Road], stroke: Track) -> Tidied {
  trimmed = trim_overshoots(edit roads, before, stroke)
  joined = join_near_misses(edit roads, stroke)
  drop_doubles(edit roads, before)
  settle_joins(edit roads, stroke)
  Tidied { roads, trimmed, joined }
}

// Clears up after joins. One that's close to a road's end leaves a stub of that road, which nobody
// drew as an overshoot, so it isn't counted. One that's close to a junction becomes part of it.
pub fn settle_joins(edit roads: List<Road>, stroke: Track) {
  _ = trim_stubs(edit roads, stroke)
  fuse_junctions(edit roads, stroke)
  drop_twins(edit roads)
}

fn loose_ends(roads: [Road], stroke: Track) -> List<Point> {
  ends = roads.flat_map(road => road.ends())
  ends.filter(end => survey.ends_at(roads, end) == 1 and stroke.approach(end.vector()).gap < reach)
}

// An overshoot is a scrap or a stub. Returns how many it trimmed.
fn trim_overshoots(edit roads: List<Road>, before: [Road], stroke: Track) -> Int {
  scraps = trim_scraps(edit roads, before, stroke)
  stubs = trim_stubs(edit roads, stroke)
  splicing.merge_all(edit roads)
  scraps + stubs
}

// A stroke that traces a road and overshoots its junction leaves a scrap that isn't joined to it.
// That has to go before its ends are taken for near misses. Returns how many it trimmed.
fn trim_scraps(edit roads: List<Road>, before: [Road], stroke: Track) -> Int {
  tips = [stroke.start(), stroke.end()].map(pose => Point.near(pose.place))
  var trimmed = 0
  for tip in tips {
    (number, piece) = road_to(roads, tip) else continue
    root = piece.start()
    if before.has(roads[number]) or tips.has(root) or survey.ends_at(roads, root) > 1 { continue }
    ends = before.flat_map(road => road.ends())
    passed = ends.min_by(end => end.vector().distance_to(root.vector())) else continue
    is_short = piece.line().all(place => place.distance_to(passed.vector()) < overshoot)
    if is_short and survey.ends_at(before, passed) >= 2 {
      _ = roads.remove(number)
      trimmed += 1
    }
  }

  trimmed
}

// A stub is a short dead end that sticks out of a junction. Returns how many it trimmed.
fn trim_stubs(edit roads: List<Road>, stroke: Track) -> Int {
  var trimmed = 0
  for end in loose_ends(roads, stroke) {
    (number, stub) = road_to(roads, end) else continue
    if survey.ends_at(roads, stub.start()) >= 3 and is_overshoot(roads, stub) {
      _ = roads.remove(number)
      trimmed += 1
    }
  }

  trimmed
}

// At a sharp angle, a stub can be longer than `overshoot` and still not get clear of the road that
// it crossed.
fn is_overshoot(roads: [Road], stub: Road) -> Bool {
  arms = roads.filter(road => road.ends_at(stub.start()) and not road.ends_at(stub.end()))
  stub.center().length() < overshoot or arms.any(arm => {
    (center, touching) = (arm.center(), F64(arm.kind.half_width + stub.kind.half_width))
    stub.line().all(place => center.approach(place).gap < touching)
  })
}

// Returns how many it joined. The newest roads go first, so that they're the ones that bend.
fn join_near_misses(edit roads: List<Road>, stroke: Track) -> Int {
  var joined = 0
  for end in loose_ends(roads, stroke).sorted_by(end => stroke.approach(end.vector()).gap > 1.0) {
    if join(edit roads, end) { joined += 1 }
  }

  joined
}

// Makes one junction of any two that are too close together to fit.
fn fuse_junctions(edit roads: List<Road>, stroke: Track) {
  links = roads.filter(road => {
    road.start() != road.end()
      and road.center().length() < shortest_link
      and stroke.approach(road.start().vector()).gap < reach
  })

  for link in links {
    (one, other) = (link.start(), link.end())
    if survey.ends_at(roads, one) < 3 or survey.ends_at(roads, other) < 3 { continue }
    if (fused(roads, one, other) else fused(roads, other, one)) is some(mended) { roads = mended }
  }
}

// Leads every road that ends at one point to another, unless that would cut across a road.
fn fused(roads: [Road], from: Point, to: Point) -> List<Road>? {
  var mended = roads.filter(road => not road.ends_at(from))
  for arm in roads.filter_map(road => road.leaving(from)) {
    if arm.end() == from { return none }
    moved =
      Road.along(arm.kind, paving.led_to(roads, arm.reversed().line(), to.vector())) else continue
    if survey.first_hit(mended, moved) is not none or survey.crosses_itself(moved) { return none }
    mended.push(moved)
  }

  mended
}

// Cutting a road rounds the point of the cut. If a second road lies almost exactly on the first,
// that can leave them crossed, and then the shorter one goes.
fn drop_doubles(edit roads: List<Road>, before: [Road]) {
  for road in roads.filter(it => not before.has(it)).sorted_by(it => it.points.size) {
    number = roads.find(road) else continue
    _ = roads.remove(number)
    if survey.first_hit(roads, road) is none { roads.insert(number, road) }
  }
}

// Two short roads that are led between the same junctions can come out with the very same points.
fn drop_twins(edit roads: List<Road>) {
  var seen = Set<List<Point>>(), kept = List<Road>()
  for road in roads {
    if seen.has(road.points) or seen.has(road.points.reversed()) { continue }
    seen.add(road.points)
    kept.push(road)
  }

  roads = kept
}

// The one road that has an end here, turned to run toward it.
fn road_to(roads: [Road], end: Point) -> (Size, Road)? {
  if survey.ends_at(roads, end) != 1 { return none }
  number = try roads.find_where(road => road.ends_at(end))
  (number, (try roads[number].leaving(end)).reversed())
}

fn join(edit roads: List<Road>, end: Point) -> Bool {
  (number, loose) = road_to(roads, end) else return false
  for (other, place) in near_misses(roads, number, loose) {
    // A nearby junction is the tidier target, but another road may be in the way of it.
    target = splicing.meeting_point(roads, roads[other].ends().filter(it => it != end), place)
    if connect(edit roads, number, loose, other, target) { return true }
    has_room = target.vector().distance_to(place) > strokes.spacing
    if has_room and connect(edit roads, number, loose, other, Point.near(place)) { return true }
  }

  false
}

// Changes nothing, and returns false, if the connection would cut across a road.
fn connect(edit roads: List<Road>, number: Size, loose: Road, other: Size, target: Point) -> Bool {
  // A stub that was joined back to its own start would be two roads on top of each other.
  if target == loose.start() and loose.center().length() < overshoot { return false }
  (head, tail) = rerouted(loose, target.vector()) else return false

  var mended = copy roads
  mended[number] = head
  if mended[other].center().approach(target.vector()).gap > 1.0 { return false }
  splicing.split(edit mended, other, target)
  if survey.first_hit(mended, tail) is not none or survey.crosses_itself(tail) { return false }

  mended.push(tail)
  splicing.merge_all(edit mended)
  roads = mended
  true
}

// The roads that a loose end just missed, each with the place on it, nearest first.
fn near_misses(roads: [Road], own: Size, loose: Road) -> List<(Size, Vector)> {
  center = loose.center()
  tip = center.end()
  aim = tip.place + tip.heading * look_ahead
  var misses = List<(Size, Vector)>()
  for number, road in roads {
    // A road can close a loop with itself, but not with the part just behind its tip.
    line = if number == own { center.between(0.0, center.length() - 1200.0) } else { road.center() }

    nearest = line.approach(aim)
    gap = nearest.gap - F64(road.kind.half_width + loose.kind.half_width)

    // A short spur is near the road that it leaves, so it has to touch that to count.
    is_spur = road.ends_at(loose.start()) and center.length() < 1400.0
    if gap < if is_spur { 60.0 } else { near_miss } {
      misses.push((number, line.place_at(nearest.along)))
    }
  }

  misses.sorted_by(((_, place)) => place.distance_to(aim))
}

// Replaces the end of a road with a curve to the target. The further that is to one side, the
// earlier the curve begins.
fn rerouted(road: Road, target: Vector) -> (Road, Road)? {
  center = road.center()
  tip = center.end()
  miss = target - tip.place
  run_up = 150.0 + 1.2 * tip.heading.cross(miss).abs() + max(-tip.heading.dot(miss), 0.0)
  kept = center.between(0.0, center.length() - min(run_up, center.length() / 2.0))

  from = kept.end()
  corner = from.place + from.heading * max(from.heading.dot(target - from.place), 0.0) * 0.6
  tail = Track(track.curve(from.place, corner, target)).spaced(strokes.spacing)
  (try Road.along(road.kind, kept.points), try Road.along(road.kind, tail))
}
