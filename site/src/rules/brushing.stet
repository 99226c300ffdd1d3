// Joins roads that brush against each other, as when the corner of one lies on another. Their
// center lines don't cross, so paving doesn't notice, but on the mat they look joined.
import ./linking
import ./mat { Bounds, Point }
import ./network { Network }
import ./roads { Road, sidewalk }
import ./splicing
import ./tidying

// Places that are less than this far apart by road already meet nearby. It allows for the overlap
// of two highways that cross at the merging angle.
const nearby = 2400.0

// Tidying a join moves roads, which can make a new brush. This limit guarantees that joining ends.
const most_rounds = 4

// For each point of the roads, the points that are one step away.
type Steps = Map<Point, List<Point>>

// Looks only near what has changed since `before`, and returns how many brushes it joined.
pub fn join_brushes(edit roads: List<Road>, before: [Road]) -> Int {
  var joined = 0
  for _ in 0..most_rounds {
    earlier = joined
    var steps = steps_of(roads)
    for link in brushes(roads, before, steps) {
      // An earlier join may have dealt with this one, or moved its points.
      if not link.ends().all(end => steps.has(end)) or near(link.start(), steps).has(link.end()) {
        continue
      }

      roads = joined_by(roads, link) else continue
      steps = steps_of(roads)
      joined += 1
    }

    if joined == earlier { break }
  }

  joined
}

// A link across each place where two roads touch without meeting nearby, shortest first.
fn brushes(roads: [Road], before: [Road], steps: Steps) -> List<Road> {
  boxes = roads.map(road => Bounds.around(road.points))
  var links = List<Road>()

  // Moving a junction can lengthen the way round for the unchanged roads next to it.
  changed = Set.of(roads.filter(it => not before.has(it)).flat_map(it => it.ends()))
  for road in roads.filter(it => it.ends().any(end => changed.has(end))) {
    for from in road.points {
      (spot, close) = (Bounds.around([from]), near(from, steps))
      for number, other in roads {
        touching = road.kind.half_width + other.kind.half_width + sidewalk
        if boxes[number].is_apart_from(spot, touching) { continue }
        for to in other.points {
          if from.vector().distance_to(to.vector()) < F64(touching) and not close.has(to) {
            links.push(Road { kind: road.kind, points: [from, to] })
          }
        }
      }
    }
  }

  links.sorted_by(link => link.center().length())
}

fn steps_of(roads: [Road]) -> Steps {
  var steps = Map<Point, List<Point>>()
  for road in roads {
    for end in 1..road.points.size {
      steps.get_or_insert(road.points[end - 1], []).push(road.points[end])
      steps.get_or_insert(road.points[end], []).push(road.points[end - 1])
    }
  }

  steps
}

// Each point that's nearby by road, and how far off it is.
fn near(start: Point, steps: Steps) -> Map<Point, F64> {
  var found = Map<Point, F64>(), waiting = Deque<(Point, F64)>()
  waiting.push_back((start, 0.0))
  while waiting.pop_front() is some((point, distance)) {
    if distance >= (found.get(point) else nearby) { continue }
    found[point] = distance
    for next in steps.get(point) else panic("the point isn't on a road") {
      waiting.push_back((next, distance + point.vector().distance_to(next.vector())))
    }
  }

  found
}

// The link's two junctions become one if they can. Cars can't turn at a bridge, so a join mustn't
// make one, and nor may it do away with one.
fn joined_by(roads: [Road], link: Road) -> List<Road>? {
  linked = try linking.with_link(roads, link)
  var fused = copy linked
  tidying.settle_joins(edit fused, link.center())
  splicing.merge_all(edit fused)

  bridges = Network(roads).count(:bridge)
  [fused, linked].first_where(choice => Network(choice).count(:bridge) == bridges)
}
