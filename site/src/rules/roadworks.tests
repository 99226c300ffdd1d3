import ./helpers {
  Scribble, Scribbles, after_scribble, crossroads, road, road_at, rubbed_by, scribbled, sketched,
  through,
}
import ./mat { Point }
import ./network { Junction }
import ./pen
import ./roads { Road, RoadKind }
import ./sample
import ./steering { Span }
import ./vector { Vector }

test "when the roads change, even the first car avoids a queue" {
  town = Town([
    road(:lane, [(1000, 4000), (2000, 4000)]),
    road(:lane, [(2000, 4000), (6000, 4000)]),
    road(:lane, [(2000, 4000), (4000, 2000), (6000, 4000)]),
    road(:lane, [(6000, 4000), (7000, 4000)]),
  ])

  // The detour takes 3.45 s longer, which is just less than five queuing cars add.
  (queuing, legs) = each((4, [2, 6]), (5, [4, 6]))
  goal = Address { way: 6, along: 500.0 }
  var traffic = Traffic(town)
  traffic.fleet.push(Car { id: 0, way: 0, along: 500.0, legs: [2, 6], goal })
  for id in 1..=queuing {
    traffic.fleet.push(Car { id, way: 2, along: 2000.0, legs: [6], goal, is_queuing: true })
  }

  expect traffic.moved_to(town).fleet[0].legs == legs
}

// The sample with a road between its villages, and that road's number.
fn with_shortcut() -> (Town, Size) {
  roads = pen.draw(sample.villages, through([(5300, 2600), (9200, 3100)]), :avenue).roads
  (Town(roads), road_at(roads, Vector(7250.0, 2850.0)) else panic("there's no shortcut"))
}

fn is_in_a_village(place: Vector) -> Bool { place.y < 5000.0 }

// Between two places south of the shortcut, the old road can still be the quicker one.
fn has_a_northern_end(from: Vector, to: Vector) -> Bool { min(from.y, to.y) < 2400.0 }

fn changes_side(from: Vector, to: Vector) -> Bool { (from.x < 7000.0) != (to.x < 7000.0) }

test "a shortcut draws most cars that are bound for the other village, and all from the north" {
  var before = Traffic(Town(sample.villages))
  network = copy before.router.network
  homes = before.stops.filter(stop => is_in_a_village(trips.place_of(stop, network)))

  // There's a trip between each two of every fifth house.
  costs = before.costs()
  for from in 0..homes.size by 5 {
    for to in 0..homes.size by 5 {
      home = homes[from]
      car = Car { id: before.fleet.size, way: home.way, along: home.along, goal: home }
      before.fleet.push(before.sent_to(car, homes[to], costs))
    }
  }

  (town, shortcut) = with_shortcut()
  after = before.moved_to(town)
  var crossing = 0, takers = 0
  for car in after.fleet {
    (from, to) = (after.pose_of(car).place, trips.place_of(car.goal, town.network))
    takes_it = car.roads_ahead().has(shortcut)
    if has_a_northern_end(from, to) { expect takes_it == changes_side(from, to) }
    if changes_side(from, to) { crossing += 1 }
    if takes_it { takers += 1 }
  }

  expect crossing > 100 and takers > crossing * 3 / 4 and after.demand()[shortcut] == takers
}

test "whichever trips they're on, cars keep their places and goals when a shortcut opens" (
  seed: u32,
) {
  var before = filled(Town(sample.villages), 1800.0, seed: seed)
  run(edit before, 2)
  (town, shortcut) = with_shortcut()
  after = before.moved_to(town)
  expect after.fleet.map(car => car.id) == before.fleet.map(car => car.id)

  for i, car in after.fleet {
    (from, to) = (after.pose_of(car).place, trips.place_of(car.goal, town.network))

    // Only a new junction pushes anything aside.
    earlier = before.fleet[i]
    old_goal = trips.place_of(earlier.goal, before.router.network)
    for (place, was) in [(from, before.pose_of(earlier).place), (to, old_goal)] {
      is_in_the_way =
        town.network.roads[shortcut].ends().any(end => end.vector().distance_to(was) < 500.0)
      expect place.distance_to(was) < if is_in_the_way { 500.0 } else { 2.0 }
    }

    // A car that's already turning out of its village has to go on that way.
    is_leaving = car.is_turning(after.lines)
      and not is_in_a_village(town.network.ways[car.legs[0]].track.end().place)
    if is_leaving { continue }

    changes_village = is_in_a_village(from) and is_in_a_village(to) and changes_side(from, to)
    if changes_village and has_a_northern_end(from, to) { expect car.roads_ahead().has(shortcut) }
  }
}

test "six seconds into a first visit, 17 of the 44 cars head for a new avenue" {
  var traffic = filled(Town(sample.villages), 1800.0)
  run(edit traffic, 6)
  roads = pen.draw(sample.villages, through([(5400, 2600), (9100, 3100)]), :avenue).roads
  avenue = road_at(roads, Vector(7250.0, 2850.0)) else panic("there's no avenue")
  traffic = traffic.moved_to(Town(roads))
  traffic.fill(1800.0)
  expect (traffic.demand()[avenue], traffic.fleet.size) == (17, 44)
}

// A car parked at the very ends of every way, just short of them, and every 400 between.
fn parked_everywhere(roads: [Road]) -> Traffic {
  var traffic = Traffic(Town(roads))
  for way in 0..traffic.lines.spans.size {
    Span { entry, stop_line } = traffic.lines.spans[way]
    var spots = [0.0, 3.0, 30.0, 130.0].flat_map(gap => [entry + gap, stop_line - gap])
    for along in 250..stop_line.to_int_clamped(0, 1_000_000) by 400 { spots.push(F64(along)) }
    for along in spots.filter(it => entry <= it <= stop_line) {
      goal = Address { way, along }
      traffic.fleet.push(Car { id: traffic.fleet.size, way, along, goal, rest: 1.0 })
    }
  }

  traffic
}

// A lane from west to east, and a second road across it whose ends are `rise` off the lane's.
fn sharp_bridge(kind: RoadKind, rise: Int) -> List<Road> {
  crossroads(:lane, kind)[..2] + [
    road(kind, [(1000, 4000 - rise), (4000, 4000)]),
    road(kind, [(7000, 4000 + rise), (4000, 4000)]),
  ]
}

test "when a bridge's upper road is erased, its cars don't drop onto the road below" {
  var traffic = filled(Town(crossroads(:highway, :lane)), 500.0)
  lane = Town(crossroads(:highway, :lane)[2..])
  for _ in 0..100 {
    traffic.advance(0.05)
    expect traffic.moved_to(lane).fleet.size == 12
  }
}

test "at a sharp bridge, erasing some stretches takes their cars and leaves all the others" {
  // These angles are 2, 10, 17 and 30 degrees.
  roads = sharp_bridge(each(RoadKind.lane, RoadKind.highway), each(105, 530, 920, 1730))
  before = parked_everywhere(roads)
  expect before.router.network.count(:bridge) == 1

  rubbed = Set<Size>.of(each([0, 1], [2, 3], [0, 2]))
  after = before.moved_to(Town(pen.erase(roads, rubbed)))
  spared = before.fleet.filter(car => not rubbed.has(car.way / 2))
  expect after.fleet.map(car => car.id) == spared.map(car => car.id)
}

test "a sharp bridge that's built right over a car leaves it on its own road" {
  lane = Town([road(:lane, [(1000, 4000), (7000, 4000)])])
  var before = Traffic(lane)
  for id in 0..80 {
    (way, along) = (id % 2, 2980.0 + F64(id / 2))
    before.fleet.push(Car { id, way, along, goal: Address { way, along: 5000.0 } })
  }

  // The new road is listed first, so that it would win a tie.
  after = before.moved_to(Town(sharp_bridge(each(RoadKind.all), each(105, 530, 920)).reversed()))
  expect after.fleet.size == 80
  expect after.fleet.all(car => car.way >= 4 and car.goal.way >= 4 and not car.is_parked())
}

test "cars on two roads that lie exactly on each other each keep their own" {
  doubled = [
    road(:lane, [(1000, 900), (2000, 900)]),
    road(:lane, [(1000, 900), (1430, 900), (2000, 900)]),
  ]
  before = parked_everywhere(doubled)
  after = before.moved_to(Town(doubled.map(it => Road { ..it, kind: :avenue })))
  expect after.fleet.map(car => car.way) == before.fleet.map(car => car.way)
}

// The two points of its road that a car is between. One that's right on a point has passed it.
fn segment_under(car: Car, network: Network) -> List<Vector> {
  points = network.ways[car.way].track.points
  var to_go = car.along, end = 1
  while end < points.size - 1 and to_go >= points[end - 1].distance_to(points[end]) {
    to_go -= points[end - 1].distance_to(points[end])
    end += 1
  }

  points[end - 1..end + 1]
}

// The ways that run along each segment. A segment that a junction has cut in two has both halves'.
fn ways_by_segment(network: Network) -> Map<List<Point>, List<Size>> {
  lines = network.ways.map(way => way.track.points.map(Point.near))
  var found = Map<List<Point>, List<Size>>()
  for way, points in lines {
    for end in 1..points.size { found.get_or_insert(points[end - 1..end + 1], []).push(way) }
    for next in network.junctions[network.ways[way].to].exits {
      (from, cut, to) = (points[points.size - 2], lines[next][0].vector(), lines[next][1])
      if cut.distance_to(cut.nearest_on_segment(from.vector(), to.vector())) < 1.0 {
        found.get_or_insert([from, to], []).extend([way, next])
      }
    }
  }

  found
}

// A road keeps its points when it's cut, merged or repaved, so they show which road is which.
test "in any town, a car stays on its own road when the roads change" (
  scribbles: Scribbles,
  last: Scribble,
) {
  roads = scribbled(scribbles)
  rubbed = rubbed_by(roads, last, scribbles.area)
  before = parked_everywhere(roads)
  after = before.moved_to(Town(after_scribble(roads, last, scribbles.area)))
  (ways, moved) = (ways_by_segment(after.router.network), Map.of(after.fleet, car => (car.id, car)))
  for car in before.fleet {
    if rubbed.has(car.way / 2) {
      expect not moved.has(car.id)
    } else if ways.get(segment_under(car, before.router.network).map(Point.near)) is some(own) {
      expect moved.get(car.id) is some(kept) and own.has(kept.way) and kept.goal == kept.address()
    }
  }
}

fn poses(traffic: Traffic) -> Map<Int, Pose> {
  Map.of(traffic.fleet, car => (car.id, traffic.pose_of(car)))
}

test "a lane in the far corner moves no car, and those that were turning carry on round" {
  var before = filled(Town(sample.villages), 800.0)
  run(edit before, 5)
  turning = before.fleet.filter(car => car.is_turning(before.lines))
  expect before.fleet.size == 93 and turning.size >= 10

  roads = pen.draw(sample.villages, through([(300, 300), (1500, 300)]), :lane).roads
  var after = before.moved_to(Town(roads))
  expect poses(after) == poses(before)

  // The new lane comes last, so the ways keep their numbers.
  var still_turning = copy turning
  for _ in 0..200 {
    after.advance(0.05)
    still_turning.retain(car => after.fleet[car.id].way != car.legs[0])
  }

  expect still_turning.is_empty()
}

fn has_junction(network: Network, junction: Junction) -> Bool {
  network.junctions.any(it => it.point == junction.point and it.arms == junction.arms)
}

// Whether a car's stretch, the junctions at both ends and any road that it's turning into are as
// they were.
fn is_left_alone(car: Car, before: Traffic, after: Network) -> Bool {
  network = before.router.network
  way = network.ways[car.way]
  after.roads.has(network.roads[car.way / 2])
    and [way.from, way.to].all(end => has_junction(after, network.junctions[end]))
    and (not car.is_turning(before.lines) or after.roads.has(network.roads[car.legs[0] / 2]))
}

fn line_of(way: Size, traffic: Traffic) -> List<Vector> {
  traffic.router.network.ways[way].track.points
}

test "in any town, a change or its undoing never moves a car whose roads it left alone" (
  scribbles: Scribbles,
  last: Scribble,
  is_undone: Bool,
) {
  earlier = scribbled(scribbles)
  later = after_scribble(earlier, last, scribbles.area)
  (from, to) = if is_undone { (later, earlier) } else { (earlier, later) }
  var before = filled(Town(from), 800.0)
  run(edit before, 3)
  var after = before.moved_to(Town(to))
  after.top_up(800.0)

  var turning = Map<Int, List<Vector>>()
  shown = poses(after)
  for car in before.fleet.filter(it => is_left_alone(it, before, after.router.network)) {
    expect shown.get(car.id) == before.pose_of(car)
    if car.is_turning(before.lines) { turning[car.id] = line_of(car.legs[0], before) }
  }

  // A car that was turning stays in that turn until it has finished it.
  for _ in 0..60 {
    for car in after.fleet {
      onto = turning.get(car.id) else continue
      if car.is_turning(after.lines) {
        expect line_of(car.legs[0], after) == onto
      } else {
        expect line_of(car.way, after) == onto
        _ = turning.swap_remove(car.id)
      }
    }

    after.advance(0.05)
  }
}

test "a bridge that appears while cars are turning leaves each on the road that it came by" {
  joined =
    sketched([(:highway, [(2000, 4800), (12_000, 4800)]), (:lane, [(7200, 2000), (7200, 4800)])])

  var before = Traffic(Town(joined))
  for turn in before.router.turns {
    length = before.lines.through(turn.from, turn.onto).length()
    for share in [0.01, 0.5, 0.99] {
      before.fleet.push(Car {
        id: before.fleet.size,
        way: turn.from,
        along: before.lines.spans[turn.from].stop_line + share * length,
        legs: [turn.onto],
        goal: Address { way: turn.onto, along: 1500.0 },
      })
    }
  }

  came_by = before.fleet.map(car => before.router.network.ways[car.way].kind)
  var after =
    before.moved_to(Town(pen.draw(joined, through([(7200, 4800), (7200, 7600)]), :lane).roads))
  expect after.router.network.count(:bridge) == 1
  for _ in 0..400 {
    expect after.fleet.map(car => after.router.network.ways[car.way].kind) == came_by
    after.advance(0.05)
  }
}

// One car, halfway from the west arm of a crossing to the south one, and bound for a lane beyond
// that.
fn turning_south() -> Traffic {
  var traffic =
    Traffic(Town(crossroads(:lane, :lane) + [road(:lane, [(4000, 7000), (7000, 7000)])]))
  along = traffic.lines.spans[0].stop_line + traffic.lines.through(0, 7).length() / 2.0
  goal = Address { way: 8, along: 2000.0 }
  traffic.fleet.push(Car { id: 0, way: 0, along, legs: [7, 8], goal })
  traffic
}

test "a turning car finishes its turn, and then takes the quickest route from there" {
  var before = turning_south()
  before.fleet[0] = Car {
    ..before.fleet[0],
    legs: [7, 8, 9, 6, 5],
    goal: Address { way: 5, along: 2000.0 },
  }

  // From the stop line, it would now turn left instead. A third road makes the bend a crossing.
  roads = before.router.network.roads + [road(:lane, [(4000, 7000), (3000, 7000)])]
  after = before.moved_to(Town(roads))
  expect poses(after) == poses(before) and after.fleet[0].legs == [7, 10, 11, 6, 5]
}

test "a turning car whose goal is cut off or rubbed out still finishes its turn" {
  before = turning_south()
  cut_off = road(:lane, [(5000, 7000), (7000, 7000)])
  var after = before.moved_to(Town(crossroads(:lane, :lane) + each([], [cut_off])))
  expect poses(after) == poses(before)
  while after.fleet[0].way == 0 { after.advance(0.05) }
  expect after.fleet[0].way == 7
}
