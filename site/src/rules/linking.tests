import ./helpers {
  Scribbles, Strokes, after_scribble, crossroads, road, scribbled, sketched, through, trail_of,
}
import ./news
import ./pen { Refusal }
import ./roads { RoadKind }
import ./routes { Router }
import ./strokes
import ./town { Town }
import ./vector { Vector }

// The numbers of the roads that can be driven between. This asks the cars' own router, so as not to
// share a mistake with `districts`.
fn drivable(network: Network) -> List<List<Size>> {
  router = Router(network)
  numbers = List.filled_by(network.roads.size, number => Size(number))
  var groups = List<List<Size>>()
  for first in numbers {
    if groups.any(group => group.has(first)) { continue }
    can_reach = router.reachable(2 * first)
    groups.push(numbers.filter(number => can_reach[2 * number] or can_reach[2 * number + 1]))
  }

  groups
}

// The places are 100 apart. A trimmed overshoot leaves some of them up to 520 from the street, and
// only a few may be further than that.
fn serves(roads: [Road], group: [Size], places: [Vector]) -> Bool {
  centers = group.map(number => Track(roads[number].line()))
  missed = places.filter(place => centers.all(center => center.approach(place).gap > 600.0))
  missed.size <= 8
    and missed.all(place => centers.any(center => center.approach(place).gap < 1000.0))
}

fn is_one_street(roads: [Road], trail: [Vector], kind: RoadKind) -> Bool {
  line = strokes.smoothed(trail, kind) else return true
  drivable(Network(roads)).any(group => serves(roads, group, line.points))
}

fn last_is_one_street(all: Strokes) -> Bool {
  (kind, corners) = all[all.size - 1]
  is_one_street(sketched(all), through(corners), kind)
}

// This goes for a refused stroke too, so one can only be refused if its street is there already.
test "every stroke can be driven from end to end" (scribbles: Scribbles) {
  var roads = List<Road>()
  for scribble in scribbles.strokes {
    roads = after_scribble(roads, scribble, scribbles.area)
    if scribble.tool.paves is some(kind) {
      expect is_one_street(roads, trail_of(scribble, scribbles.area), kind)
    }
  }
}

// The lengths come in the keyboard's steps, so that they often add up to each other.
test "a stroke from one street to another connects them, however short or near their ends" {
  (kind, gap, x) = (each(RoadKind.all), 200 * each(3..=6), 5000 - 200 * each(0..=3))
  (top, bottom) = (2000 - each(0, 200), 2000 + gap + each(0, 200))
  streets = [2000, 2000 + gap].map(y => road(:lane, [(1000, y), (5000, y)]))
  drawn = pen.draw(streets, through([(x, top), (x, bottom)]), kind)
  expect drivable(Network(drawn.roads)).size == 1
}

test "a zigzag whose middle merges with both of its sides gets a link road" {
  zigzag = through([(6600, 4400), (4400, 1100), (6600, 3300), (4400, 0), (1100, 0)])
  drawn = pen.draw([], zigzag, :avenue)
  expect drawn.linked == 1 and drivable(Network(drawn.roads)).size == 1
  expect news.of_stroke(:avenue, drawn, Town([]), Town(drawn.roads)).contains("1 link road added")
}

test "a tight zigzag, or a short stroke there and back, becomes a street" {
  expect last_is_one_street([(:lane, List.filled_by(30, i => (2000 + i % 2 * 400, 2000 + i * 60)))])
  expect last_is_one_street([(:highway, [(2000, 2000), (2500, 2000), (2000, 2000)])])
}

test "a stroke that turns at a bridge gets a link road, and one that goes over doesn't" {
  bridged = crossroads(:highway, :highway)
  turning = pen.draw(bridged, through([(1000, 4000), (4000, 4000), (4000, 7000)]), :highway)
  expect turning.linked == 1 and drivable(Network(turning.roads)).size == 1
  expect Network(turning.roads).count(:bridge) == 1

  over = pen.draw(bridged, through([(2000, 1000), (2000, 7000)]), :lane)
  expect over.linked == 0 and drivable(Network(over.roads)).size == 3
}

test "an old stretch that has lost a piece is linked up, unless too much of it has gone" {
  (stroke, stretch) =
    (road(:lane, [(1000, 1000), (9000, 1000)]), road(:lane, [(1000, 5000), (9000, 5000)]))
  (gap, links) = each((0, some(0)), (1200, some(1)), (2500, none))
  var roads: List<Road> = [
    stroke,
    road(:lane, [(1000, 5000), (4000, 5000)]),
    road(:lane, [(4000 + gap, 5000), (9000, 5000)]),
  ]
  expect link_up(edit roads, [stroke, stretch]) == links
}

test "a stroke that grazes a bend isn't left with a gap there" {
  expect last_is_one_street([
    (:highway, [(5500, 2200), (4400, 3300), (4400, 2200)]),
    (:avenue, [(0, 0), (6600, 4400)]),
  ])
}

test "a piece that swerves across itself is still built" {
  expect last_is_one_street([
    (:highway, [(3300, 5500), (3300, 1100), (1100, 2200), (2200, 4400), (5500, 2200)]),
    (:highway, [(3300, 2200), (4400, 2200), (7700, 2200)]),
    (:avenue, [(7700, 3300), (1100, 0)]),
    (:lane, [(3300, 2200), (7700, 1100)]),
    (:highway, [(5500, 2200), (4400, 0), (4400, 4400), (7700, 3300)]),
  ])
}

test "laying doesn't go round in circles in a tangle of highways" {
  expect last_is_one_street([
    (:highway, [(1100, 4400), (0, 1100), (5500, 5500), (1100, 5500), (4400, 1100), (4400, 0)]),
    (:avenue, [(2200, 3300), (7700, 0), (3300, 4400), (0, 1100)]),
    (:highway, [(6600, 3300), (2200, 0), (3300, 4400), (7700, 4400), (6600, 0), (3300, 1100)]),
    (:highway, [(0, 3300), (2200, 3300), (5500, 0), (0, 1100)]),
  ])
}

test "laying gets past a hit that's within a unit of a junction" {
  expect last_is_one_street([
    (:highway, [(3300, 1100), (2200, 5500), (3300, 1100), (3300, 0)]),
    (:avenue, [(2200, 4400), (2200, 0), (1100, 0), (3300, 5500), (1100, 4400), (0, 0)]),
  ])
}

test "a stroke that makes 180 crossings is built to its end" {
  var all: Strokes = []
  for column in 0..18 {
    all.push((:lane, [(1500 + 650 * column, 0), (1500 + 650 * column, 9600)]))
  }

  snake = List.filled_by(20, i => ((i + 1) / 2 % 2 * 14_400, 1200 + i / 2 * 800))
  all.push((:lane, snake))
  expect Network(sketched(all)).count(:crossing) == 180
}

test "a stroke that two junctions pull back and forth gets past them" {
  expect last_is_one_street([
    (:avenue, [(12_204, 9600), (8900, 6300), (8900, 9600)]),
    (:lane, [(11_101, 9600), (8900, 6589), (14_400, 7491), (8900, 9706)]),
    (:avenue, [(14_400, 9600), (14_400, 6300), (6700, 7400)]),
  ])

  expect last_is_one_street([
    (:lane, [(6660, 1981), (4334, 1188), (3066, 1044), (2145, 5368), (6555, 3587)]),
    (:avenue, [(-2, -212), (7872, 2218), (3569, 3192)]),
    (:lane, [(1245, 2136), (7827, 1221), (2333, -129), (270, 800), (4656, 3401), (5731, 965)]),
    (:avenue, [(6337, -180), (6484, 875), (1330, -195), (7955, 2179)]),
    (:lane, [(4681, 1165), (2133, 4335)]),
    (:lane, [(4617, 1058), (2447, 3254), (1967, 249), (2028, 3329), (5227, 178)]),
    (:lane, [(1322, 5613), (5550, 4211), (-154, 2483), (-239, -36)]),
  ])
}

// The pen never leaves roads crossed like these, which makes `drop_doubles` take half of one.
test "a stroke that would cost an old road its half is refused" {
  crossed = [road(:lane, [(1000, 4000), (9000, 4000)]), road(:lane, [(7050, 1000), (7050, 7000)])]
  expect pen.draw(crossed, through([(3000, 1000), (3000, 7000)]), :lane) fails Refusal.too_tangled
}

// The same groups, but as if a junction that the stroke made into a bridge were still on the level.
// Fusing two junctions moves one by up to 400.
fn drivable_but_for_new_bridges(before: Network, after: Network) -> List<List<Size>> {
  var groups = drivable(after)
  for bridge in after.junctions.filter(it => it.kind == :bridge) {
    was_level = before.junctions.any(
      it => it.kind is :bend | :crossing | :roundabout
        and it.point.vector().distance_to(bridge.point.vector()) < 400.0
    )

    if not was_level { continue }
    meeting = groups.filter(group => bridge.exits.any(exit => group.has(road_of(exit))))
    groups.retain(group => not meeting.has(group))
    groups.push(meeting.flat_map(group => group))
  }

  groups
}

test "places that were connected before a stroke still are" (scribbles: Scribbles) {
  var before = Network([])
  for scribble in scribbles.strokes {
    after = Network(after_scribble(before.roads, scribble, scribbles.area))
    if scribble.tool != :eraser {
      groups = drivable_but_for_new_bridges(before, after)
      for old_group in drivable(before) {
        places = old_group.flat_map(number => before.roads[number].line())
        expect groups.any(group => serves(after.roads, group, places))
      }
    }

    before = after
  }
}

test "a lane that's carried on across a highway swaps its roundabout for a bridge" {
  joining: Strokes = [
    (:highway, [(1000, 4000), (9000, 4000)]),
    (:lane, [(5000, 1000), (5000, 4000)]),
  ]
  expect drivable(Network(sketched(joining))).size == 1
  carried_on =
    Network(pen.draw(sketched(joining), through([(5000, 4000), (5000, 7000)]), :lane).roads)
  expect carried_on.count(:bridge) == 1 and drivable(carried_on).size == 2
}

test "the tip of a V that rests on a street joins it, whichever is drawn first" {
  street: Strokes = [(:avenue, [(2800, 4500), (5600, 2000)])]
  vee: Strokes = [(:avenue, [(4200, 4600), (4600, 3000), (5700, 4600)])]
  expect drivable(Network(sketched(each(street + vee, vee + street)))).size == 1
}

test "a highway that runs over the corner of a lane joins it" {
  roads = sketched([
    (:lane, [(4600, 5600), (5000, 3400), (2400, 4200)]),
    (:highway, [(5400, 3900), (3500, 1800), (5300, 3000)]),
  ])
  expect drivable(Network(roads)).size == 1
}

// How far each junction is from one of them by road, if bridges were junctions too.
fn distances_from(first: Size, network: Network) -> List<F64> {
  var found = List.filled(network.junctions.size, F64.infinity())
  found[first] = 0.0
  for _ in network.junctions {
    for way in network.ways {
      found[way.to] = min(found[way.to], found[way.from] + way.track.length())
    }
  }

  found
}

// The longest way round by road, between two places whose asphalt runs together.
fn longest_way_round(network: Network) -> F64 {
  between = List.filled_by(network.junctions.size, first => distances_from(first, network))
  var longest = 0.0
  for a in 0..network.ways.size by 2 {
    for b in 0..network.ways.size by 2 {
      (one, other) = (network.ways[a], network.ways[b])
      for i, place in one.track.points {
        (along, nearest) = (one.track.distances[i], other.track.approach(place))
        if a == b or nearest.gap >= F64(one.kind.half_width + other.kind.half_width) { continue }
        exits = [(one.from, along), (one.to, one.track.length() - along)]
        entries = [(other.from, nearest.along), (other.to, other.track.length() - nearest.along)]
        trips =
          exits.flat_map(((from, out)) => entries.map(((to, on)) => out + between[from][to] + on))
        longest = max(longest, trips.min() else 0.0)
      }
    }
  }

  longest
}

// The eraser may part two roads that still touch, since it takes just what it rubs.
test "a stroke leaves no roads running together without a junction or a bridge nearby" (
  scribbles: Scribbles,
) {
  var roads = List<Road>()
  for scribble in scribbles.strokes {
    roads = after_scribble(roads, scribble, scribbles.area)
    way_round = longest_way_round(Network(roads))
    if scribble.tool == :eraser and way_round >= 3000.0 { return }
    expect way_round < 3000.0
  }
}

test "a corner that lies on a street joins it, whatever its angle and whichever is drawn first" {
  (street, kind) = (each(RoadKind.lane, RoadKind.highway), each(RoadKind.all))
  (left, right, y) = (each(2000, 3500, 4300), each(4700, 5500, 7000), each(3850, 3950, 4050))
  both: Strokes = [
    (street, [(500, 4000), (8500, 4000)]),
    (kind, [(left, 1000), (4500, y), (right, 1000)]),
  ]
  expect longest_way_round(Network(sketched(each(both, both.reversed())))) < 3000.0
}

test "a link road that brushes against another road joins it" {
  roads = sketched([
    (:lane, [(0, 7680), (4114, 5760)]),
    (:highway, [(12_342, 9600), (6171, 1920), (4114, 1920)]),
    (:lane, [(8228, 9600), (12_342, 0), (14_399, 7680), (8228, 0), (4114, 3840)]),
    (:avenue, [(2057, 3840), (14_399, 5760), (2057, 5760), (14_399, 0), (2057, 7680)]),
    (:lane, [(12_342, 9600), (2057, 0), (4114, 9600), (10_285, 0)]),
    (:highway, [(10_285, 3840), (2057, 0), (10_285, 9600), (2057, 0), (4114, 9600), (0, 1920)]),
  ])
  expect longest_way_round(Network(roads)) < 3000.0
}

test "two old roads that touch are joined when a stroke lengthens the way round" {
  roads = sketched([
    (:lane, [(4114, 1920), (2057, 3840), (12342, 3840), (4114, 0), (0, 7680), (4114, 5760)]),
    (:lane, [(0, 9600), (8228, 7680), (4114, 0), (14399, 3840), (8228, 9600)]),
    (:lane, [(0, 0), (2057, 3840), (4114, 9600), (2057, 0), (2057, 0)]),
    (:highway, [(10285, 5760), (12342, 7680)]),
    (
      :avenue,
      [(2057, 3840), (2057, 5760), (6171, 9600), (12342, 3840), (14399, 9600), (2057, 7680)],
    ),
    (:avenue, [(0, 7680), (10285, 1920)]),
    (:avenue, [(4114, 1920), (8228, 1920), (4114, 5760), (0, 3840), (2057, 9600), (12342, 9600)]),
    (:avenue, [(6171, 0), (4114, 5760), (14399, 1920), (4114, 1920), (14399, 1920)]),
    (:lane, [(0, 5760), (0, 0)]),
    (:highway, [(8228, 5760), (8228, 0), (14399, 0), (8228, 7680)]),
  ])
  expect longest_way_round(Network(roads)) < 3000.0
}
