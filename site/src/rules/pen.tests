import ./helpers { Scribble, Scribbles, road, road_at, rubbed_by, scribbled, through }
import ./junctions { JunctionKind }
import ./network { Network }

fn add(edit roads: List<Road>, kind: RoadKind, corners: [(Int, Int)]) -> ignorable Drawn {
  drawn = draw(roads, through(corners), kind)
  roads = drawn.roads
  drawn
}

fn high_street(kind: RoadKind = :lane) -> List<Road> {
  draw([], through([(1000, 4000), (9000, 4000)]), kind).roads
}

// Where each junction of a kind is, and how many arms it has.
fn found(roads: [Road], kind: JunctionKind) -> List<(Int, Int, Int)> {
  var spots = List<(Int, Int, Int)>()
  for junction in Network(roads).junctions {
    if junction.kind == kind {
      spots.push((junction.point.x, junction.point.y, junction.arms.size))
    }
  }

  spots.sorted()
}

test "two lanes meet at a crossing, just where they cross" {
  var roads = high_street()
  add(edit roads, :lane, [(3030, 1000), (3030, 7000)])
  expect roads.size == 4 and found(roads, :crossing) == [(3030, 4000, 4)]
}

test "a highway bridges a lane, whichever is drawn first" {
  (first, second) = each((RoadKind.lane, RoadKind.highway), (RoadKind.highway, RoadKind.lane))
  var roads = high_street(first)
  add(edit roads, second, [(3000, 1000), (3000, 7000)])
  expect found(roads, :bridge) == [(3000, 4000, 4)]
}

// Two straight strokes through the middle of the mat, each at so many degrees from east.
fn crossed(first: RoadKind, from: F64, second: RoadKind, to: F64) -> Network {
  var roads = List<Road>()
  for (kind, degrees) in [(first, from), (second, to)] {
    (middle, arm) = (Vector(7200.0, 4800.0), Vector.at_angle(degrees.to_radians()) * 4300.0)
    roads = draw(roads, [middle - arm, middle + arm], kind).roads
  }

  Network(roads)
}

test "strokes that meet at just under 22 degrees share a stretch, and just over it get a bridge" {
  (first, second) = (each(RoadKind.all), each(RoadKind.all))
  (facing, side, back) = (each(0.0, 37.0, 90.0), each(1.0, -1.0), each(0.0, 180.0))

  merged = crossed(first, facing, second, facing + back + side * 21.0)
  expect (merged.count(:bridge), merged.count(:dead_end), merged.roads.size) == (0, 4, 5)
  expect merged.junctions.count(junction => junction.arms.size == 3) == 2

  bridged = crossed(first, facing, second, facing + back + side * 23.0)
  expect (bridged.count(:bridge), bridged.count(:dead_end), bridged.roads.size) == (1, 4, 4)
}

test "lanes that are drawn across each other at 44 degrees get a bridge, and at 45 a crossing" {
  expect crossed(:lane, 0.0, :lane, 44.0).count(:bridge) == 1
  expect crossed(:lane, 0.0, :lane, 45.0).count(:crossing) == 1
}

test "a highway that slants along a lane shares a stretch between two roundabouts" {
  var roads = List<Road>()
  add(edit roads, :lane, [(800, 2400), (13_600, 2400)])
  add(edit roads, :highway, [(1800, 500), (12_600, 4300)])
  expect found(roads, :bridge) == [] and found(roads, :roundabout).map(it => it.1) == [2400, 2400]
  expect roads.map(it => it.kind.name).sorted().join(" ") == "highway highway highway lane lane"
}

test "a road that passes close to a crossing is led through it" {
  var roads = high_street()
  add(edit roads, :lane, [(5000, 1000), (5000, 7000)])
  add(edit roads, :lane, [(2300, 1000), (8300, 7000)])
  expect found(roads, :roundabout) == [(5000, 4000, 6)] and roads.size == 6
}

test "a stroke that touches a street and turns away doesn't cut it in two with a bridge" {
  var roads = List<Road>()
  add(edit roads, :lane, [(12_342, 5760), (4114, 9600)])
  add(edit roads, :lane, [(8228, 0), (14_399, 0), (8228, 7680), (4114, 3840)])
  expect found(roads, :bridge) == [] and found(roads, :roundabout).map(it => it.2) == [4]
}

test "a stroke that crosses itself gets a junction there" {
  var roads = List<Road>()
  add(edit roads, :lane, [(1000, 4000), (6000, 4000), (6000, 2000), (4000, 2000), (4000, 7000)])
  expect found(roads, :crossing) == [(4000, 4000, 4)] and roads.size == 3
}

test "a dot, or a road that's drawn twice, is refused" {
  expect draw([], [Vector(900.0, 900.0)], :lane) fails Refusal.too_short
  expect draw(
    high_street(),
    through([(1200, 4060), (8800, 3950)]),
    :lane,
  ) fails Refusal.already_there
}

test "an overshoot is trimmed, and a road that clearly goes on is kept" {
  var roads = high_street()
  expect add(edit roads, :lane, [(3000, 1000), (3000, 4400)]).trimmed == 1
  expect add(edit roads, :lane, [(6000, 1000), (6000, 4700)]).trimmed == 0
  expect found(roads, :crossing) == [(3000, 4000, 3), (6000, 4000, 4)]
}

test "a slanting stroke that ends on a highway's far edge joins it, and gets no bridge" {
  var roads = high_street(:highway)
  expect add(edit roads, :highway, [(1500, 2830), (4500, 4233)]).trimmed == 1
  expect found(roads, :bridge) == [] and found(roads, :roundabout).map(it => it.2) == [3]
}

test "at any angle, a stroke that ends touching a road has one junction there, and nothing beyond" {
  (street, kind) = (each(RoadKind.all), each(RoadKind.all))
  heading = Vector.at_angle(each(23.0, 28.0, 35.0, 45.0, 60.0, 90.0, 157.0).to_radians())
  depth = each(0.3, 0.6, 0.95) * F64(street.half_width + kind.half_width)
  middle = Vector(5000.0, 4000.0)
  stroke = [middle - heading * 3000.0, middle + heading * (depth / heading.y)]

  // One stroke, or the other, may be the old road.
  roads = if each(true, false) {
    draw(high_street(street), stroke, kind).roads
  } else {
    draw(draw([], stroke, kind).roads, through([(1000, 4000), (9000, 4000)]), street).roads
  }

  expect Network(roads).junctions.map(it => it.arms.size).sorted() == [1, 1, 1, 3]
}

test "a near miss is joined, and a road that clearly stops short is a dead end" {
  var roads = high_street()
  expect add(edit roads, :lane, [(3000, 1000), (3000, 3600)]).joined == 1
  expect add(edit roads, :lane, [(6000, 1000), (6000, 3300)]).joined == 0
  expect found(roads, :crossing) == [(3000, 4000, 3)]
}

test "an older road's end is mended when a new road passes it" {
  var roads = high_street()
  x = each(8700, 9350)
  add(edit roads, :lane, [(x, 1000), (x, 7000)])
  expect found(roads, :crossing) == [(x, 4000, 3)] and roads.size == 3
}

test "a stroke that carries on from a road's end makes one road with it" {
  var roads = high_street()
  add(edit roads, :lane, [(each(8400, 9000, 9300), each(4000, 4080)), (12_000, 4100)])
  expect roads.size == 1
  expect found(roads, :dead_end) == [(1000, 4000, 1), (12_000, 4100, 1)]
}

test "a loop is closed, whether it falls short or runs over" {
  var roads = List<Road>()
  end = (each(3650, 4000, 4700), each(2000, 2090))
  add(edit roads, each(RoadKind.all), [
    (4000, 2000),
    (6000, 2000),
    (6000, 5000),
    (2000, 5000),
    (2000, 2000),
    end,
  ])
  expect found(roads, :dead_end) == [] and roads.size == 1
}

test "a stroke that ends just short of its own middle joins it there" {
  var roads = List<Road>()
  add(edit roads, :lane, [(1000, 4000), (6000, 4000), (6000, 2000), (4000, 2000), (4000, 3900)])
  expect found(roads, :crossing) == [(4000, 4000, 3)]
}

test "the stub at the tip of a hairpin isn't joined back along itself" {
  var roads = List<Road>()
  add(edit roads, :highway, [(10_000, 4100), (8900, 5200)])
  add(edit roads, :highway, [
    (14_400, 9600), (6700, 6300), (10_000, 4100), (8900, 6300), (13_300, 9600),
  ])
  expect Set.of(segments(roads)).size == segments(roads).size
}

test "no two roads are left with the very same points" {
  var roads = List<Road>()
  add(edit roads, :highway, [(13_302, 7402), (10_000, 5200), (13_300, 9600)])
  add(edit roads, :highway, [(14_400, 9600), (11_103, 5201)])
  expect Set.of(segments(roads)).size == segments(roads).size
}

test "four careless strokes make a block with clean corners" {
  var roads = List<Road>()
  add(edit roads, :lane, [(1700, 2000), (5300, 2000)])
  add(edit roads, :lane, [(5000, 1700), (5000, 4800)])
  add(edit roads, :lane, [(5200, 5000), (2250, 5000)])
  add(edit roads, :lane, [(2000, 5300), (2000, 2300)])
  expect found(roads, :dead_end) == [] and found(roads, :crossing) == []
}

test "two junctions that would overlap become one" {
  var roads = high_street()
  add(edit roads, :lane, [(1000, 2000), (5000, 3740), (9000, 2000)])
  add(edit roads, :lane, [(5000, 1000), (5000, 7000)])
  expect found(roads, :crossing) == [] and found(roads, :roundabout).map(it => it.2) == [6]
}

test "a tick across a road is too short to be anything" {
  expect draw(high_street(), through([(3000, 3700), (3000, 4300)]), :lane) fails Refusal.too_short
}

test "a rung is built, even if it's just as long as the overshoots that it trims" {
  var roads = high_street()
  add(edit roads, :lane, [(1000, 4800), (9000, 4800)])
  expect add(edit roads, :lane, [(8600, 4000), (8600, 4800)]).trimmed == 2
  expect found(roads, :dead_end) == [(1000, 4000, 1), (1000, 4800, 1)]
}

test "tracing a stretch with another pen repaves just that stretch" {
  var roads = high_street(:avenue)
  add(edit roads, :avenue, [(5000, 1000), (5000, 7000)])
  kind = each(RoadKind.lane, RoadKind.highway)
  expect add(edit roads, kind, [(1100, 4050), (4900, 3950)]).repaved == 1
  expect roads.size == 4 and roads.count(it => it.kind == kind) == 1
}

type Overshoot = Int where 0 <= it <= 480
type Aside = Int where -60 <= it <= 60
type Slant = Int where -30 <= it <= 30

// A street that a stretch ends at, which goes both ways from there or only one.
data EndStreet { kind: RoadKind, slant: Slant, is_corner: Bool, overshoot: Overshoot }

fn outcome(roads: [Road], stroke: [Vector], kind: RoadKind) -> (Drawn?, Refusal?) {
  drawn = draw(roads, stroke, kind) catch refusal { return (none, refusal) }
  (drawn, none)
}

test "any pen changes a stretch that it traces in the same way, however its ends overshoot" (
  west: EndStreet,
  east: EndStreet,
  street: RoadKind,
  kind: RoadKind,
  aside: Aside,
) {
  var roads: List<Road> = [road(street, [(4000, 4500), (9000, 4500)])]
  for (x, end) in [(4000, west), (9000, east)] {
    roads.push(road(end.kind, [(x, 4500), (x + 35 * end.slant, 2500)]))
    if not end.is_corner {
      roads.push(road(end.kind, [(x, 4500), (x - 35 * end.slant, 6500)]))
    }
  }

  y = 4500 + aside
  exact = outcome(roads, through([(4000, y), (9000, y)]), kind)
  expect (exact.0?.roads else roads) == [Road { ..roads[0], kind }] + roads[1..]
  expect exact.1 == if kind == street { Refusal.already_there } else { none }
  expect outcome(roads, through([(4000 - west.overshoot, y), (9000 + east.overshoot, y)]), kind)
    == exact
}

test "a flick at the end of a trace is trimmed, and doesn't stop it from narrowing the stretch" {
  var roads = high_street(:avenue)
  expect add(edit roads, :lane, [(1000, 4000), (8000, 4000), (8200, 4300)]).repaved == 1
  expect roads == high_street(:lane)
}

test "an overshoot isn't joined back to the highway that it has just crossed" {
  var roads = high_street()
  add(edit roads, :highway, [(9000, 1000), (9000, 7000)])
  expect add(edit roads, :avenue, [(1000, 4000), (each(9300, 9350), 4000)]).joined == 0
  expect roads.size == 3
}

test "a stroke that traces a stretch and also builds new road widens it, but doesn't narrow it" {
  var roads = high_street(:avenue)
  add(edit roads, :lane, [(9000, 1000), (9000, 7000)])
  (kind, repaved) = each((RoadKind.lane, 0), (RoadKind.highway, 1))
  expect add(edit roads, kind, [(1000, 4000), (9800, 4000)]).repaved == repaved
  expect found(roads, :dead_end).has((9800, 4000, 1))
}

test "a lane that shares part of a highway doesn't narrow it" {
  var roads = high_street(:highway)
  add(edit roads, :lane, [(3000, 1000), (3000, 4000), (7000, 4000), (7000, 7000)])
  expect found(roads, :roundabout).size == 2 and roads.count(it => it.kind == :highway) == 3
}

test "erasing a side street takes its junction away too" {
  var roads = high_street()
  add(edit roads, :lane, [(3000, 1000), (3000, 4000)])
  expect road_at(roads, Vector(3400.0, 2000.0)) is none
  side_street = road_at(roads, Vector(3050.0, 2000.0)) else panic("no road was found")
  left = erase(roads, Set.of([side_street]))
  expect left.size == 1 and found(left, :dead_end) == [(1000, 4000, 1), (9000, 4000, 1)]
}

// Every segment of the roads, in both directions.
fn segments(roads: [Road]) -> List<(Int, Int, Int, Int, Int)> {
  var all = List<(Int, Int, Int, Int, Int)>()
  for road in roads {
    for i in 1..road.points.size {
      (a, b) = (road.points[i - 1], road.points[i])
      all.extend([(Int(road.kind), a.x, a.y, b.x, b.y), (Int(road.kind), b.x, b.y, a.x, a.y)])
    }
  }

  all.sorted()
}

test "the eraser takes what it rubbed, and nothing else" (scribbles: Scribbles, sweep: Scribble) {
  roads = scribbled(scribbles)
  rubbed = rubbed_by(roads, Scribble { ..sweep, tool: :eraser }, scribbles.area)
  var put_back = erase(roads, rubbed)
  for number in rubbed { put_back.push(roads[number]) }
  expect segments(put_back) == segments(roads)
}

// This is worked out afresh, so as not to share a mistake with the survey.
fn cut_each_other(a: Vector, b: Vector, c: Vector, d: Vector) -> Bool {
  (b - a).cross(c - a) * (b - a).cross(d - a) < 0.0
    and (d - c).cross(a - c) * (d - c).cross(b - c) < 0.0
}

fn expect_no_cuts(roads: [Road]) {
  var steps = List<(Vector, Vector)>()
  for road in roads {
    line = road.line()
    for i in 1..line.size { steps.push((line[i - 1], line[i])) }
  }

  for i, (a, b) in steps {
    expect not steps[..i].any(((c, d)) => cut_each_other(a, b, c, d))
  }
}

test "however they're scribbled, roads only cross where they share an end" (scribbles: Scribbles) {
  expect_no_cuts(scribbled(scribbles))
}

test "a stroke that doubles back exactly on itself, into a junction, isn't left crossed" {
  var roads = List<Road>()
  add(edit roads, :avenue, [(0, 0), (3300, 0), (3300, 2200)])
  add(edit roads, :highway, [(0, 0), (2200, 4400), (4400, 2205), (0, 2203)])
  add(edit roads, :lane, [(0, 3300), (0, 3300), (5500, 1102), (3305, 2204)])
  expect_no_cuts(roads)
}
