import ./helpers { through }
import ./junctions { JunctionKind }
import ./network { Network }

fn add(edit roads: List<Road>, kind: RoadKind, corners: [(Int, Int)]) -> ignorable Drawn {
  drawn = draw(roads, through(corners), kind)
  roads = drawn.roads
  drawn
}

fn high_street(kind: RoadKind = :lane) -> List<Road> {
  draw([], through([(1000, 4000), (9000, 4000)]), kind).roads
}

// Where each junction of a kind is, and how many arms it has.
fn found(roads: [Road], kind: JunctionKind) -> List<(Int, Int, Int)> {
  var spots = List<(Int, Int, Int)>()
  for junction in Network(roads).junctions {
    if junction.kind == kind {
      spots.push((junction.point.x, junction.point.y, junction.arms.size))
    }
  }

  spots.sorted()
}

test "two lanes meet at a crossing, just where they cross" {
  var roads = high_street()
  add(edit roads, :lane, [(3030, 1000), (3030, 7000)])
  expect roads.size == 4 and found(roads, :crossing) == [(3030, 4000, 4)]
}

test "a highway bridges a lane, whichever is drawn first" {
  (first, second) = each((RoadKind.lane, RoadKind.highway), (RoadKind.highway, RoadKind.lane))
  var roads = high_street(first)
  add(edit roads, second, [(3000, 1000), (3000, 7000)])
  expect found(roads, :bridge) == [(3000, 4000, 4)]
}

test "a road that passes close to a crossing is led through it" {
  var roads = high_street()
  add(edit roads, :lane, [(5000, 1000), (5000, 7000)])
  add(edit roads, :lane, [(2300, 1000), (8300, 7000)])
  expect found(roads, :roundabout) == [(5000, 4000, 6)] and roads.size == 6
}

test "a stroke that crosses itself gets a junction there" {
  var roads = List<Road>()
  add(edit roads, :lane, [(1000, 4000), (6000, 4000), (6000, 2000), (4000, 2000), (4000, 7000)])
  expect found(roads, :crossing) == [(4000, 4000, 4)] and roads.size == 3
}

test "a dot, or a road that's drawn twice, is refused" {
  expect draw([], [Vector(900.0, 900.0)], :lane) fails Refusal.too_short
  expect draw(
    high_street(),
    through([(1200, 4060), (8800, 3950)]),
    :lane,
  ) fails Refusal.already_there
}
