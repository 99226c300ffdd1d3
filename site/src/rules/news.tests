import ./helpers { Scribbles, Strokes, crossroads, road, rubbed_by, sketched, through, trail_of }
import ./roads { Road }

// Whether there's now a bridge, this close to where there was a crossing or a roundabout.
fn has_a_bridge_within(reach: F64, before: Town, after: Town) -> Bool {
  bridges = after.network.junctions.filter(
    it => it.kind == :bridge
      and not before.network.junctions.any(was => was.kind == :bridge and was.point == it.point)
  )

  before.network.junctions.any(
    was => was.kind is :crossing | :roundabout
      and bridges.any(it => it.point.vector().distance_to(was.point.vector()) <= reach)
  )
}

// Fusing two junctions moves one by up to 400.
test "in any town, the news says so just when a junction has become a bridge" (
  scribbles: Scribbles,
) {
  var before = Town([])
  for scribble in scribbles.strokes {
    roads = copy before.network.roads
    (after, told) = if scribble.tool.paves is some(kind) {
      drawn = pen.draw(roads, trail_of(scribble, scribbles.area), kind) catch _ { continue }
      town = Town(drawn.roads)
      (town, of_stroke(kind, drawn, before, town))
    } else {
      rubbed = rubbed_by(roads, scribble, scribbles.area)
      town = Town(pen.erase(roads, rubbed))
      (town, of_rubbing(rubbed.size, before, town))
    }

    is_told = told.contains("cars can't turn any more")
    if has_a_bridge_within(0.0, before, after) { expect is_told }
    if is_told { expect has_a_bridge_within(400.0, before, after) }
    before = after
  }
}

// Whatever is left after taking off every dead end, again and again, is part of a loop.
fn has_a_loop(all: [Road]) -> Bool {
  var left: List<Road> = all
  for _ in all {
    left = left.filter(it => it.ends().all(end => survey.ends_at(left, end) >= 2))
  }

  not left.is_empty()
}

type Side = Int where 400 <= it <= 1100
type Offset = Int where 0 <= it <= 2000

// Three sides of a box, or all four.
data Box { kind: RoadKind, x: Offset, y: Offset, width: Side, height: Side, is_closed: Bool }
type Boxes = List<Box> where it.size <= 4

test "with no houses, the news asks for a loop of streets, or a bigger one if there's one already" (
  boxes: Boxes,
) {
  var before = Town([])
  for box in boxes {
    corners = [(0, 0), (1, 0), (1, 1), (0, 1), (0, 0)][..if box.is_closed { 5 } else { 4 }]
    stroke = through(
      corners.map(((x, y)) => (4000 + box.x + x * box.width, 4000 + box.y + y * box.height))
    )
    drawn = pen.draw(before.network.roads, stroke, box.kind) catch _ { continue }
    after = Town(drawn.roads)
    told = of_stroke(box.kind, drawn, before, after)
    is_looped = has_a_loop(drawn.roads.filter(it => it.kind != :highway))
    expect told.contains("Close a loop") == (after.lots.is_empty() and not is_looped)
    expect told.contains("bigger loop") == (after.lots.is_empty() and is_looped)
    before = after
  }
}

test "small loops count even if they lie so much on each other that they make no block" {
  before = Town(sketched([
    (:avenue, [(4004, 4000), (4404, 4000), (4404, 4400), (4004, 4400), (4004, 4000)]),
    (:lane, [(4001, 4000), (4576, 4000), (4576, 4988), (4001, 4988), (4001, 4000)]),
  ]))

  stroke = through([(4000, 4000), (4949, 4000), (4949, 4400), (4000, 4400)])
  drawn = pen.draw(before.network.roads, stroke, :highway)
  expect of_stroke(:highway, drawn, before, Town(drawn.roads)).contains("bigger loop")
}

test "a grid of lanes 600 apart has no houses, and the news says why" {
  var grid: Strokes = []
  for at in 3000..=4800 by 600 {
    grid.extend([(:lane, [(at, 2000), (at, 5800)]), (:lane, [(2000, at), (5800, at)])])
  }

  before = Town(sketched(grid[1..]))
  drawn = pen.draw(before.network.roads, through(grid[0].1), :lane)
  expect of_stroke(:lane, drawn, before, Town(drawn.roads))
    .ends_with(" Houses need a bigger loop of lanes or avenues.")
}

test "repaving a street as a highway tells of each junction that it bridges" {
  (sides, sentence) = each(
    ([RoadKind.lane][..], "A crossing became a bridge"),
    ([RoadKind.lane, :avenue, :lane][..], "2 crossings and 1 roundabout became bridges"),
  )

  street = [(1000, 4000), (13_000, 4000)]
  var all: Strokes = [(:avenue, street)]
  for i, kind in sides {
    all.push((kind, [(4000 + 3000 * i, 1000), (4000 + 3000 * i, 7000)]))
  }

  before = Town(sketched(all))
  drawn = pen.draw(before.network.roads, through(street), :highway)
  expect of_stroke(:highway, drawn, before, Town(drawn.roads))
    .contains(". {sentence}, where cars can't turn any more. ")
}

test "a junction that's moved as it becomes a bridge is told of, but not one that just goes" {
  highway = [
    road(:highway, [(1000, 4000), (3700, 4000)]),
    road(:highway, [(3700, 4000), (7000, 4000)]),
  ]
  joined = Network(highway + [road(:lane, [(3700, 1000), (3700, 4000)])])
  bridged = Network(crossroads(:highway, :lane))
  expect of_lost_turns(joined, bridged) is [it] and it.starts_with("A roundabout became a bridge")

  beside = crossroads(:highway, :lane)[1..] + [
    road(:highway, [(1000, 4000), (3700, 4000)]),
    road(:highway, [(3700, 4000), (4000, 4000)]),
    road(:lane, [(3700, 1000), (3700, 4000)]),
  ]

  expect of_lost_turns(Network(beside), bridged).is_empty()
}

test "tracing any small part of a stretch says how to change it, unless the pen is its own" {
  (street, kind) = (each(RoadKind.all), each(RoadKind.all))
  (from, length) = (each(2000, 5000, 7000), each(400, 2500))

  // The stroke may also cross a road of another kind, which it doesn't trace.
  others: Strokes = each([], [(each(RoadKind.all), [(6000, 2000), (6000, 7000)])])
  roads = sketched([(street, [(1000, 4800), (13_000, 4800)])] + others)
  _ = pen.draw(roads, through([(from, 4830), (from + length, 4780)]), kind) catch refusal {
    expect of_refusal(refusal).contains("Trace the whole stretch") == (kind != street)
    return
  }

  panic("the stroke wasn't refused")
}

test "the eraser's news counts the landmarks that it leaves with no street" {
  ring = [road(:lane, [(2000, 2000), (4000, 2000), (4000, 4000), (2000, 4000), (2000, 2000)])]
  (lots, kinds) = (Town(ring).lots, [LandmarkKind.hospital, :school, :school])
  before = Town(ring, List.filled_by(3, i => Landmark { kind: kinds[i], house: lots[i].house }))
  expect of_rubbing(1, before, Town([], before.landmarks()))
    == "Rubbed out 1 stretch of road. 2 schools and 1 hospital have gone, since a landmark needs room beside a lane or an avenue."

  (all, none_at_all) = (before.landmarks(), List<Landmark>())
  expect of_change(:tap, all, all.reversed()) == ""
    and of_change(:tap, none_at_all, none_at_all) == ""
  expect of_change(:tap, all[..1], all[1..2]) == "A hospital has gone. A school has come to town."
}
