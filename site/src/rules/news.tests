import ./helpers { Scribbles, Strokes, crossroads, road, rubbed_by, sketched, through, trail_of }

// Whether there's now a bridge, this close to where there was a crossing or a roundabout.
fn has_a_bridge_within(reach: F64, before: Town, after: Town) -> Bool {
  bridges = after.network.junctions.filter(
    it => it.kind == :bridge
      and not before.network.junctions.any(was => was.kind == :bridge and was.point == it.point)
  )

  before.network.junctions.any(
    was => was.kind is :crossing | :roundabout
      and bridges.any(it => it.point.vector().distance_to(was.point.vector()) <= reach)
  )
}

// Fusing two junctions moves one by up to 400.
test "in any town, the news says so just when a junction has become a bridge" (
  scribbles: Scribbles,
) {
  var before = Town([])
  for scribble in scribbles.strokes {
    roads = copy before.network.roads
    (after, told) = if scribble.tool.paves is some(kind) {
      drawn = pen.draw(roads, trail_of(scribble, scribbles.area), kind) catch _ { continue }
      town = Town(drawn.roads)
      (town, of_stroke(kind, drawn, before, town))
    } else {
      rubbed = rubbed_by(roads, scribble, scribbles.area)
      town = Town(pen.erase(roads, rubbed))
      (town, of_rubbing(rubbed.size, before, town))
    }

    is_told = told.contains("cars can't turn any more")
    if has_a_bridge_within(0.0, before, after) { expect is_told }
    if is_told { expect has_a_bridge_within(400.0, before, after) }
    before = after
  }
}

test "repaving a street as a highway tells of each junction that it bridges" {
  (sides, sentence) = each(
    ([RoadKind.lane][..], "A crossing became a bridge"),
    ([RoadKind.lane, :avenue, :lane][..], "2 crossings and 1 roundabout became bridges"),
  )

  street = [(1000, 4000), (13_000, 4000)]
  var all: Strokes = [(:avenue, street)]
  for i, kind in sides {
    all.push((kind, [(4000 + 3000 * i, 1000), (4000 + 3000 * i, 7000)]))
  }

  before = Town(sketched(all))
  drawn = pen.draw(before.network.roads, through(street), :highway)
  expect of_stroke(:highway, drawn, before, Town(drawn.roads))
    .contains(". {sentence}, where cars can't turn any more. ")
}

test "a junction that's moved as it becomes a bridge is told of, but not one that just goes" {
  highway = [
    road(:highway, [(1000, 4000), (3700, 4000)]),
    road(:highway, [(3700, 4000), (7000, 4000)]),
  ]
  joined = Network(highway + [road(:lane, [(3700, 1000), (3700, 4000)])])
  bridged = Network(crossroads(:highway, :lane))
  expect of_lost_turns(joined, bridged).starts_with(" A roundabout became a bridge")

  beside = crossroads(:highway, :lane)[1..] + [
    road(:highway, [(1000, 4000), (3700, 4000)]),
    road(:highway, [(3700, 4000), (4000, 4000)]),
    road(:lane, [(3700, 1000), (3700, 4000)]),
  ]

  expect of_lost_turns(Network(beside), bridged) == ""
}

test "tracing any small part of a stretch says how to change it, unless the pen is its own" {
  (street, kind) = (each(RoadKind.all), each(RoadKind.all))
  (from, length) = (each(2000, 5000, 7000), each(400, 2500))

  // The stroke may also cross a road of another kind, which it doesn't trace.
  others: Strokes = each([], [(each(RoadKind.all), [(6000, 2000), (6000, 7000)])])
  roads = sketched([(street, [(1000, 4800), (13_000, 4800)])] + others)
  _ = pen.draw(roads, through([(from, 4830), (from + length, 4780)]), kind) catch refusal {
    expect of_refusal(refusal).contains("Trace the whole stretch") == (kind != street)
    return
  }

  panic("the stroke wasn't refused")
}

test "the eraser's news counts the landmarks that it leaves with no street" {
  ring = [road(:lane, [(2000, 2000), (4000, 2000), (4000, 4000), (2000, 4000), (2000, 2000)])]
  (lots, kinds) = (Town(ring).lots, [LandmarkKind.hospital, :school, :school])
  before = Town(ring, List.filled_by(3, i => Landmark { kind: kinds[i], house: lots[i].house }))
  expect of_rubbing(1, before, Town([], before.landmarks()))
    == "Rubbed out 1 stretch of road. 2 schools and 1 hospital have gone, since a landmark needs room beside a lane or an avenue."

  (all, none_at_all) = (before.landmarks(), List<Landmark>())
  expect of_landmarks(all, all.reversed()) == "" and of_landmarks(none_at_all, none_at_all) == ""
  expect of_landmarks(all[..1], all[1..2]) == " A hospital has gone. A school has come to town."
}
