import ./helpers {
  Scribbles, Strokes, after_scribble, crossroads, drivable, is_one_street, road, serves, sketched,
  through, trail_of,
}
import ./news
import ./pen { Refusal }
import ./roads { RoadKind }
import ./town { Town }

// This goes for a refused stroke too, so one can only be refused if its street is there already.
test "every stroke can be driven from end to end" (scribbles: Scribbles) {
  var roads = List<Road>()
  for scribble in scribbles.strokes {
    roads = after_scribble(roads, scribble, scribbles.area)
    if scribble.tool.paves is some(kind) {
      expect is_one_street(roads, trail_of(scribble, scribbles.area), kind)
    }
  }
}

// The lengths come in the keyboard's steps, so that they often add up to each other.
test "a stroke from one street to another connects them, however short or near their ends" {
  (kind, gap, x) = (each(RoadKind.all), 200 * each(3..=6), 5000 - 200 * each(0..=3))
  (top, bottom) = (2000 - each(0, 200), 2000 + gap + each(0, 200))
  streets = [2000, 2000 + gap].map(y => road(:lane, [(1000, y), (5000, y)]))
  drawn = pen.draw(streets, through([(x, top), (x, bottom)]), kind)
  expect drivable(Network(drawn.roads)).size == 1
}

test "a zigzag whose middle merges with both of its sides gets a link road" {
  zigzag = through([(6600, 4400), (4400, 1100), (6600, 3300), (4400, 0), (1100, 0)])
  drawn = pen.draw([], zigzag, :avenue)
  expect drawn.linked == 1 and drivable(Network(drawn.roads)).size == 1
  expect news.of_stroke(:avenue, drawn, Town([]), Town(drawn.roads)).contains("1 link road added")
}

test "a stroke that turns at a bridge gets a link road, and one that goes over doesn't" {
  bridged = crossroads(:highway, :highway)
  turning = pen.draw(bridged, through([(1000, 4000), (4000, 4000), (4000, 7000)]), :highway)
  expect turning.linked == 1 and drivable(Network(turning.roads)).size == 1
  expect Network(turning.roads).count(:bridge) == 1

  over = pen.draw(bridged, through([(2000, 1000), (2000, 7000)]), :lane)
  expect over.linked == 0 and drivable(Network(over.roads)).size == 3
}

test "an old stretch that has lost a piece is linked up, unless too much of it has gone" {
  (stroke, stretch) =
    (road(:lane, [(1000, 1000), (9000, 1000)]), road(:lane, [(1000, 5000), (9000, 5000)]))
  (gap, links) = each((0, some(0)), (1200, some(1)), (2500, none))
  var roads: List<Road> = [
    stroke,
    road(:lane, [(1000, 5000), (4000, 5000)]),
    road(:lane, [(4000 + gap, 5000), (9000, 5000)]),
  ]
  expect link_up(edit roads, [stroke, stretch]) == links
}

// The pen never leaves roads crossed like these, which makes `drop_doubles` take half of one.
test "a stroke that would cost an old road its half is refused" {
  crossed = [road(:lane, [(1000, 4000), (9000, 4000)]), road(:lane, [(7050, 1000), (7050, 7000)])]
  expect pen.draw(crossed, through([(3000, 1000), (3000, 7000)]), :lane) fails Refusal.too_tangled
}

// The same groups, but as if a junction that the stroke made into a bridge were still on the level.
// Fusing two junctions moves one by up to 400.
fn drivable_but_for_new_bridges(before: Network, after: Network) -> List<List<Size>> {
  var groups = drivable(after)
  for bridge in after.junctions.filter(it => it.kind == :bridge) {
    was_level = before.junctions.any(
      it => it.kind is :bend | :crossing | :roundabout
        and it.point.vector().distance_to(bridge.point.vector()) < 400.0
    )

    if not was_level { continue }
    meeting = groups.filter(group => bridge.exits.any(exit => group.has(road_of(exit))))
    groups.retain(group => not meeting.has(group))
    groups.push(meeting.flat_map(group => group))
  }

  groups
}

test "places that were connected before a stroke still are" (scribbles: Scribbles) {
  var before = Network([])
  for scribble in scribbles.strokes {
    after = Network(after_scribble(before.roads, scribble, scribbles.area))
    if scribble.tool != :eraser {
      groups = drivable_but_for_new_bridges(before, after)
      for old_group in drivable(before) {
        places = old_group.flat_map(number => before.roads[number].line())
        expect groups.any(group => serves(after.roads, group, places))
      }
    }

    before = after
  }
}

test "a lane that's carried on across a highway swaps its roundabout for a bridge" {
  joining: Strokes = [
    (:highway, [(1000, 4000), (9000, 4000)]),
    (:lane, [(5000, 1000), (5000, 4000)]),
  ]
  expect drivable(Network(sketched(joining))).size == 1
  carried_on =
    Network(pen.draw(sketched(joining), through([(5000, 4000), (5000, 7000)]), :lane).roads)
  expect carried_on.count(:bridge) == 1 and drivable(carried_on).size == 2
}
