import ./helpers { Scribbles, Strokes, after_scribble, drivable, sketched }
import ./roads { RoadKind }

test "the tip of a V that rests on a street joins it, whichever is drawn first" {
  street: Strokes = [(:avenue, [(2800, 4500), (5600, 2000)])]
  vee: Strokes = [(:avenue, [(4200, 4600), (4600, 3000), (5700, 4600)])]
  expect drivable(Network(sketched(each(street + vee, vee + street)))).size == 1
}

test "a highway that runs over the corner of a lane joins it" {
  roads = sketched([
    (:lane, [(4600, 5600), (5000, 3400), (2400, 4200)]),
    (:highway, [(5400, 3900), (3500, 1800), (5300, 3000)]),
  ])
  expect drivable(Network(roads)).size == 1
}

// How far each junction is from one of them by road, if bridges were junctions too.
fn distances_from(first: Size, network: Network) -> List<F64> {
  var found = List.filled(network.junctions.size, F64.infinity())
  found[first] = 0.0
  for _ in network.junctions {
    for way in network.ways {
      found[way.to] = min(found[way.to], found[way.from] + way.track.length())
    }
  }

  found
}

// The longest way round by road, between two places whose asphalt runs together.
fn longest_way_round(network: Network) -> F64 {
  between = List.filled_by(network.junctions.size, first => distances_from(first, network))
  var longest = 0.0
  for a in 0..network.ways.size by 2 {
    for b in 0..network.ways.size by 2 {
      (one, other) = (network.ways[a], network.ways[b])
      for i, place in one.track.points {
        (along, nearest) = (one.track.distances[i], other.track.approach(place))
        if a == b or nearest.gap >= F64(one.kind.half_width + other.kind.half_width) { continue }
        exits = [(one.from, along), (one.to, one.track.length() - along)]
        entries = [(other.from, nearest.along), (other.to, other.track.length() - nearest.along)]
        trips =
          exits.flat_map(((from, out)) => entries.map(((to, on)) => out + between[from][to] + on))
        longest = max(longest, trips.min() else 0.0)
      }
    }
  }

  longest
}

// The eraser may part two roads that still touch, since it takes just what it rubs.
test "a stroke leaves no roads running together without a junction or a bridge nearby" (
  scribbles: Scribbles,
) {
  var roads = List<Road>()
  for scribble in scribbles.strokes {
    roads = after_scribble(roads, scribble, scribbles.area)
    way_round = longest_way_round(Network(roads))
    if scribble.tool == :eraser and way_round >= 3000.0 { return }
    expect way_round < 3000.0
  }
}

test "a corner that lies on a street joins it, whatever its angle and whichever is drawn first" {
  (street, kind) = (each(RoadKind.lane, RoadKind.highway), each(RoadKind.all))
  (left, right, y) = (each(2000, 3500, 4300), each(4700, 5500, 7000), each(3850, 3950, 4050))
  both: Strokes = [
    (street, [(500, 4000), (8500, 4000)]),
    (kind, [(left, 1000), (4500, y), (right, 1000)]),
  ]
  expect longest_way_round(Network(sketched(each(both, both.reversed())))) < 3000.0
}

test "a link road that brushes against another road joins it" {
  roads = sketched([
    (:lane, [(0, 7680), (4114, 5760)]),
    (:highway, [(12_342, 9600), (6171, 1920), (4114, 1920)]),
    (:lane, [(8228, 9600), (12_342, 0), (14_399, 7680), (8228, 0), (4114, 3840)]),
    (:avenue, [(2057, 3840), (14_399, 5760), (2057, 5760), (14_399, 0), (2057, 7680)]),
    (:lane, [(12_342, 9600), (2057, 0), (4114, 9600), (10_285, 0)]),
    (:highway, [(10_285, 3840), (2057, 0), (10_285, 9600), (2057, 0), (4114, 9600), (0, 1920)]),
  ])
  expect longest_way_round(Network(roads)) < 3000.0
}

test "two old roads that touch are joined when a stroke lengthens the way round" {
  roads = sketched([
    (:lane, [(4114, 1920), (2057, 3840), (12342, 3840), (4114, 0), (0, 7680), (4114, 5760)]),
    (:lane, [(0, 9600), (8228, 7680), (4114, 0), (14399, 3840), (8228, 9600)]),
    (:lane, [(0, 0), (2057, 3840), (4114, 9600), (2057, 0), (2057, 0)]),
    (:highway, [(10285, 5760), (12342, 7680)]),
    (
      :avenue,
      [(2057, 3840), (2057, 5760), (6171, 9600), (12342, 3840), (14399, 9600), (2057, 7680)],
    ),
    (:avenue, [(0, 7680), (10285, 1920)]),
    (:avenue, [(4114, 1920), (8228, 1920), (4114, 5760), (0, 3840), (2057, 9600), (12342, 9600)]),
    (:avenue, [(6171, 0), (4114, 5760), (14399, 1920), (4114, 1920), (14399, 1920)]),
    (:lane, [(0, 5760), (0, 0)]),
    (:highway, [(8228, 5760), (8228, 0), (14399, 0), (8228, 7680)]),
  ])
  expect longest_way_round(Network(roads)) < 3000.0
}
