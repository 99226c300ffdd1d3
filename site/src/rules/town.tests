import ./helpers { Scribbles, crossroads, road, scribbled, sketched, square }
import ./lot_sizes
import ./shapes
import ./track { Track }
import ./vector { Vector }

fn outline(lot: Lot) -> List<Vector> { lot.corners.map(corner => corner.vector()) }

test "roads that enclose nothing have no houses" {
  town = Town(crossroads(:lane, :lane))
  expect town.blocks.is_empty() and town.lots.is_empty()
  expect Town([]).lots.is_empty()
}

test "a block is lined with houses on the inside" {
  town = Town(square(:lane))
  expect town.blocks.map(block => shapes.signed_area(block.outline)) == [2000.0 * 2000.0]

  // Four fit along each side, and those at the corners count for two sides.
  expect town.lots.size == 12
  expect town.lots.all(lot => lot.corners.all(it => 2090 <= it.x <= 3910 and 2090 <= it.y <= 3910))
}

test "nobody lives on a highway, but a lane inside a ring of highways has houses on both sides" {
  expect Town(square(:highway)).lots.is_empty()
  town = Town(square(:highway) + [road(:lane, [(2600, 3000), (3400, 3000)])])
  expect Set.of(town.lots.map(lot => lot.address.way)) == Set.of([8, 9])
}

test "no house is put across the road at the sharp tip of a block" {
  hairpin = [(0, 1077), (2200, 2200), (1100, 0), (1100, 2200), (0, 1100)]
  town = Town(sketched([(:lane, hairpin)]))
  expect town.lots.size == 1 and town.blocks.any(block => block.has(town.lots[0].house.place))
}

test "a lot whose back corner grazes a second road is still built" {
  roads = sketched([
    (:avenue, [(1100, 1115), (5501, 8)]),
    (:lane, [(1117, 1122), (3326, 3300)]),
    (:avenue, [(7700, 937), (0, 2212), (2215, 1117), (3309, 1100), (2214, -294)]),
    (:lane, [(0, 0), (4400, 1100)]),
    (:lane, [(0, 1100), (1100, 3300), (2200, -2)]),
  ])
  expect Town(roads).lots.size == 3
}

test "no lot is proposed at the tip of a hairpin, where it would miss the street" {
  town = Town(sketched([
    (:lane, [(0, 0), (5500, 3300), (6600, 0), (0, 0)]),
    (:lane, [(5500, 0), (0, 1100), (5500, 1100), (1100, 3300), (1100, 0)]),
  ]))
  expect town.lots == lots.propose(town.network, town.blocks, Ground(town.network))
}

test "a road that squeezes in beside a street doesn't cut a lot off from it" {
  town = Town(sketched([
    (:lane, [(0, 0), (3300, 4400), (4130, 2200), (4400, 3300)]),
    (:lane, [(0, 0), (4400, 4400), (4400, 2200)]),
    (:lane, [(0, 0), (4400, 2200)]),
    (:lane, [(0, 0), (5500, 1100), (3300, 4400)]),
  ]))
  expect town.lots == lots.propose(town.network, town.blocks, Ground(town.network))
}

test "every proposed lot passes the town's check, so blocks have no holes" (scribbles: Scribbles) {
  town = Town(scribbled(scribbles))
  expect town.lots.size == lots.propose(town.network, town.blocks, Ground(town.network)).size
}

// This measures round each fence, and shares nothing with the exact tests in asphalt.stet.
test "a tape measure agrees that lots touch a street and overlap no road" (scribbles: Scribbles) {
  town = Town(scribbled(scribbles))
  centers = town.network.roads.map(it => (Track(it.line()), F64(it.kind.half_width)))
  for lot in town.lots {
    fence = outline(lot) + Track(outline(lot) + [outline(lot)[0]]).spaced(80.0)
    gaps = centers.flat_map(((center, half)) => fence.map(post => center.approach(post).gap - half))
    expect gaps.min() is some(gap) and -0.001 <= gap <= 40.001
  }
}

test "each house faces its street, and stands on its own lot alone" (scribbles: Scribbles) {
  town = Town(scribbled(scribbles))
  outlines = town.lots.map(outline)
  for i, lot in town.lots {
    curb = town.network.ways[lot.address.way].track.place_at(lot.address.along)
    expect lot.house.heading.dot((curb - lot.house.place).unit()) > 0.999

    walls = List.filled_by(
      12,
      n => lot.house.place + Vector.at_angle(F64(n) * 0.524) * (lot_sizes.house_radius - 1.0),
    )
    for place in walls + outlines[i].map(corner => corner.toward(lot.house.place, 0.02)) {
      expect shapes.contains(outlines[i], place)
      expect outlines.count(other => shapes.contains(other, place)) == 1
    }
  }
}
