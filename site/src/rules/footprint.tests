import ./helpers { Scribbles, road, scribbled, sketched }
import ./pen
import ./roads { Road }
import ./sample
import ./track { Track }
import ./vector { Vector }

fn names(all: List<Road>, size: PlaySize) -> Text {
  sheets_of(Town(all), size).map(cell => cell.name()).join(" ")
}

test "a lane has the sheets that it runs through, and a blank mat has none" {
  lane = sketched([(:lane, [(2400, 4160), (5200, 4160)])])
  expect names(lane, :toy_cars) == "G3 G4 G5 G6" and names(lane, :game_pieces) == "E2 E3 E4"
  expect names([], each(PlaySize.all)) == ""
}

test "a lane along a seam has the sheets on both sides" {
  lane = sketched([(:lane, [(2400, 4760), (5200, 4760)])])
  expect names(lane, :game_pieces) == "E2 E3 E4 F2 F3 F4"
  expect names(lane, :wide_roads) == "J4 J5 J6 J7 J8 K4 K5 K6 K7 K8"
  expect names(lane, :toy_cars) == "H3 H4 H5 H6"
}

test "one unit of sidewalk is enough, and a flap doesn't count" {
  // The seam is at 4,800, and the sidewalk reaches 130 from the center line.
  expect names([road(:lane, [(2400, 4670), (5200, 4670)])], :game_pieces) == "E2 E3 E4 F2 F4"
  expect names([road(:lane, [(2400, 4671), (5200, 4671)])], :game_pieces) == "E2 E3 E4 F2 F3 F4"
  expect names([road(:lane, [(2400, 4930), (5200, 4930)])], :game_pieces) == "E2 E4 F2 F3 F4"
}

test "the park in the middle of a ring isn't among the town's sheets" {
  circle = List.filled_by(
    121,
    n => Vector(7200.0, 4800.0) + Vector.at_angle(F64(3 * n).to_radians()) * 3600.0,
  )
  found = sheets_of(Town(pen.draw([], circle, :lane).roads), :game_pieces)
  expect found.size == 36 and not found.any(it => 3 <= it.row <= 6 and 4 <= it.column <= 5)
}

test "a bridge has the four sheets that meet under it" {
  crossed =
    sketched([(:highway, [(5000, 4800), (9400, 4800)]), (:lane, [(7200, 3300), (7200, 6300)])])
  expect names(crossed, :game_pieces) == "D5 D6 E4 E5 E6 E7 F4 F5 F6 F7 G5 G6"
}

test "the sample town has 78 sheets for game pieces, and over 100 for toy cars" {
  town = Town(sample.villages)
  expect sheets_of(town, :game_pieces).size == 78 and sheets_of(town, :toy_cars).size > 100
}

// Places all over the town, no more than 10 apart, and how far the town reaches from each.
fn samples(town: Town) -> List<(Vector, Int)> {
  var all = town.network.junctions.map(it => (it.point.vector(), it.radius + 40))
  for it in town.network.roads {
    all.append(
      (it.line() + Track(it.line()).spaced(10.0)).map(place => (place, it.kind.half_width + 40))
    )
  }

  for lot in town.lots {
    outline = (lot.corners + [lot.corners[0]]).map(corner => corner.vector())
    all.append((outline + Track(outline).spaced(10.0)).map(place => (place, 7)))
    all.append(outline.map(corner => (corner.toward(lot.house.place, 0.5), 0)))
  }

  all
}

// This shares nothing with the exact tests in asphalt.stet.
test "a tape measure finds the same sheets" (scribbles: Scribbles, size: PlaySize) {
  town = Town(scribbled(scribbles))
  (found, places) = (sheets_of(town, size), samples(town))
  (width, height) = (F64(14_400 / size.per_side), F64(9600 / size.per_side))
  for cell in size.cells() {
    (left, top) = (F64(cell.column) * width, F64(cell.row) * height)
    var gap = F64.infinity()
    for (place, reach) in places {
      nearest = Vector(place.x.clamp(left, left + width), place.y.clamp(top, top + height))
      gap = min(gap, nearest.distance_to(place) - F64(reach))
    }

    expect if found.has(cell) { gap < 3.0 } else { gap > -0.001 }
  }
}
