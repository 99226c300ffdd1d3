import ./helpers { Scribbles, circle, four_sheets_long, road, scribbled, sketched }
import ./landmarks { Landmark }
import ./pen
import ./sample
import ./track { Pose, Track }
import ./vector { Vector }

fn names(all: List<Road>, size: PlaySize) -> Text {
  sheets_of(Town(all), size).map(cell => cell.name()).join(" ")
}

test "a lane has the sheets that it runs through, and a blank mat has none" {
  lane = sketched([(:lane, four_sheets_long)])
  expect names(lane, :toy_cars) == "G3 G4 G5 G6" and names(lane, :game_pieces) == "E2 E3 E4"
  expect names([], each(PlaySize.all)) == ""
}

test "a lane along a seam has the sheets on both sides" {
  lane = sketched([(:lane, [(2400, 4760), (5200, 4760)])])
  expect names(lane, :game_pieces) == "E2 E3 E4 F2 F3 F4"
  expect names(lane, :wide_roads) == "J4 J5 J6 J7 J8 K4 K5 K6 K7 K8"
  expect names(lane, :toy_cars) == "H3 H4 H5 H6"
}

test "one unit of sidewalk is enough, and a flap doesn't count" {
  // The seam is at 4,800, and the sidewalk reaches 130 from the center line.
  expect names([road(:lane, [(2400, 4670), (5200, 4670)])], :game_pieces) == "E2 E3 E4 F2 F4"
  expect names([road(:lane, [(2400, 4671), (5200, 4671)])], :game_pieces) == "E2 E3 E4 F2 F3 F4"
  expect names([road(:lane, [(2400, 4930), (5200, 4930)])], :game_pieces) == "E2 E4 F2 F3 F4"
}

test "the park in the middle of a ring isn't among the town's sheets" {
  found = sheets_of(Town(pen.draw([], circle(3600.0, 120), :lane).roads), :game_pieces)
  expect found.size == 36 and not found.any(it => 3 <= it.row <= 6 and 4 <= it.column <= 5)
}

test "a bridge has the four sheets that meet under it" {
  crossed =
    sketched([(:highway, [(5000, 4800), (9400, 4800)]), (:lane, [(7200, 3300), (7200, 6300)])])
  expect names(crossed, :game_pieces) == "D5 D6 E4 E5 E6 E7 F4 F5 F6 F7 G5 G6"
}

test "the sample town has 78 sheets for game pieces, and over 100 for toy cars" {
  town = Town(sample.villages)
  expect sheets_of(town, :game_pieces).size == 78 and sheets_of(town, :toy_cars).size > 100
}

test "an avenue that stops at a lane doesn't reach the sheet beyond the lane" {
  // The lane's far sidewalk ends 10 short of the seam at 4,800.
  tee = [
    road(:lane, [(3200, 4200), (3200, 4660), (3600, 4660)]),
    road(:lane, [(4000, 4200), (4000, 4660), (3600, 4660)]),
    road(:avenue, [(each(3600, 3900), 3300), (3600, 4660)]),
  ]
  expect names(tee, :game_pieces) == "D3 E3"
}

test "a landmark's lot that stretches to its street can't hide a whole sheet inside it" {
  house = Pose { place: Vector(3978.0, 4080.0), heading: Vector(-1.0, 0.0) }
  town = Town([road(:lane, [(3450, 3000), (3450, 5000)])], [Landmark { kind: :school, house }])
  expect town.lots.size == 1 and sheets_of(town, :wide_roads).any(cell => cell.name() == "I6")
}

// Places all over the town as it's drawn, and how far it reaches from each.
// A road has round bends and square ends.
fn samples(town: Town) -> List<(Vector, Int)> {
  var all = town.network.junctions.map(it => (it.point.vector(), it.paved_radius() + 40))
  for it in town.network.roads {
    (line, reach) = (it.line(), it.kind.half_width + 40)
    all.append(line[1..line.size - 1].map(place => (place, reach)))
    for i in 1..line.size {
      (from, to) = (line[i - 1], line[i])
      aside = (to - from).unit().turned_right() * F64(reach)
      outline = [from + aside, to + aside, to - aside, from - aside, from + aside]
      edges = List.filled_by(4, side => Track(outline[side..side + 2]).spaced(5.0))
      all.append(edges.flat_map(edge => edge.map(place => (place, 0))))
    }
  }

  for lot in town.lots {
    outline = (lot.corners + [lot.corners[0]]).map(corner => corner.vector())
    all.append((outline + Track(outline).spaced(10.0)).map(place => (place, 7)))
    all.append(outline.map(corner => (corner.toward(lot.house.place, 0.5), 0)))
  }

  all
}

// This shares nothing with the exact tests in asphalt.stet.
test "a tape measure finds the same sheets" (scribbles: Scribbles, size: PlaySize) {
  town = Town(scribbled(scribbles))
  (found, places) = (sheets_of(town, size), samples(town))
  (width, height) = (F64(14_400 / size.per_side), F64(9600 / size.per_side))

  // How far each sheet is from the town, which is negative if the town reaches into it.
  var gaps = List.filled(size.per_side * size.per_side, F64.infinity())
  for (place, reach) in places {
    for row in lines_near(place.y, height, size) {
      for column in lines_near(place.x, width, size) {
        across = (place.x - (F64(column) + 0.5) * width).abs() - width / 2.0
        down = (place.y - (F64(row) + 0.5) * height).abs() - height / 2.0
        gap = Vector(max(across, 0.0), max(down, 0.0)).length() + min(max(across, down), 0.0)
        edit least = gaps[row * size.per_side + column]
        least = min(least, gap - F64(reach))
      }
    }
  }

  for i, cell in size.cells() {
    expect if found.has(cell) { gaps[i] < 5.0 } else { gaps[i] > -0.001 }
  }
}

// The row or the column that a place is in, and those on each side.
fn lines_near(place: F64, step: F64, size: PlaySize) -> List<Int> {
  middle = (place / step).floor().to_int_clamped(-1, 20)
  [middle - 1, middle, middle + 1].filter(it => 0 <= it < size.per_side)
}
