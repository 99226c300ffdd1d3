// Small towns for the tests to share.
import ./pen
import ./roads { Road, RoadKind }
import ./track { Track }
import ./vector { Vector }

// A stroke that goes straight from each corner to the next.
pub fn through(corners: [(Int, Int)]) -> List<Vector> {
  places = corners.map(((x, y)) => Vector(F64(x), F64(y)))
  var line: List<Vector> = [places[0]]
  for i in 1..places.size {
    line.extend(Track([places[i - 1], places[i]]).spaced(100.0)[1..])
  }

  line
}

pub fn road(kind: RoadKind, corners: [(Int, Int)]) -> Road {
  Road.along(kind, through(corners)) else panic("the road goes nowhere")
}

// Four roads that lead to one point, from the west, the east, the north and the south.
pub fn crossroads(across: RoadKind, down: RoadKind) -> List<Road> {
  [
    road(across, [(1000, 4000), (4000, 4000)]),
    road(across, [(7000, 4000), (4000, 4000)]),
    road(down, [(4000, 1000), (4000, 4000)]),
    road(down, [(4000, 7000), (4000, 4000)]),
  ]
}

type Wobble = Int where -300 <= it <= 300
type Column = Int where 0 <= it <= 7
type Row = Int where 0 <= it <= 5

// Corners lie near a coarse grid, so that strokes often overlap, graze and just miss each other.
pub data Corner { column: Column, row: Row, across: Wobble, down: Wobble }

pub data Scribble { kind: RoadKind, from: Corner, to: Corner, more: List<Corner> }
  where more.size <= 4

pub type Scribbles = List<Scribble> where it.size <= 10

pub fn scribbled(scribbles: [Scribble]) -> List<Road> {
  var roads = List<Road>()
  for scribble in scribbles {
    corners = ([scribble.from, scribble.to] + scribble.more).map(
      corner => (corner.column * 1100 + corner.across, corner.row * 1100 + corner.down)
    )
    drawn = pen.draw(roads, through(corners), scribble.kind) catch _ { continue }
    roads = drawn.roads
  }

  roads
}
