// Small towns for the tests to share.
import ./mat { Point }
import ./roads { Road, RoadKind }
import ./track { Track }
import ./vector { Vector }

// A stroke that goes straight from each corner to the next.
pub fn through(corners: [(Int, Int)]) -> List<Vector> {
  places = corners.map(((x, y)) => Vector(F64(x), F64(y)))
  var line: List<Vector> = [places[0]]
  for i in 1..places.size {
    line.extend(Track([places[i - 1], places[i]]).spaced(100.0)[1..])
  }

  line
}

pub fn road(kind: RoadKind, corners: [(Int, Int)]) -> Road {
  Road.along(kind, through(corners)) else panic("the road goes nowhere")
}

// Four roads that lead to one point, from the west, the east, the north and the south.
pub fn crossroads(across: RoadKind, down: RoadKind) -> List<Road> {
  [
    road(across, [(1000, 4000), (4000, 4000)]),
    road(across, [(7000, 4000), (4000, 4000)]),
    road(down, [(4000, 1000), (4000, 4000)]),
    road(down, [(4000, 7000), (4000, 4000)]),
  ]
}
