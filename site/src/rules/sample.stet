// The town that a first visit shows: two villages, with only a long way round between them.
import ./pen
import ./roads { Road, RoadKind }
import ./vector { Vector }

data Stroke { kind: RoadKind, corners: List<(Int, Int)> }

// The corners are in hundreds of the mat's units.
const strokes: List<Stroke> = [
  Stroke { kind: :lane, corners: [(30, 9), (52, 10), (54, 50), (8, 53), (8, 9), (29, 9)] },
  Stroke { kind: :lane, corners: [(114, 12), (136, 14), (135, 52), (92, 51), (92, 11), (113, 12)] },
  Stroke {
    kind: :avenue,
    corners: [(27, 9), (28, 55), (30, 86), (72, 88), (116, 86), (117, 55), (118, 12)],
  },
  Stroke { kind: :lane, corners: [(8, 29), (28, 28), (53, 25)] },
  Stroke { kind: :avenue, corners: [(92, 31), (135, 33)] },
  Stroke { kind: :highway, corners: [(72, 87), (74, 70), (100, 66), (140, 70)] },
  Stroke { kind: :lane, corners: [(29, 66), (10, 64), (8, 88), (26, 90), (35, 81)] },
]

pub const villages: List<Road> = drawn()

fn drawn() -> List<Road> {
  var town = List<Road>()
  for stroke in strokes {
    var line = stroke.corners.map(((x, y)) => Vector(F64(x), F64(y)) * 100.0)
    for _ in 0..4 { line = rounded(line) }
    town = pen.draw(town, line, stroke.kind).roads catch _ { panic("a sample stroke was refused") }
  }

  town
}

fn rounded(line: [Vector]) -> List<Vector> {
  var cut: List<Vector> = [line[0]]
  for i in 1..line.size {
    cut.extend([line[i - 1].toward(line[i], 0.25), line[i - 1].toward(line[i], 0.75)])
  }

  cut + [line[line.size - 1]]
}
