// What a stroke of the pen does to a town's roads.
import ./paving
import ./roads { Road, RoadKind }
import ./splicing
import ./strokes
import ./vector { Vector }

pub type Refusal = too_short | already_there

pub data Drawn { roads: List<Road> }

pub fn draw(before: [Road], stroke: [Vector], kind: RoadKind) -> Drawn {
  line = strokes.smoothed(stroke, kind) else fail Refusal.too_short
  var roads: List<Road> = before
  for part in strokes.untangled(line.points, kind) {
    paving.pave(edit roads, part, kind)
    splicing.merge_all(edit roads)
  }

  if roads == before { fail Refusal.already_there }
  Drawn { roads }
}
