// Turns a shaky line from a hand into lines that a road can follow.
import ./mat
import ./roads { RoadKind }
import ./track { Track }
import ./vector { Vector }

// The distance between a road's points.
pub const spacing = 100.0

// A shorter stroke is taken for a slip of the hand.
pub const shortest = 300.0

// A center line stays this far inside the mat, which leaves room for a roundabout.
const margin = 380.0

// Faster roads have gentler curves.
table smoothing_passes(kind: RoadKind) -> Int {
  :lane    => 16
  :avenue  => 36
  :highway => 100
}

// Returns none if the stroke is too short to be a road.
pub fn smoothed(stroke: [Vector], kind: RoadKind) -> Track? {
  if stroke.size < 2 { return none }
  var line = Track(stroke.map(on_the_mat)).spaced(spacing / 2.0)
  for _ in 0..smoothing_passes(kind) { line = relaxed(line) }
  if is_nearly_straight(line) { line = [line[0], line[line.size - 1]] }

  smooth = Track(Track(line).spaced(spacing))
  if smooth.length() < shortest { none } else { smooth }
}

fn on_the_mat(place: Vector) -> Vector {
  Vector(
    place.x.clamp(margin, F64(mat.width) - margin),
    place.y.clamp(margin, F64(mat.height) - margin),
  )
}

pub fn relaxed(line: [Vector]) -> List<Vector> {
  List.filled_by(line.size, i => {
    if i == 0 or i == line.size - 1 {
      line[i]
    } else {
      (line[i - 1] + line[i] * 2.0 + line[i + 1]) / 4.0
    }
  })
}

fn is_nearly_straight(line: [Vector]) -> Bool {
  (start, end) = (line[0], line[line.size - 1])
  tolerance = min(start.distance_to(end) * 0.04, 110.0)
  line.all(place => place.distance_to(place.nearest_on_segment(start, end)) <= tolerance)
}

// Cuts a line halfway round each loop, so that no part comes back to itself. Each part can then
// meet the ones before it as it would any other road.
pub fn untangled(line: [Vector], kind: RoadKind) -> List<Track> {
  reach = F64(2 * kind.half_width) + spacing
  var parts = List<Track>(), start = 0
  for end in 0..line.size {
    if loop_start(line[start..end + 1], reach) is some(offset) {
      middle = (start + offset + end) / 2
      parts.push(Track(line[start..middle + 1]))
      start = middle
    }
  }

  parts.push(Track(line[start..]))
  parts
}

// The earlier point that a line's last point has come back to, if any.
fn loop_start(line: [Vector], reach: F64) -> Int? {
  last = line.size - 1
  for i in 0..last - 1 {
    gap = line[i].distance_to(line[last])
    if gap < reach and F64(last - i) * spacing > 2.0 * gap + spacing { return i }
  }

  none
}
