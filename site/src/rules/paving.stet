// Lays a new line among the roads, with a shared point wherever it meets one.
import ./mat { Point }
import ./roads { Road, RoadKind }
import ./splicing
import ./strokes
import ./survey { Hit }
import ./track { Track }
import ./vector { Vector }

// A road that's led into a junction starts to swerve this far before it.
const swerve = 1300.0

// Swerving can lead to new hits, so a limit is what guarantees that laying ends. It's this many
// pieces, and two more for each of the line's points.
const spare_pieces = 300

// Laying reached that limit, with part of the line still to go.
pub type Stuck {}

// The line mustn't come back to itself. Its parts that lie along a road are left out.
pub fn pave(edit roads: List<Road>, line: Track, kind: RoadKind) {
  for run in open_runs(line.points, survey.alongside(roads, line, kind)) {
    if Road.along(kind, run) is some(piece) { lay(edit roads, piece) }
  }
}

// A line that's all in the open is kept however short it is, since a tight zigzag is cut into
// those.
fn open_runs(line: [Vector], is_covered: [Bool]) -> List<List<Vector>> {
  var runs = List<List<Vector>>(), start = 0
  for end in 0..=line.size {
    if end < line.size and not is_covered[end] { continue }
    is_scrap = end - start < line.size and F64(end - start - 1) * strokes.spacing < strokes.shortest
    if not is_scrap { runs.push(line[start..end]) }
    start = end + 1
  }

  runs
}

// `cuts` has each point where the line was cut to leave this piece.
data Piece { road: Road, may_swerve: Bool, cuts: List<Point> = [] }

fn lay(edit roads: List<Road>, take road: Road) {
  most_pieces = spare_pieces + 2 * road.points.size
  var waiting: List<Piece> = [Piece { road, may_swerve: true }]
  for _ in 0..most_pieces {
    piece = waiting.pop() else return
    if survey.first_hit(roads, piece.road) is some(hit) {
      waiting.append(cut_at(edit roads, piece, hit).reversed())
    } else if survey.share_alongside(roads, piece.road) >= 0.6 {
      continue
    } else if survey.crosses_itself(piece.road) {
      waiting.append(halves(piece.road))
    } else {
      roads.push(piece.road)
    }
  }

  fail Stuck {}
}

// Swerving can make a piece cross itself. Its halves then meet as any two roads would.
fn halves(road: Road) -> List<Piece> {
  middle = road.points.size / 2
  [road.points[middle..], road.points[..middle + 1]].map(points => Piece {
    road: Road { kind: road.kind, points },
    may_swerve: false,
  })
}

// Makes a junction for a hit, and returns what's left of the piece on each side of it.
fn cut_at(edit roads: List<Road>, piece: Piece, hit: Hit) -> List<Piece> {
  point = if piece.may_swerve {
    splicing.meeting_point(roads, roads[hit.road].ends(), hit.place)
  } else {
    Point.near(hit.place)
  }

  // A hit that rounds to an end of both roads can't be cut there, so the piece stops short of it.
  if not piece.may_swerve and piece.road.ends_at(point) and roads[hit.road].ends_at(point) {
    points = piece.road.points.filter(it => it != point)
    if points.size < 2 { return [] }
    return [Piece { road: Road { ..piece.road, points }, may_swerve: false }]
  }

  splicing.split(edit roads, hit.road, point)

  line = piece.road.line()
  before = led_to(roads, line[..hit.before] + [hit.place], point.vector())
  after = led_to(roads, line[hit.before..].reversed() + [hit.place], point.vector()).reversed()

  // A piece that was led to its own end, or back to a junction, could be led there again and again.
  may_swerve = not piece.road.ends_at(point) and not piece.cuts.has(point)
  [before, after]
    .filter_map(part => Road.along(piece.road.kind, part))
    .map(road => Piece { road, may_swerve, cuts: piece.cuts + [point] })
}

// Bends the end of a line over to a target. Its start stays put if it's joined to a road. Nothing
// is left of a short line that would only return to its start.
pub fn led_to(roads: [Road], take line: List<Vector>, target: Vector) -> List<Vector> {
  path = Track(line)
  is_detour = path.start().place == target and path.length() < swerve
  if path.length() == 0.0 or is_detour { return [] }

  is_joined = survey.ends_at(roads, Point.near(path.start().place)) > 0
  bend_length = if is_joined { min(swerve, path.length()) } else { swerve }
  shift = target - path.end().place
  places = path.spaced(strokes.spacing)
  bent = List.filled_by(places.size, i => {
    to_go = path.length() * F64(places.size - 1 - i) / F64(places.size - 1)
    places[i] + shift * eased(1.0 - to_go / bend_length)
  })

  Track(bent).spaced(strokes.spacing)
}

fn eased(share: F64) -> F64 {
  if share <= 0.0 { 0.0 } else { share * share * (3.0 - 2.0 * share) }
}
