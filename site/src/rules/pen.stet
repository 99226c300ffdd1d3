// What a stroke of the pen, or of the eraser, does to a town's roads.
import ./brushing
import ./linking
import ./paving
import ./roads { Road, RoadKind }
import ./splicing
import ./strokes
import ./survey
import ./tidying
import ./track { Track }
import ./vector { Vector }

pub type Refusal = too_short | already_there | partly_traced | too_tangled

// The roads after a stroke, and how many ends and stretches were mended on the way.
pub data Drawn { roads: List<Road>, trimmed: Int, joined: Int, repaved: Int, linked: Int }

pub fn draw(before: [Road], stroke: [Vector], kind: RoadKind) -> Drawn {
  line = strokes.smoothed(stroke, kind) else fail Refusal.too_short
  var roads: List<Road> = before
  for part in strokes.untangled(line.points, kind) {
    paving.pave(edit roads, part, kind) catch _ { fail Refusal.too_tangled }
    splicing.merge_all(edit roads)
  }

  var only_traces = roads == before
  var (trimmed, joined) = tidy(edit roads, line, before)

  // If tidying has left nothing of what was paved, it was only an overshoot.
  if not only_traces and survey.alongside(before, line, kind).has(true) {
    var unpaved: List<Road> = before
    mended = tidy(edit unpaved, line, before)
    only_traces = not covers_new_ground(roads, unpaved + before)
    if only_traces { (roads, trimmed, joined) = (unpaved, mended.0, mended.1) }
  }

  repaved = repave(edit roads, line, kind, may_narrow: only_traces)
  splicing.merge_all(edit roads)

  // The new street has to be in one piece, and so has each old stretch that it cut or moved. A link
  // road can brush against another road, so one calls for a second round.
  var lines: List<Road> = [Road.along(kind, line.points) else fail Refusal.too_short]
  var linked = 0
  for _ in 0..2 {
    joined += brushing.join_brushes(edit roads, before)
    lines.append(before.filter(road => not roads.has(road) and not lines.has(road)))
    linked += linking.link_up(edit roads, lines) else fail Refusal.too_tangled
    if linked == 0 { break }
  }

  if repaved == 0 and not covers_new_ground(roads, before) {
    if not only_traces { fail Refusal.too_short }
    if traces_another_kind(before, line, kind) { fail Refusal.partly_traced }
    fail Refusal.already_there
  }

  Drawn { roads, trimmed, joined, repaved, linked }
}

// Returns how many overshoots it trimmed, and how many near misses it joined.
fn tidy(edit roads: List<Road>, line: Track, before: [Road]) -> (Int, Int) {
  var trimmed = tidying.trim_loose_overshoots(edit roads, before, line)
  trimmed += tidying.trim_overshoots(edit roads, line)
  splicing.merge_all(edit roads)
  joined = tidying.join_near_misses(edit roads, line)
  tidying.drop_doubles(edit roads, before)

  // A join close to another road's end leaves a stub of that road.
  tidying.trim_overshoots(edit roads, line)
  tidying.fuse_junctions(edit roads, line)
  tidying.drop_twins(edit roads)
  (trimmed, joined)
}

// Cutting a road rounds the point of the cut, which moves it by a unit or so.
fn covers_new_ground(roads: [Road], before: [Road]) -> Bool {
  centers = before.map(road => road.center())
  changed = roads.filter(road => not before.has(road))
  places = changed.flat_map(road => road.center().spaced(strokes.spacing / 2.0))
  places.any(place => centers.all(center => center.approach(place).gap > 5.0))
}

// Whether any of a line runs along a road of another kind, and along none of the pen's own.
fn traces_another_kind(roads: [Road], line: Track, kind: RoadKind) -> Bool {
  survey.alongside(roads, line, kind)
    != survey.alongside(roads.filter(road => road.kind == kind), line, kind)
}

// Gives the pen's kind to each stretch that the stroke traces, and returns how many changed. A lane
// that merely shares some of its way with a highway mustn't narrow it.
fn repave(edit roads: List<Road>, line: Track, kind: RoadKind, may_narrow: Bool) -> Int {
  stroke = [Road.along(kind, line.points) else return 0]
  var repaved = 0
  for edit road in roads {
    is_change = if may_narrow { road.kind != kind } else { road.kind.half_width < kind.half_width }
    if is_change and survey.share_alongside(stroke, road) > 0.6 {
      road.kind = kind
      repaved += 1
    }
  }

  repaved
}

pub fn erase(before: [Road], numbers: Set<Size>) -> List<Road> {
  var roads = List<Road>()
  for number, road in before {
    if not numbers.has(number) { roads.push(road) }
  }

  splicing.merge_all(edit roads)
  roads
}

// The numbers of the roads that cover new ground. A road that was only cut in two doesn't.
pub fn added(before: [Road], after: [Road]) -> Set<Size> {
  var numbers = Set<Size>()
  for number, road in after {
    if not before.has(road) and survey.share_alongside(before, road) < 0.5 { numbers.add(number) }
  }

  numbers
}
