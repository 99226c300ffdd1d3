// What a stroke of the pen, or of the eraser, does to a town's roads.
import ./brushing
import ./linking
import ./paving
import ./roads { Road, RoadKind }
import ./splicing
import ./strokes
import ./survey
import ./tidying { Tidied }
import ./track { Track }
import ./vector { Vector }

pub type Refusal = too_short | already_there | partly_traced | too_tangled

// The roads after a stroke, and how many ends and stretches were mended on the way.
pub data Drawn { roads: List<Road>, trimmed: Int, joined: Int, repaved: Int, linked: Int }

// A stroke that builds may trace some stretches on its way. One that only traces builds nothing.
type Purpose = building | only_tracing

// A stroke is smoothed, laid among the roads, repaves what it traces, and is then connected up.
pub fn draw(before: [Road], stroke: [Vector], kind: RoadKind) -> Drawn {
  line = strokes.smoothed(stroke, kind) else fail Refusal.too_short
  street = Road.along(kind, line.points) else fail Refusal.too_short
  (purpose, laid) = lay(before, line, kind)
  var roads = laid.roads
  repaved = repave(edit roads, street, purpose)
  (brushes, linked) = connect(edit roads, before, street)

  if repaved == 0 and not goes_beyond(roads, before) {
    fail why_nothing_changed(purpose, before, line, kind)
  }

  Drawn { roads, trimmed: laid.trimmed, joined: laid.joined + brushes, repaved, linked }
}

// Paves and tidies a line, and decides what it's for. It only traces if it paves nothing, or if
// tidying takes away all that it paved. That was an overshoot, so the roads are then just as they'd
// be without it.
fn lay(before: [Road], line: Track, kind: RoadKind) -> (Purpose, Tidied) {
  roads = paved(before, line, kind)
  if roads == before { return (:only_tracing, tidying.tidy(roads, before, line)) }

  built = tidying.tidy(roads, before, line)
  if not survey.alongside(before, line, kind).has(true) { return (:building, built) }

  unpaved = tidying.tidy(before, before, line)
  if goes_beyond(built.roads, unpaved.roads + before) {
    (:building, built)
  } else {
    (:only_tracing, unpaved)
  }
}

fn paved(take roads: List<Road>, line: Track, kind: RoadKind) -> List<Road> {
  for part in strokes.untangled(line.points, kind) {
    paving.pave(edit roads, part, kind) catch _ { fail Refusal.too_tangled }
    splicing.merge_all(edit roads)
  }

  roads
}

// Gives the street's kind to each stretch that it traces, and returns how many changed.
fn repave(edit roads: List<Road>, street: Road, purpose: Purpose) -> Int {
  traced: List<Road> = [street]
  var repaved = 0
  for edit road in roads {
    is_change = match purpose {
      :only_tracing => road.kind != street.kind

      // A lane that merely shares some of its way with a highway mustn't narrow it.
      :building => road.kind.half_width < street.kind.half_width
    }

    if is_change and survey.share_alongside(traced, road) > 0.6 {
      road.kind = street.kind
      repaved += 1
    }
  }

  splicing.merge_all(edit roads)
  repaved
}

// The new street has to be in one piece, and so has each old stretch that it cut or moved. Returns
// how many brushes it joined, and how many link roads it built.
fn connect(edit roads: List<Road>, before: [Road], street: Road) -> (Int, Int) {
  var lines: List<Road> = [street], brushes = 0, linked = 0

  // A link road can brush against another road, so one calls for a second round.
  for _ in 0..2 {
    brushes += brushing.join_brushes(edit roads, before)
    lines.append(before.filter(road => not roads.has(road) and not lines.has(road)))
    linked += linking.link_up(edit roads, lines) else fail Refusal.too_tangled
    if linked == 0 { break }
  }

  (brushes, linked)
}

fn why_nothing_changed(purpose: Purpose, roads: [Road], line: Track, kind: RoadKind) -> Refusal {
  match purpose {
    :building => :too_short
    :only_tracing if traces_another_kind(roads, line, kind) => :partly_traced
    :only_tracing => :already_there
  }
}

// Whether any of a line runs along a road of another kind, and along none of the pen's own.
fn traces_another_kind(roads: [Road], line: Track, kind: RoadKind) -> Bool {
  survey.alongside(roads, line, kind)
    != survey.alongside(roads.filter(road => road.kind == kind), line, kind)
}

// Whether any bit of these roads, however short, is off the old ones' center lines. Cutting a road
// rounds the point of the cut, which moves it by a unit or so, and that doesn't count.
fn goes_beyond(roads: [Road], before: [Road]) -> Bool {
  centers = before.map(road => road.center())
  changed = roads.filter(road => not before.has(road))
  places = changed.flat_map(road => road.center().spaced(strokes.spacing / 2.0))
  places.any(place => centers.all(center => center.approach(place).gap > 5.0))
}

pub fn erase(before: [Road], numbers: Set<Size>) -> List<Road> {
  var roads = List<Road>()
  for number, road in before {
    if not numbers.has(number) { roads.push(road) }
  }

  splicing.merge_all(edit roads)
  roads
}

// The numbers of the roads that a person would call new: under half of each lies along an old one.
// A road that was only cut in two, or bent a little, isn't among them.
pub fn added(before: [Road], after: [Road]) -> Set<Size> {
  var numbers = Set<Size>()
  for number, road in after {
    if not before.has(road) and survey.share_alongside(before, road) < 0.5 { numbers.add(number) }
  }

  numbers
}
