// Small towns for the tests to share, and questions about which of their roads connect.
import ./eraser { Rub }
import ./network { Network }
import ./pen
import ./roads { Road, RoadKind }
import ./routes { Router }
import ./strokes
import ./track { Track }
import ./vector { Vector }

pub fn at(x: Int, y: Int) -> Vector { Vector(F64(x), F64(y)) }

// A stroke that goes straight from each corner to the next.
pub fn through(corners: [(Int, Int)]) -> List<Vector> {
  places = corners.map(((x, y)) => at(x, y))
  var line: List<Vector> = [places[0]]
  for i in 1..places.size {
    line.extend(Track([places[i - 1], places[i]]).spaced(100.0)[1..])
  }

  line
}

// A stroke that goes once round, from the east. `across` and `down` are its two radii.
pub fn oval(middle: Vector, across: F64, down: F64, steps: Int) -> List<Vector> {
  List.filled_by(steps + 1, i => {
    turned = Vector.at_angle((F64(360 * i) / F64(steps)).to_radians())
    middle + Vector(across * turned.x, down * turned.y)
  })
}

// It's in the middle of the mat.
pub fn circle(radius: F64, steps: Int) -> List<Vector> {
  oval(at(7200, 4800), radius, radius, steps)
}

// A lane along this is on sheets G3 to G6 for toy cars, and on E2 to E4 for game pieces.
pub const four_sheets_long = [(2400, 4160), (5200, 4160)]

pub fn road(kind: RoadKind, corners: [(Int, Int)]) -> Road {
  Road.along(kind, through(corners)) else panic("the road goes nowhere")
}

// Four roads that lead to one point, from the west, the east, the north and the south.
pub fn crossroads(across: RoadKind, down: RoadKind) -> List<Road> {
  [
    road(across, [(1000, 4000), (4000, 4000)]),
    road(across, [(7000, 4000), (4000, 4000)]),
    road(down, [(4000, 1000), (4000, 4000)]),
    road(down, [(4000, 7000), (4000, 4000)]),
  ]
}

// The roads are the top, the right, the bottom and the left, in that order.
pub fn square(kind: RoadKind) -> List<Road> {
  corners = [(2000, 2000), (4000, 2000), (4000, 4000), (2000, 4000), (2000, 2000)]
  List.filled_by(4, i => road(kind, corners[i..i + 2]))
}

// The number of the stretch that a tap of the eraser would take.
pub fn road_at(roads: [Road], place: Vector) -> Size? {
  Rub.at(place, Network(roads)).stretches().keys().first()
}

pub type Strokes = List<(RoadKind, List<(Int, Int)>)>

pub fn sketched(strokes: Strokes) -> List<Road> {
  var roads = List<Road>()
  for (kind, corners) in strokes { roads = pen.draw(roads, through(corners), kind).roads }
  roads
}

type Wobble = Int where -300 <= it <= 300
type Column = Int where 0 <= it <= 7
type Row = Int where 0 <= it <= 5

// Corners lie near a coarse grid, so that strokes often overlap, graze and just miss each other.
pub data Corner { column: Column, row: Row, across: Wobble, down: Wobble }

pub table Tool | paves: RoadKind? {
  lane         | :lane
  avenue       | :avenue
  highway      | :highway
  eraser       | none
}

pub data Scribble { tool: Tool, from: Corner, to: Corner, more: List<Corner> } where more.size <= 4

// Where the grid lies. It's either packed into a corner of the mat, or spread from edge to edge.
pub table Area | x: Int | y: Int | column_width: Int | row_height: Int {
  top_left     | 0      | 0      | 1100              | 1100
  bottom_right | 14_400 | 9600   | -1100             | -1100
  whole_mat    | 0      | 0      | 2057              | 1920
}

pub data Scribbles { area: Area, strokes: List<Scribble> } where strokes.size <= 13

pub fn trail_of(scribble: Scribble, area: Area) -> List<Vector> {
  through(
    ([scribble.from, scribble.to] + scribble.more).map(
      corner => (
        area.x + corner.column * area.column_width + corner.across,
        area.y + corner.row * area.row_height + corner.down,
      )
    )
  )
}

// A stroke that's refused leaves the roads as they were.
pub fn after_scribble(roads: [Road], scribble: Scribble, area: Area) -> List<Road> {
  if scribble.tool.paves is some(kind) {
    return pen.draw(roads, trail_of(scribble, area), kind).roads catch _ { roads }
  }

  pen.erase(roads, rubbed_by(roads, scribble, area))
}

// The eraser only goes to the second corner, since a longer sweep would seldom leave anything.
pub fn rubbed_by(roads: [Road], scribble: Scribble, area: Area) -> Set<Size> {
  if scribble.tool != :eraser { return Set<Size>() }
  rubbed_along(Network(roads), trail_of(Scribble { ..scribble, more: [] }, area))
}

pub fn rubbed_along(network: Network, trail: [Vector]) -> Set<Size> {
  var rub = Rub.at(trail[0], network)
  for i in 1..trail.size { rub.sweep(trail[i - 1], trail[i], network) }
  rub.stretches()
}

pub fn scribbled(scribbles: Scribbles) -> List<Road> {
  var roads = List<Road>()
  for scribble in scribbles.strokes { roads = after_scribble(roads, scribble, scribbles.area) }
  roads
}

// The numbers of the roads that can be driven between. This asks the cars' own router, so as not to
// share a mistake with linking.stet.
pub fn drivable(network: Network) -> List<List<Size>> {
  router = Router(network)
  numbers = List.filled_by(network.roads.size, number => Size(number))
  var groups = List<List<Size>>()
  for first in numbers {
    if groups.any(group => group.has(first)) { continue }
    can_reach = router.reachable(2 * first)
    groups.push(numbers.filter(number => can_reach[2 * number] or can_reach[2 * number + 1]))
  }

  groups
}

// The places are 100 apart. A trimmed overshoot leaves some of them up to 520 from the street, and
// only a few may be further than that.
pub fn serves(roads: [Road], group: [Size], places: [Vector]) -> Bool {
  centers = group.map(number => Track(roads[number].line()))
  missed = places.filter(place => centers.all(center => center.approach(place).gap > 600.0))
  missed.size <= 8
    and missed.all(place => centers.any(center => center.approach(place).gap < 1000.0))
}

pub fn is_one_street(roads: [Road], trail: [Vector], kind: RoadKind) -> Bool {
  line = strokes.smoothed(trail, kind) else return true
  drivable(Network(roads)).any(group => serves(roads, group, line.points))
}

pub fn last_is_one_street(all: Strokes) -> Bool {
  (kind, corners) = all[all.size - 1]
  is_one_street(sketched(all), through(corners), kind)
}
