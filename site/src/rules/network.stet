// How a town's roads connect, and which turns a car may take.
import ./junctions { Arm, JunctionKind }
import ./mat { Point }
import ./roads { Road, RoadKind }
import ./track { Track }

// One direction of one road, from a junction to a junction.
pub data Way { kind: RoadKind, track: Track, from: Size, to: Size, first_arm: Arm, last_arm: Arm }

// A place at the right-hand curb of a way.
pub data Address { way: Size, along: F64 }

// Road n has ways 2n and 2n + 1. Outside this file, only claims and tests rely on that.
pub fn road_of(way: Size) -> Size { way / 2 }

// The way that follows a road's points in their own order.
pub fn way_forward(road: Size) -> Size { 2 * road }

pub fn way_back(way: Size) -> Size {
  if way % 2 == 0 { way + 1 } else { way - 1 }
}

pub fn ways_of(road: Size) -> [Size; 2] { [way_forward(road), way_back(way_forward(road))] }

// The way that runs in the same direction, once its road has been given another number.
pub fn renumbered(way: Size, road: Size) -> Size { way_forward(road) + way % 2 }

// `exits` has the way that leaves by each arm. Both lists go clockwise.
pub type Junction {
  pub readonly point: Point,
  pub readonly arms: List<Arm>,
  pub readonly exits: List<Size>,
  pub readonly kind: JunctionKind,
  pub readonly radius: Radius,
}
  claim @kind == junctions.kind_of(@arms)
  claim every i in 1..@arms.size { @arms[i - 1].bearing <= @arms[i].bearing }

fn Junction.new(point: Point, exits: [Size], ways: [Way]) -> Junction {
  claim result.point == point and is_permutation(result.exits, exits)
  claim has_arms_of(result, ways)

  in_order = exits.sorted_by(exit => ways[exit].first_arm.bearing)
  arms = in_order.map(exit => ways[exit].first_arm)
  kind = junctions.kind_of(arms)
  Junction { point, kind, radius: radius_of(kind, arms), arms, exits: in_order }
}

// How far a junction's own asphalt reaches from its middle.
pub type Radius = Int where 0 <= it <= 400

fn radius_of(kind: JunctionKind, arms: [Arm]) -> Radius {
  widest = arms.map(arm => arm.kind.half_width).max() else 0
  match kind {
    :roundabout => widest + 150
    :dead_end => widest + 30
    :bend | :crossing | :bridge => widest
  }
}

// How much of that is drawn. An avenue that ends at a lane mustn't bulge out of the lane's far
// side.
pub fn Junction.paved_radius(self) -> Radius {
  if @kind != :crossing { return @radius }
  @arms.map(arm => arm.kind.half_width).sorted()[@arms.size - 2]
}

// A pointer that's within this of a junction's middle is taken to be at the junction.
pub fn Junction.reach(self) -> F64 { F64(@radius + 150) }

// Whether an arm is part of the upper road of a bridge, which is the wider of the two.
pub fn Junction.is_raised(self, arm: Size) -> Bool {
  if @kind != :bridge { return false }
  upper = if @arms[0].kind.half_width >= @arms[1].kind.half_width { 0 } else { 1 }
  arm % 2 == upper
}

pub type Network {
  pub readonly roads: List<Road>,
  pub readonly ways: List<Way>,
  pub readonly junctions: List<Junction>,
}
  // Each road has a way in each direction, from the junction at one end to the one at the other.
  claim @ways.size == 2 * @roads.size
  claim every number, way in @ways { follows(way, @roads[number / 2], number % 2 == 1) }
  claim every number, way in @ways {
    way.from < @junctions.size
      and @junctions[way.from].point == start_of(@roads, number)
      and way.to < @junctions.size
      and @junctions[way.to].point == end_of(@roads, number)
  }
  // All the ends at one point share one junction.
  claim every later in 0..@junctions.size {
    every earlier in 0..later { @junctions[earlier].point != @junctions[later].point }
  }
  // A junction has one exit and one arm for each way that starts there, and no others.
  claim every number, junction in @junctions {
    is_permutation(junction.exits, ways_from(@ways, number)) and has_arms_of(junction, @ways)
  }

// A road's points, counted from its start or, going back, from its end.
spec fn point_of(road: Road, is_back: Bool, nth: Int) -> Point {
  require 0 <= nth < road.points.size

  road.points[if is_back { road.points.size - 1 - nth } else { nth }]
}

pub spec fn start_of(roads: [Road], way: Int) -> Point? {
  point_of(try roads.get(way / 2), way % 2 == 1, 0)
}

pub spec fn end_of(roads: [Road], way: Int) -> Point? {
  point_of(try roads.get(way / 2), way % 2 == 0, 0)
}

pub spec fn arm_at(road: Road, is_back: Bool) -> Arm {
  ahead = point_of(road, is_back, min(2, road.points.size - 1))
  Arm { kind: road.kind, bearing: junctions.bearing(point_of(road, is_back, 0), ahead) }
}

spec fn follows(way: Way, road: Road, is_back: Bool) -> Bool {
  way.kind == road.kind
    and way.first_arm == arm_at(road, is_back)
    and way.last_arm == arm_at(road, not is_back)
    and way.track.points.size == road.points.size
    and every nth, place in way.track.points {
      identical(place, point_of(road, is_back, nth).vector())
    }
}

pub spec fn ways_from(ways: [Way], junction: Int) -> [Int] {
  range_list(0, ways.size).filter(number => ways.get(number)?.from == junction)
}

spec fn has_arms_of(junction: Junction, ways: [Way]) -> Bool {
  junction.arms.size == junction.exits.size and every i, exit in junction.exits {
    exit < ways.size and junction.arms[i] == ways[exit].first_arm
  }
}

pub fn Network.new(take roads: List<Road>) -> Network {
  claim result.roads == old roads

  var numbers = Map<Point, Size>(), ways = List<Way>()
  for done, road in roads {
    invariant ways.size == 2 * done and is_numbered(numbers)
    invariant every number, way in ways { follows(way, roads[number / 2], number % 2 == 1) }
    invariant every number, way in ways {
      way.from < numbers.size
        and numbers.entry_list()[way.from].key == start_of(roads, number)
        and way.to < numbers.size
        and numbers.entry_list()[way.to].key == end_of(roads, number)
    }

    ways.push(way_along(road, edit numbers))
    ways.push(way_along(road.reversed(), edit numbers))
  }

  Network { junctions: junctions_at(numbers.keys(), ways), roads, ways }
}

fn junctions_at(points: [Point], ways: [Way]) -> List<Junction> {
  claim result.size == points.size
  claim every number, junction in result {
    junction.point == points[number]
      and is_permutation(junction.exits, ways_from(ways, number))
      and has_arms_of(junction, ways)
  }

  var exits = List.filled(points.size, List<Size>())
  for number, way in ways {
    invariant every n, found in exits {
      found == range_list(0, number).filter(it => ways.get(it)?.from == n)
    }

    exits[way.from].push(number)
  }

  List.filled_by(points.size, n => Junction(points[n], exits[n], ways))
}

spec fn is_numbered(numbers: Map<Point, Size>) -> Bool {
  every i, entry in numbers.entry_list() { entry.value == i }
}

// Each end that hasn't been seen before gets the next junction's number.
fn way_along(road: Road, edit numbers: Map<Point, Size>) -> Way {
  proved require is_numbered(numbers)

  Way {
    kind: road.kind,
    track: road.center(),
    from: number_of(road.start(), edit numbers),
    to: number_of(road.end(), edit numbers),
    first_arm: junctions.arm_of(road),
    last_arm: junctions.arm_of(road.reversed()),
  }
}

fn number_of(point: Point, edit numbers: Map<Point, Size>) -> Size {
  proved require is_numbered(numbers)

  claim is_numbered(numbers) and result < numbers.size and numbers.entry_list()[result].key == point
  claim numbers.size >= (old numbers).size
    and every i, entry in (old numbers).entry_list() { numbers.entry_list()[i] == entry }

  next = numbers.size
  numbers.get_or_insert(point, next)
}

pub fn Network.count(self, kind: JunctionKind) -> Int {
  @junctions.count(junction => junction.kind == kind)
}

// A lane or an avenue closes a loop if others already connect its two ends.
pub fn Network.has_a_loop_of_streets(self) -> Bool {
  var groups = List<Size>.filled_by(@junctions.size, number => number)
  for road in 0..@roads.size {
    way = @ways[way_forward(road)]
    if way.kind == :highway { continue }
    (one, other) = (groups[way.from], groups[way.to])
    if one == other { return true }
    groups = groups.map(group => if group == one { other } else { group })
  }

  false
}

// How far along a way it gets clear of the junction that it starts at, and of the other roads
// there.
pub fn Network.mouth(self, way: Size) -> F64 {
  junction = @junctions[@ways[way].from]
  var reach = F64(junction.radius)
  for exit in junction.exits {
    if exit != way {
      reach = max(reach, overlap(@ways[way].first_arm, @ways[exit].first_arm))
    }
  }

  min(reach, @ways[way].track.length() * 0.45)
}

// How far along one arm its edge is still on another.
fn overlap(own: Arm, other: Arm) -> F64 {
  angle = F64(junctions.angle_between(own, other).clamp(20, 90)).to_radians()
  (F64(other.kind.half_width) + F64(own.kind.half_width) * angle.cos()) / angle.sin()
}

// How much of a way's start is the deck of a bridge. It's none for a way that starts on the ground.
pub fn Network.deck_length(self, way: Size) -> F64? {
  if not @starts_raised(way) { return none }
  min(@mouth(way) + 150.0, @ways[way].track.length() * 0.55)
}

pub fn Network.starts_raised(self, way: Size) -> Bool {
  junction = @junctions[@ways[way].from]
  junction.exits.find(way) is some(arm) and junction.is_raised(arm)
}

// Whether a car at the end of one way may go on to another.
pub fn Network.allows(self, from: Size, onto: Size) -> Bool {
  // It never jumps to a road that starts somewhere else.
  claim if result {
    from < @ways.size and onto < @ways.size and @ways[from].to == @ways[onto].from
  }

  // At a bridge it stays on the road that it's on.
  claim if result and @junctions[@ways[from].to].kind == :bridge {
    junctions.is_straight_on(
      @junctions[@ways[from].to].arms,
      @ways[from].last_arm,
      @ways[onto].first_arm,
    )
  }

  // Nothing else is forbidden, apart from turning back.
  claim if from < @ways.size and onto < @ways.size and @ways[from].to == @ways[onto].from {
    ahead = @junctions[@ways[from].to]
    if ahead.kind == :bridge {
      result == junctions.is_straight_on(ahead.arms, @ways[from].last_arm, @ways[onto].first_arm)
    } else {
      result or (onto == way_back(from) and ahead.kind is :bend | :crossing)
    }
  }

  arriving = @ways.get(from) else return false
  leaving = @ways.get(onto) else return false
  junction = @junctions.get(arriving.to) else return false
  if leaving.from != arriving.to { return false }
  match junction.kind {
    :bridge => junctions.is_straight_on(junction.arms, arriving.last_arm, leaving.first_arm)
    :bend | :crossing => road_of(onto) != road_of(from) or onto == from
    :dead_end | :roundabout => true
  }
}
