// How a town's roads connect, and which turns a car may take.
import ./junctions { Arm, JunctionKind }
import ./mat { Point }
import ./roads { Road, RoadKind }
import ./track { Track }

// One direction of one road, from a junction to a junction. Road n has ways 2n and 2n + 1.
pub data Way { kind: RoadKind, track: Track, from: Size, to: Size, first_arm: Arm, last_arm: Arm }

pub fn way_back(way: Size) -> Size {
  if way % 2 == 0 { way + 1 } else { way - 1 }
}

pub fn road_of(way: Size) -> Size { way / 2 }

// `exits` has the way that leaves by each arm. Both lists go clockwise.
pub type Junction {
  pub readonly point: Point,
  pub readonly arms: List<Arm>,
  pub readonly exits: List<Size>,
  pub readonly kind: JunctionKind,
  pub readonly radius: Radius,
}
  claim @kind == junctions.kind_of(@arms)

fn Junction.new(point: Point, exits: [Size], ways: [Way]) -> Junction {
  in_order = exits.sorted_by(exit => ways[exit].first_arm.bearing)
  arms = in_order.map(exit => ways[exit].first_arm)
  kind = junctions.kind_of(arms)
  Junction { point, kind, radius: radius_of(kind, arms), arms, exits: in_order }
}

// How far a junction's own asphalt reaches from its middle.
pub type Radius = Int where 0 <= it <= 400

fn radius_of(kind: JunctionKind, arms: [Arm]) -> Radius {
  widest = arms.map(arm => arm.kind.half_width).max() else 0
  match kind {
    :roundabout => widest + 150
    :dead_end => widest + 30
    :bend | :crossing | :bridge => widest
  }
}

// Whether an arm is part of the upper road of a bridge, which is the wider of the two.
pub fn Junction.is_raised(self, arm: Size) -> Bool {
  if @kind != :bridge { return false }
  upper = if @arms[0].kind.half_width >= @arms[1].kind.half_width { 0 } else { 1 }
  arm % 2 == upper
}

pub type Network {
  pub readonly roads: List<Road>,
  pub readonly ways: List<Way>,
  pub readonly junctions: List<Junction>,
}

pub fn Network.new(take roads: List<Road>) -> Network {
  claim result.roads == old roads

  var numbers = Map<Point, Size>(), ways = List<Way>()
  for road in roads {
    ways.push(way_along(road, edit numbers))
    ways.push(way_along(road.reversed(), edit numbers))
  }

  var exits = List.filled(numbers.size, List<Size>())
  for number, way in ways { exits[way.from].push(number) }
  Network { junctions: numbers.map((point, n) => Junction(point, exits[n], ways)), roads, ways }
}

// Each end that hasn't been seen before gets the next junction's number.
fn way_along(road: Road, edit numbers: Map<Point, Size>) -> Way {
  Way {
    kind: road.kind,
    track: Track(road.line()),
    from: number_of(road.start(), edit numbers),
    to: number_of(road.end(), edit numbers),
    first_arm: junctions.arm_of(road),
    last_arm: junctions.arm_of(road.reversed()),
  }
}

fn number_of(point: Point, edit numbers: Map<Point, Size>) -> Size {
  next = numbers.size
  numbers.get_or_insert(point, next)
}

pub fn Network.count(self, kind: JunctionKind) -> Int {
  @junctions.count(junction => junction.kind == kind)
}

// How far along a way it gets clear of the junction that it starts at, and of the other roads
// there.
pub fn Network.mouth(self, way: Size) -> F64 {
  junction = @junctions[@ways[way].from]
  var reach = F64(junction.radius)
  for exit in junction.exits {
    if exit != way {
      reach = max(reach, overlap(@ways[way].first_arm, @ways[exit].first_arm))
    }
  }

  min(reach, @ways[way].track.length() * 0.45)
}

// How far along one arm its edge is still on another.
fn overlap(own: Arm, other: Arm) -> F64 {
  angle = F64(junctions.angle_between(own, other).clamp(20, 90)).to_radians()
  (F64(other.kind.half_width) + F64(own.kind.half_width) * angle.cos()) / angle.sin()
}

// How much of a way's start is the deck of a bridge. It's none for a way that starts on the ground.
pub fn Network.deck_length(self, way: Size) -> F64? {
  junction = @junctions[@ways[way].from]
  if junction.is_raised(try junction.exits.find(way)) {
    min(@mouth(way) + 150.0, @ways[way].track.length() * 0.55)
  } else {
    none
  }
}

// Whether a car at the end of one way may go on to another.
pub fn Network.allows(self, from: Size, onto: Size) -> Bool {
  // It never jumps to a road that starts somewhere else.
  claim if result {
    from < @ways.size and onto < @ways.size and @ways[from].to == @ways[onto].from
  }

  // At a bridge it stays on the road that it's on.
  claim if result and @junctions[@ways[from].to].kind == :bridge {
    junctions.is_straight_on(
      @junctions[@ways[from].to].arms,
      @ways[from].last_arm,
      @ways[onto].first_arm,
    )
  }

  arriving = @ways.get(from) else return false
  leaving = @ways.get(onto) else return false
  junction = @junctions.get(arriving.to) else return false
  if leaving.from != arriving.to { return false }
  match junction.kind {
    :bridge => junctions.is_straight_on(junction.arms, arriving.last_arm, leaving.first_arm)
    :bend | :crossing => road_of(onto) != road_of(from) or onto == from
    :dead_end | :roundabout => true
  }
}
