// The lines that cars follow: down the right of each way, and through each turn.
import math { pi }
import ./junctions
import ./network { Junction, Network, Way, way_back }
import ./routes { Router, Turn }
import ./strokes
import ./track { Pose, Track }
import ./vector { Vector }

// A turn that began further than this from its junction could cut across the grass.
const widest_turn = 340.0

// A car joins a way this far along it, and starts its next turn at the stop line.
pub data Span { entry: F64, stop_line: F64 }

pub fn Span.length(self) -> F64 { @stop_line - @entry }

pub type Steering { pub readonly spans: List<Span>, turns: Map<Turn, Track> }

pub fn Steering.new(router: Router) -> Steering {
  network = router.network
  spans = List.filled_by(network.ways.size, way => Span {
    entry: turning_room(network, way),
    stop_line: network.ways[way].track.length() - turning_room(network, way_back(way)),
  })

  Steering { turns: Map.of(router.turns, turn => (turn, path_of(turn, network, spans))), spans }
}

pub fn Steering.through(self, from: Size, onto: Size) -> read Track {
  @turns.get(Turn { from, onto }) else panic("a car is taking a turn that isn't allowed")
}

// `aside` is how far a car has pulled over from the middle of its side of the road.
pub fn driving_pose(way: Way, along: F64, aside: F64 = 0.0) -> Pose {
  place = way.track.place_beside(along, F64(way.kind.half_width) / 2.0 + aside)
  Pose { ..way.track.pose_at(along), place }
}

// Whether a way starts at a bridge that its road goes through with no need to steer.
fn sails_through(network: Network, way: Size) -> Bool {
  (junction, own) = (network.junctions[network.ways[way].from], network.ways[way].first_arm)
  junction.kind == :bridge
    and junction.arms.any(
      arm => junctions.is_straight_on(junction.arms, own, arm)
        and junctions.angle_between(own, arm) >= junctions.nearly_straight
    )
}

fn turning_room(network: Network, way: Size) -> F64 {
  if sails_through(network, way) { return 0.0 }
  min(min(network.mouth(way), widest_turn) + 70.0, network.ways[way].track.length() * 0.45)
}

fn path_of(turn: Turn, network: Network, spans: [Span]) -> Track {
  from = driving_pose(network.ways[turn.from], spans[turn.from].stop_line)
  to = driving_pose(network.ways[turn.onto], spans[turn.onto].entry)
  junction = network.junctions[network.ways[turn.from].to]
  match junction.kind {
    :bridge if sails_through(network, turn.onto) => Track([to.place, to.place])
    :bridge | :bend | :crossing => sweep(from, to)
    :roundabout | :dead_end => circling(junction, from.place, to.place)
  }
}

fn sweep(from: Pose, to: Pose) -> Track {
  reach = from.place.distance_to(to.place) * 0.3
  (first, second) = (from.place + from.heading * reach, to.place - to.heading * reach)
  middle = first.toward(second, 0.5)
  Track(track.curve(from.place, first, middle) + track.curve(middle, second, to.place)[1..])
}

// Cars keep right, so they go counterclockwise, which on the screen is toward smaller angles.
fn circling(junction: Junction, from: Vector, to: Vector) -> Track {
  center = junction.point.vector()
  radius = F64(junction.radius - if junction.kind == :roundabout { 80 } else { 50 })
  start = (from - center).angle()
  arc = (start - (to - center).angle()).floor_mod(2.0 * pi)
  steps = (arc / 0.3).to_int_clamped(2, 30)

  var line: List<Vector> = [from]
  for i in 1..steps {
    line.push(center + Vector.at_angle(start - arc * F64(i) / F64(steps)) * radius)
  }

  line.push(to)
  Track(strokes.relaxed(line))
}
