// One toy car, and how it moves along its route.
import ./giving_way
import ./junctions
import ./network { Address, Network, road_of, way_back }
import ./routes { Cost, is_route }
import ./steering { Steering }
import ./track { Pose }

pub data Car {
  key id: Int,
  way: Size,
  along: F64,             // Past the way's stop line, this goes on counting through the turn.
  legs: List<Size> = [],  // The ways that it has still to drive after this one.
  goal: Address,
  speed: F64 = 0.0,
  is_queuing: Bool = false,
  rest: F64? = none,       // While it's parked, the seconds until it sets off.
  waited: F64 = 0.0,       // The seconds that it has spent at this junction.
  stood: F64 = 0.0,        // The seconds that it has been held up just where it is.
  pulled_over: F64 = 0.0,  // From 0 on the road to 1 at the curb.
}

// Nothing else takes a car from one way to another.
pub fn Car.drive(edit self, distance: F64, network: Network, lines: Steering) {
  proved require is_route(network, @way, @legs)

  claim is_route(network, @way, @legs)
  claim is_fair_move(network, old @way, @way)
  claim keeps_to_its_route(old self, self) and @is_parked() == (old self).is_parked()

  @along += distance
  next = @legs.first() else return
  overrun = @along - @turn_end(lines)
  if overrun < 0.0 { return }

  @way = next
  _ = @legs.remove(0)

  // A car that pushes in mustn't land ahead of those that pushed in before it.
  carried = if @waited >= giving_way.patience { 0.0 } else { overrun }
  @along = min(lines.spans[next].entry + carried, lines.spans[next].stop_line)
  @waited = 0.0
}

// A car stays on its way, or takes one that starts where that ends. If there's a bridge there, it's
// the same road going straight on.
pub spec fn is_fair_move(network: Network, from: Size, to: Size) -> Bool {
  if from == to { return true }
  left = network.ways.get(from) else return false
  taken = network.ways.get(to) else return false
  junction = network.junctions.get(left.to) else return false
  taken.from == left.to
    and (junction.kind != :bridge
      or junctions.is_straight_on(junction.arms, left.last_arm, taken.first_arm))
}

// The car has the same goal, and has either stayed on its way or taken its next leg.
pub spec fn keeps_to_its_route(before: Car, after: Car) -> Bool {
  identical(after.goal, before.goal)
    and ((after.way == before.way and after.legs == before.legs)
      or (before.legs.first() == after.way and after.legs == before.legs[1..]))
}

// A car drives straight to a goal that's ahead on its own way, and by the quickest legs to any
// other.
pub spec fn has_quickest_route(car: Car, network: Network, costs: [Cost]) -> Bool {
  if car.goal.way == car.way and car.goal.along > car.along {
    car.legs.is_empty()
  } else {
    routes.is_quickest(network, costs, car.way, car.goal.way, car.legs)
  }
}

// The first leg is the one that it's turning into, and the rest are the quickest from there.
pub spec fn has_quickest_route_after_its_turn(car: Car, network: Network, costs: [Cost]) -> Bool {
  next = car.legs.first() else return false
  if next == car.goal.way {
    car.legs.size == 1
  } else {
    routes.is_quickest(network, costs, next, car.goal.way, car.legs[1..])
  }
}

pub spec fn is_bound_for_its_goal(car: Car) -> Bool {
  car.is_parked() or (car.legs.last() else car.way) == car.goal.way
}

// The value of `along` at which the car reaches its next way.
pub fn Car.turn_end(self, lines: Steering) -> F64 {
  stop_line = lines.spans[@way].stop_line
  if @legs.first() is some(next) {
    stop_line + lines.through(@way, next).length()
  } else {
    stop_line
  }
}

// The roads that the rest of its trip uses, counting the one that it's on.
pub fn Car.roads_ahead(self) -> Set<Size> {
  if @is_parked() { Set<Size>() } else { Set.of(@legs.map(road_of) + [road_of(@way)]) }
}

pub fn Car.address(self) -> Address { Address { way: @way, along: @along } }
pub fn Car.is_parked(self) -> Bool { @rest is not none }
pub fn Car.is_turning(self, lines: Steering) -> Bool { @along > lines.spans[@way].stop_line }

pub fn Car.pose(self, network: Network, lines: Steering) -> Pose {
  if @is_turning(lines) and @legs.first() is some(next) {
    return lines.through(@way, next).pose_at(@along - lines.spans[@way].stop_line)
  }

  way = network.ways[@way]
  steering.driving_pose(way, @along, aside: @pulled_over * (F64(way.kind.half_width) / 2.0 + 35.0))
}

// Whether any of the car is on the deck of a bridge.
pub fn Car.is_raised(self, network: Network) -> Bool {
  to_go = network.ways[@way].track.length() - @along
  (network.deck_length(@way) is some(behind) and @along < behind + 100.0)
    or (network.deck_length(way_back(@way)) is some(ahead) and to_go < ahead + 100.0)
}
