// All of a town's cars, each driving from one stop to the next by its quickest route.
import random { Rng }
import ./cars {
  Car, has_quickest_route, has_quickest_route_after_its_turn, is_bound_for_its_goal, is_fair_move,
  keeps_to_its_route,
}
import ./forwarding
import ./giving_way
import ./network { Address, Network }
import ./routes { Cost, Router, is_route }
import ./steering { Steering }
import ./town { Town }
import ./track { Pose }
import ./trips

part roadworks

const acceleration = 1100.0
const turning_speed = 520.0
const most_cars = 180

pub type Traffic {
  pub readonly router: Router,
  lines: Steering,
  stops: List<Address>,
  pub readonly fleet: List<Car> = [],
  rng: Rng = random.new(1),
  next_id: Int = 0,
}
  claim every car in @fleet { is_route(@router.network, car.way, car.legs) }
  claim every car in @fleet { is_bound_for_its_goal(car) }

pub fn Traffic.new(town: Town) -> Traffic {
  router = Router(town.network)
  lines = Steering(router)
  Traffic { stops: trips.stops(town, lines), router, lines }
}

// Takes up the stops of a town that has these same roads.
pub fn Traffic.call_at(edit self, town: Town) {
  require town.network.roads == @router.network.roads

  // No car moves, or changes its route.
  claim identical(@fleet, old @fleet)
    and identical(@router, old @router)
    and identical(@lines, old @lines)

  @stops = trips.stops(town, @lines)
}

pub fn Traffic.pose_of(self, car: Car) -> Pose { car.pose(@router.network, @lines) }

// What each way is expected to take, with the queues as they are now.
pub fn Traffic.costs(self) -> List<Cost> { trips.costs(@router.network, trips.queues(@fleet)) }

// Adds or removes cars, until there's one for each `spacing` of road.
pub fn Traffic.fill(edit self, spacing: F64) {
  wanted = @cars_wanted(spacing)
  if @fleet.size > wanted { @fleet.truncate(wanted) }
  @top_up(spacing)
}

fn Traffic.cars_wanted(self, spacing: F64) -> Size {
  length = @router.network.ways.sum(way => way.track.length()) / 2.0
  (length / spacing).ceil().to_int_clamped(0, most_cars)
}

// Adds any cars that are missing, and leaves the others as they are.
pub fn Traffic.top_up(edit self, spacing: F64) {
  wanted = @cars_wanted(spacing)
  while @fleet.size < wanted {
    way = @emptiest_way()
    span = @lines.spans[way]
    along = span.entry + span.length() * @rng.float()
    @fleet.push(Car {
      id: @next_id,
      way,
      along,
      goal: Address { way, along },
      rest: @rng.float() / 2.0,
    })

    @next_id += 1
  }
}

// While there are too many cars, one that's ready for its next trip leaves the mat instead.
pub fn Traffic.retire_spare_cars(edit self, spacing: F64) {
  wanted = @cars_wanted(spacing)
  while @fleet.size > wanted {
    _ = @fleet.remove(@fleet.find_where(car => car.rest is some(rest) and rest <= 0.0) else return)
  }
}

fn Traffic.emptiest_way(self) -> Size {
  var counts = List.filled(@lines.spans.size, 1.0)
  for car in @fleet { counts[car.way] += 1.0 }
  room = List.filled_by(counts.size, way => @router.network.ways[way].track.length() / counts[way])
  room.find(room.max() else 0.0) else panic("there are no roads")
}

pub fn Traffic.advance(edit self, seconds: F64) {
  // Cars change roads only at junctions, and never where one road bridges another.
  claim @fleet.size == old @fleet.size
    and every i, car in @fleet { is_fair_move(@router.network, (old @fleet)[i].way, car.way) }

  claim every i, car in @fleet {
    goes_on_with_its_trip((old @fleet)[i], car, @router.network, (old self).costs())
  }

  costs = @costs()
  rooms = giving_way.room_ahead(@fleet, @router.network, @lines)
  for i in 0..@fleet.size {
    if @fleet[i].rest is some(rest) and rest <= 0.0 and @may_pull_out(@fleet[i], -rest) {
      goal = trips.next_goal(@fleet[i].address(), @stops, @router, @lines, edit @rng)
      @fleet[i] = @sent_to(@fleet[i], goal, costs)
    } else {
      step(edit @fleet[i], seconds, rooms[i], @router, @lines)
    }
  }
}

// A car sets off by its quickest route, keeps to that, and only parks once it has driven every leg.
spec fn goes_on_with_its_trip(before: Car, after: Car, network: Network, costs: [Cost]) -> Bool {
  if before.is_parked() {
    after.is_parked() or has_quickest_route(after, network, costs)
  } else {
    keeps_to_its_route(before, after) and (before.legs.is_empty() or not after.is_parked())
  }
}

// A queue may never leave a gap, so a car only waits so long for one.
fn Traffic.may_pull_out(self, car: Car, waited: F64) -> Bool {
  waited >= giving_way.patience
    or @fleet.all(
      other => other.is_parked()
        or other.way != car.way
        or (other.along - car.along).abs() > giving_way.headway
    )
}

// The car with its quickest route to a goal. If there's none, it parks to think again.
fn Traffic.sent_to(self, car: Car, goal: Address, costs: [Cost]) -> Car {
  claim identical(result, Car { ..car, goal: result.goal, legs: result.legs, rest: result.rest })
  claim is_route(@router.network, result.way, result.legs)
  claim if result.is_parked() {
    routes.is_out_of_reach(@router.network, costs, car.way, goal.way)
  } else {
    identical(result.goal, goal) and has_quickest_route(result, @router.network, costs)
  }

  if goal.way == car.way and goal.along > car.along {
    return Car { ..car, goal, legs: [], rest: none }
  }

  match @router.quickest(costs, car.way, goal.way) {
    some(legs) => Car { ..car, goal, legs, rest: none }
    none => Car { ..car, goal: car.address(), legs: [], rest: 0.5 }
  }
}

fn step(edit car: Car, seconds: F64, room: F64, router: Router, lines: Steering) {
  proved require is_route(router.network, car.way, car.legs)

  claim is_route(router.network, car.way, car.legs)
  claim is_fair_move(router.network, old car.way, car.way)

  if car.rest is some(rest) {
    (car.rest, car.speed, car.is_queuing) = (rest - seconds, 0.0, false)
    car.pulled_over = min(car.pulled_over + 4.0 * seconds, 1.0)
    return
  }

  to_goal = if car.legs.is_empty() { max(car.goal.along - car.along, 0.0) } else { F64.infinity() }
  free = min(room, to_goal)
  braking = 90.0 + 5.0 * free
  car.speed = min(car.speed + acceleration * seconds, min(top_speed(car, router, lines), braking))
  car.is_queuing = room < 20.0
  car.stood = if room == 0.0 { car.stood + seconds } else { 0.0 }
  car.pulled_over = max(car.pulled_over - 3.0 * seconds, 0.0)
  if car.is_queuing and car.along > lines.spans[car.way].stop_line - giving_way.headway {
    car.waited += seconds
  }

  if to_goal < 1.0 { (car.rest, car.waited) = (1.0 + F64(car.id % 4) / 2.0, 0.0) }
  car.drive(min(car.speed * seconds, free), router.network, lines)
}

// A car slows down for a turn, and some drivers are a little slower than others.
fn top_speed(car: Car, router: Router, lines: Steering) -> F64 {
  way = router.network.ways[car.way]
  cruising = way.kind.speed * (1.0 - F64(car.id % 5) * 0.03)
  if router.network.junctions[way.to].kind == :bridge { return cruising }
  min(cruising, turning_speed + 2.0 * max(lines.spans[car.way].stop_line - car.along, 0.0))
}

// For each road, how many cars are driving on it or have it ahead of them.
pub fn Traffic.demand(self) -> List<Int> {
  var counts = List.filled(@router.network.roads.size, 0)
  for car in @fleet {
    for road in car.roads_ahead() { counts[road] += 1 }
  }

  counts
}
