// All of a town's cars, each driving from one stop to the next by its quickest route.
import random { Rng }
import ./cars {
  Car, has_quickest_route, has_quickest_route_after_its_turn, is_bound_for_its_goal, is_fair_move,
  keeps_to_its_route,
}
import ./forwarding
import ./giving_way
import ./lots { Address }
import ./network { Network }
import ./routes { Cost, Router, is_route }
import ./steering { Steering }
import ./town { Town }
import ./track { Pose }
import ./trips

const acceleration = 1100.0
const turning_speed = 520.0
const most_cars = 180

pub type Traffic {
  pub readonly router: Router,
  lines: Steering,
  stops: List<Address>,
  pub readonly fleet: List<Car> = [],
  rng: Rng = random.new(1),
  next_id: Int = 0,
}
  claim every car in @fleet { is_route(@router.network, car.way, car.legs) }
  claim every car in @fleet { is_bound_for_its_goal(car) }

pub fn Traffic.new(town: Town) -> Traffic {
  router = Router(town.network)
  lines = Steering(router)
  Traffic { stops: trips.stops(town, lines), router, lines }
}

// Takes up the stops of a town that has these same roads.
pub fn Traffic.call_at(edit self, town: Town) {
  require town.network.roads == @router.network.roads

  // No car moves, or changes its route.
  claim identical(@fleet, old @fleet)
    and identical(@router, old @router)
    and identical(@lines, old @lines)

  @stops = trips.stops(town, @lines)
}

pub fn Traffic.pose_of(self, car: Car) -> Pose { car.pose(@router.network, @lines) }

// What each way is expected to take, with the queues as they are now.
pub fn Traffic.costs(self) -> List<Cost> { trips.costs(@router.network, trips.queues(@fleet)) }

// Adds or removes cars, until there's one for each `spacing` of road.
pub fn Traffic.fill(edit self, spacing: F64) {
  wanted = @cars_wanted(spacing)
  if @fleet.size > wanted { @fleet.truncate(wanted) }
  @top_up(spacing)
}

fn Traffic.cars_wanted(self, spacing: F64) -> Size {
  length = @router.network.ways.sum(way => way.track.length()) / 2.0
  (length / spacing).ceil().to_int_clamped(0, most_cars)
}

// Adds any cars that are missing, and leaves the others as they are.
pub fn Traffic.top_up(edit self, spacing: F64) {
  wanted = @cars_wanted(spacing)
  while @fleet.size < wanted {
    way = @emptiest_way()
    span = @lines.spans[way]
    along = span.entry + span.length() * @rng.float()
    @fleet.push(Car {
      id: @next_id,
      way,
      along,
      goal: Address { way, along },
      rest: @rng.float() / 2.0,
    })

    @next_id += 1
  }
}

// While there are too many cars, one that's ready for its next trip leaves the mat instead.
pub fn Traffic.retire_spare_cars(edit self, spacing: F64) {
  wanted = @cars_wanted(spacing)
  while @fleet.size > wanted {
    _ = @fleet.remove(@fleet.find_where(car => car.rest is some(rest) and rest <= 0.0) else return)
  }
}

fn Traffic.emptiest_way(self) -> Size {
  var counts = List.filled(@lines.spans.size, 1.0)
  for car in @fleet { counts[car.way] += 1.0 }
  room = List.filled_by(counts.size, way => @router.network.ways[way].track.length() / counts[way])
  room.find(room.max() else 0.0) else panic("there are no roads")
}

pub fn Traffic.advance(edit self, seconds: F64) {
  // Cars change roads only at junctions, and never where one road bridges another.
  claim @fleet.size == old @fleet.size
    and every i, car in @fleet { is_fair_move(@router.network, (old @fleet)[i].way, car.way) }

  claim every i, car in @fleet {
    goes_on_with_its_trip((old @fleet)[i], car, @router.network, (old self).costs())
  }

  costs = @costs()
  rooms = giving_way.room_ahead(@fleet, @router.network, @lines)
  for i in 0..@fleet.size {
    if @fleet[i].rest is some(rest) and rest <= 0.0 and @may_pull_out(@fleet[i], -rest) {
      goal = trips.next_goal(@fleet[i].address(), @stops, @router, @lines, edit @rng)
      @fleet[i] = @sent_to(@fleet[i], goal, costs)
    } else {
      step(edit @fleet[i], seconds, rooms[i], @router, @lines)
    }
  }
}

// A car sets off by its quickest route, keeps to that, and only parks once it has driven every leg.
spec fn goes_on_with_its_trip(before: Car, after: Car, network: Network, costs: [Cost]) -> Bool {
  if before.is_parked() {
    after.is_parked() or has_quickest_route(after, network, costs)
  } else {
    keeps_to_its_route(before, after) and (before.legs.is_empty() or not after.is_parked())
  }
}

// A queue may never leave a gap, so a car only waits so long for one.
fn Traffic.may_pull_out(self, car: Car, waited: F64) -> Bool {
  waited >= giving_way.patience
    or @fleet.all(
      other => other.is_parked()
        or other.way != car.way
        or (other.along - car.along).abs() > giving_way.headway
    )
}

// The car with its quickest route to a goal. If there's none, it parks to think again.
fn Traffic.sent_to(self, car: Car, goal: Address, costs: [Cost]) -> Car {
  claim identical(result, Car { ..car, goal: result.goal, legs: result.legs, rest: result.rest })
  claim is_route(@router.network, result.way, result.legs)
  claim if result.is_parked() {
    routes.is_out_of_reach(@router.network, costs, car.way, goal.way)
  } else {
    identical(result.goal, goal) and has_quickest_route(result, @router.network, costs)
  }

  if goal.way == car.way and goal.along > car.along {
    return Car { ..car, goal, legs: [], rest: none }
  }

  match @router.quickest(costs, car.way, goal.way) {
    some(legs) => Car { ..car, goal, legs, rest: none }
    none => Car { ..car, goal: car.address(), legs: [], rest: 0.5 }
  }
}

fn step(edit car: Car, seconds: F64, room: F64, router: Router, lines: Steering) {
  proved require is_route(router.network, car.way, car.legs)

  claim is_route(router.network, car.way, car.legs)
  claim is_fair_move(router.network, old car.way, car.way)

  if car.rest is some(rest) {
    (car.rest, car.speed, car.is_queuing) = (rest - seconds, 0.0, false)
    car.pulled_over = min(car.pulled_over + 4.0 * seconds, 1.0)
    return
  }

  to_goal = if car.legs.is_empty() { max(car.goal.along - car.along, 0.0) } else { F64.infinity() }
  free = min(room, to_goal)
  braking = 90.0 + 5.0 * free
  car.speed = min(car.speed + acceleration * seconds, min(top_speed(car, router, lines), braking))
  car.is_queuing = room < 20.0
  car.stood = if room == 0.0 { car.stood + seconds } else { 0.0 }
  car.pulled_over = max(car.pulled_over - 3.0 * seconds, 0.0)
  if car.is_queuing and car.along > lines.spans[car.way].stop_line - giving_way.headway {
    car.waited += seconds
  }

  if to_goal < 1.0 { (car.rest, car.waited) = (1.0 + F64(car.id % 4) / 2.0, 0.0) }
  car.drive(min(car.speed * seconds, free), router.network, lines)
}

// A car slows down for a turn, and some drivers are a little slower than others.
fn top_speed(car: Car, router: Router, lines: Steering) -> F64 {
  way = router.network.ways[car.way]
  cruising = way.kind.speed * (1.0 - F64(car.id % 5) * 0.03)
  if router.network.junctions[way.to].kind == :bridge { return cruising }
  min(cruising, turning_speed + 2.0 * max(lines.spans[car.way].stop_line - car.along, 0.0))
}

// The same cars in a town whose roads have changed. Each carries on from where it is, by the route
// that's now quickest, unless its road has gone. One that's turning finishes its turn first, or
// starts it again if the turn itself has changed.
pub fn Traffic.moved_to(self, town: Town) -> Traffic {
  claim every car in result.fleet { is_well_routed(car, result, result.costs()) }

  var moved = Traffic { ..Traffic(town), rng: @rng, next_id: @next_id }, placed = List<Car>()
  for car in @fleet {
    invariant every it in placed { has_only_its_turn(it, moved) }

    here = moved.address_like(trips.on_the_straight(car.address(), @lines), @router) else continue
    goal = moved.address_like(car.goal, @router) else here
    (along, legs) = moved.turn_like(car, here.way, self) else (here.along, [])
    placed.push(Car { ..car, way: here.way, along, legs, goal })
  }

  costs = trips.costs(moved.router.network, trips.queues(placed))
  moved.fleet = placed.map(car => moved.rerouted(car, costs))
  prove trips.queues(moved.fleet) == trips.queues(placed)
  moved
}

spec fn is_well_routed(car: Car, traffic: Traffic, costs: [Cost]) -> Bool {
  network = traffic.router.network
  car.is_parked()
    or has_quickest_route(car, network, costs)
    or (car.is_turning(traffic.lines) and has_quickest_route_after_its_turn(car, network, costs))
}

// The car has no legs, or just the one that it's turning into.
spec fn has_only_its_turn(car: Car, traffic: Traffic) -> Bool {
  next = car.legs.first() else return true
  car.legs.size == 1
    and car.is_turning(traffic.lines)
    and traffic.router.network.allows(car.way, next)
}

// If a car is in a turn that's still here, at the end of `way`, this gives how far along the car
// now is, and the one leg that it has to drive.
fn Traffic.turn_like(self, car: Car, way: Size, other: Traffic) -> (F64, List<Size>)? {
  if not car.is_turning(other.lines) { return none }
  next = try car.legs.first()
  entry = Address { way: next, along: other.lines.spans[next].entry }
  onto = (try @address_like(entry, other.router)).way
  if not @router.network.allows(way, onto) { return none }
  if not @lines.through(way, onto).lies_on(other.lines.through(car.way, next)) { return none }

  // The stop line is in the same place, but the way may now start somewhere else.
  stop_line = @lines.spans[way].stop_line
  along = car.along + (stop_line - other.lines.spans[car.way].stop_line)
  if along > stop_line { (along, [onto]) } else { none }
}

// The car with its quickest route on from any turn that it's in. If that doesn't lead to its goal,
// it parks as soon as it's round.
fn Traffic.rerouted(self, car: Car, costs: [Cost]) -> Car {
  proved require has_only_its_turn(car, self)

  claim identical(result, Car { ..car, goal: result.goal, legs: result.legs, rest: result.rest })
  claim is_route(@router.network, result.way, result.legs) and is_bound_for_its_goal(result)
  claim is_well_routed(result, self, costs)

  // It finishes its turn, and only gives up a goal that can't be reached from there.
  claim if car.legs.first() is some(next) {
    result.legs.first() == next
      and (identical(result.goal, car.goal)
        or routes.is_out_of_reach(@router.network, costs, next, car.goal.way))
  }

  if car.is_parked() { return car }
  next = car.legs.first() else return @sent_to(car, car.goal, costs)
  if next == car.goal.way { return car }
  match @router.quickest(costs, next, car.goal.way) {
    some(legs) => Car { ..car, legs: [next] + legs }
    none => Car { ..car, goal: Address { way: next, along: @lines.spans[next].entry } }
  }
}

// The address that's in the same place as one in another network, and faces the same way.
fn Traffic.address_like(self, address: Address, other: Router) -> Address? {
  trips.on_the_straight(try forwarding.forwarded(address, other.network, @router.network), @lines)
}

// For each road, how many cars are driving on it or have it ahead of them.
pub fn Traffic.demand(self) -> List<Int> {
  var counts = List.filled(@router.network.roads.size, 0)
  for car in @fleet {
    for road in car.roads_ahead() { counts[road] += 1 }
  }

  counts
}
