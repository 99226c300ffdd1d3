// What becomes of the cars when the roads change under them.
part of traffic

// The same cars in a town whose roads have changed. Each carries on from where it is, by the route
// that's now quickest, unless its road has gone. One that's turning finishes its turn first, or
// starts it again if the turn itself has changed.
pub fn Traffic.moved_to(self, town: Town) -> Traffic {
  claim every car in result.fleet { is_well_routed(car, result, result.costs()) }

  var moved = Traffic { ..Traffic(town), rng: @rng, next_id: @next_id }, placed = List<Car>()
  for car in @fleet {
    invariant every it in placed { has_only_its_turn(it, moved) }

    here = moved.address_like(trips.on_the_straight(car.address(), @lines), @router) else continue
    goal = moved.address_like(car.goal, @router) else here
    (along, legs) = moved.turn_like(car, here.way, self) else (here.along, [])
    placed.push(Car { ..car, way: here.way, along, legs, goal })
  }

  costs = trips.costs(moved.router.network, trips.queues(placed))
  moved.fleet = placed.map(car => moved.rerouted(car, costs))
  prove trips.queues(moved.fleet) == trips.queues(placed)
  moved
}

spec fn is_well_routed(car: Car, traffic: Traffic, costs: [Cost]) -> Bool {
  network = traffic.router.network
  car.is_parked()
    or has_quickest_route(car, network, costs)
    or (car.is_turning(traffic.lines) and has_quickest_route_after_its_turn(car, network, costs))
}

// The car has no legs, or just the one that it's turning into.
spec fn has_only_its_turn(car: Car, traffic: Traffic) -> Bool {
  next = car.legs.first() else return true
  car.legs.size == 1
    and car.is_turning(traffic.lines)
    and traffic.router.network.allows(car.way, next)
}

// If a car is in a turn that's still here, at the end of `way`, this gives how far along the car
// now is, and the one leg that it has to drive.
fn Traffic.turn_like(self, car: Car, way: Size, other: Traffic) -> (F64, List<Size>)? {
  if not car.is_turning(other.lines) { return none }
  next = try car.legs.first()
  entry = Address { way: next, along: other.lines.spans[next].entry }
  onto = (try @address_like(entry, other.router)).way
  if not @router.network.allows(way, onto) { return none }
  if not @lines.through(way, onto).lies_on(other.lines.through(car.way, next)) { return none }

  // The stop line is in the same place, but the way may now start somewhere else.
  stop_line = @lines.spans[way].stop_line
  along = car.along + (stop_line - other.lines.spans[car.way].stop_line)
  if along > stop_line { (along, [onto]) } else { none }
}

// The car with its quickest route on from any turn that it's in. If that doesn't lead to its goal,
// it parks as soon as it's round.
fn Traffic.rerouted(self, car: Car, costs: [Cost]) -> Car {
  proved require has_only_its_turn(car, self)

  claim identical(result, Car { ..car, goal: result.goal, legs: result.legs, rest: result.rest })
  claim is_route(@router.network, result.way, result.legs) and is_bound_for_its_goal(result)
  claim is_well_routed(result, self, costs)

  // It finishes its turn, and only gives up a goal that can't be reached from there.
  claim if car.legs.first() is some(next) {
    result.legs.first() == next
      and (identical(result.goal, car.goal)
        or routes.is_out_of_reach(@router.network, costs, next, car.goal.way))
  }

  if car.is_parked() { return car }
  next = car.legs.first() else return @sent_to(car, car.goal, costs)
  if next == car.goal.way { return car }
  match @router.quickest(costs, next, car.goal.way) {
    some(legs) => Car { ..car, legs: [next] + legs }
    none => Car { ..car, goal: Address { way: next, along: @lines.spans[next].entry } }
  }
}

// The address that's in the same place as one in another network, and faces the same way.
fn Traffic.address_like(self, address: Address, other: Router) -> Address? {
  trips.on_the_straight(try forwarding.forwarded(address, other.network, @router.network), @lines)
}
