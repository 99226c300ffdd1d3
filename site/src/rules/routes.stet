// Finds the quickest route through a network. A route lists the ways to drive after the one that a
// car is on.
import ./network { Network }

// How long a way takes to drive, in milliseconds.
pub type Cost = Int where 1 <= it <= 1_000_000_000

// This stands for the time to a way that can't be reached. It's some 30,000 years.
const forever = 1_000_000_000_000_000
type Time = Int where 0 <= it <= forever

pub data Turn { from: Size, onto: Size }

// `turns` has every turn that the network allows, and no others.
pub type Router { pub readonly network: Network, pub readonly turns: List<Turn> }
  claim every turn in @turns { @network.allows(turn.from, turn.onto) }
  claim every turn: Turn {
    if @network.allows(turn.from, turn.onto) { @turns.has(turn) }
  }

pub fn Router.new(take network: Network) -> Router {
  var turns = List<Turn>()
  for from in 0..network.ways.size {
    for onto in 0..network.ways.size {
      invariant has_turns_before(network, turns, from, onto)

      if network.allows(from, onto) { turns.push(Turn { from, onto }) }
    }
  }

  Router { network, turns }
}

spec fn has_turns_before(network: Network, turns: [Turn], from: Int, onto: Int) -> Bool {
  every turn: Turn {
    turns.has(turn)
      == (network.allows(turn.from, turn.onto)
        and (turn.from < from or (turn.from == from and turn.onto < onto)))
  }
}

pub spec fn is_route(network: Network, start: Size, legs: [Size]) -> Bool {
  (legs.is_empty() or network.allows(start, legs[0]))
    and every i in 1..legs.size { network.allows(legs[i - 1], legs[i]) }
}

spec fn time_of(legs: [Size], costs: [Cost]) -> Int { legs.sum(way => costs.get(way) else 0) }

// The legs lead to the goal, and no other route there is quicker.
pub spec fn is_quickest(
  network: Network,
  costs: [Cost],
  start: Size,
  goal: Size,
  legs: [Size],
) -> Bool {
  is_route(network, start, legs)
    and legs.last() == goal
    and takes_at_least(network, costs, start, goal, time_of(legs, costs))
}

pub spec fn is_out_of_reach(network: Network, costs: [Cost], start: Size, goal: Size) -> Bool {
  takes_at_least(network, costs, start, goal, forever)
}

spec fn takes_at_least(
  network: Network,
  costs: [Cost],
  start: Size,
  goal: Size,
  time: Int,
) -> Bool {
  every legs: List<Size> {
    if is_route(network, start, legs) and legs.last() == goal { time_of(legs, costs) >= time }
  }
}

pub fn Router.quickest(self, costs: [Cost], start: Size, goal: Size) -> List<Size>? {
  require costs.size == @network.ways.size, goal < costs.size

  claim if result is some(legs) { is_quickest(@network, costs, start, goal, legs) }
  claim if result is none { is_out_of_reach(@network, costs, start, goal) }

  arrivals = search(@turns, costs, start)
  prove every other: List<Size> {
    if is_route(@network, start, other) and other.last() == goal {
      time_of(other, costs) >= arrivals[goal].time
    }
  } by {
    none_is_quicker(self, costs, start, arrivals, other)
  }

  if arrivals[goal].time == forever { return none }
  var legs: List<Size> = [goal]
  while arrivals[legs[0]].after != start {
    invariant legs.last() == goal
      and every i in 1..legs.size { @network.allows(legs[i - 1], legs[i]) }

    // Walking back from the goal, the legs so far take no longer than the search said.
    invariant arrivals[legs[0]].time - costs[legs[0]] + time_of(legs, costs) <= arrivals[goal].time

    legs = [arrivals[legs[0]].after] + legs
  }

  legs
}

// For each way, whether some route leads to it.
pub fn Router.reachable(self, start: Size) -> List<Bool> {
  search(@turns, List<Cost>.filled(@network.ways.size, 1), start).map(it => it.time < forever)
}

// The soonest that a car can reach the end of a way, and the way that it drives just before.
data Arrival { time: Time = forever, after: Size = 0 }

fn time_leaving(arrivals: [Arrival], start: Size, way: Size) -> Time {
  if way == start { 0 } else { arrivals.get(way)?.time else forever }
}

spec fn gains_nothing(turn: Turn, costs: [Cost], start: Size, arrivals: [Arrival]) -> Bool {
  turn.onto < costs.size
    and turn.onto < arrivals.size
    and arrivals[turn.onto].time <= time_leaving(arrivals, start, turn.from) + costs[turn.onto]
}

// Each time that's been found can really be achieved, by way of `after`.
spec fn are_earned(turns: [Turn], costs: [Cost], start: Size, arrivals: [Arrival]) -> Bool {
  arrivals.size == costs.size and every way, arrival in arrivals {
    if arrival.time < forever {
      turns.has(Turn { from: arrival.after, onto: way })
        and arrival.time >= time_leaving(arrivals, start, arrival.after) + costs[way]
    }
  }
}

// This is Bellman and Ford's method, which tries every turn until none of them saves any time.
fn search(turns: [Turn], costs: [Cost], start: Size) -> List<Arrival> {
  claim are_earned(turns, costs, start, result)
  claim every turn in turns { gains_nothing(turn, costs, start, result) }

  var arrivals = List.filled(costs.size, Arrival {})
  loop {
    var is_settled = true
    for turn in turns {
      time = time_leaving(arrivals, start, turn.from) + costs[turn.onto]
      if time < arrivals[turn.onto].time {
        arrivals[turn.onto] = Arrival { time, after: turn.from }
        is_settled = false
      }
    }

    if is_settled { return arrivals }
  }
}

proof fn none_is_quicker(
  router: Router,
  costs: [Cost],
  start: Size,
  arrivals: [Arrival],
  legs: [Size],
) {
  require arrivals.size == costs.size, is_route(router.network, start, legs)
  require every turn in router.turns { gains_nothing(turn, costs, start, arrivals) }

  claim if legs.last() is some(goal) {
    goal < arrivals.size and time_of(legs, costs) >= arrivals[goal].time
  }

  goal = legs.last() else return
  earlier = legs[..legs.size - 1]
  none_is_quicker(router, costs, start, arrivals, earlier)
  prove router.turns.has(Turn { from: earlier.last() else start, onto: goal })
}
