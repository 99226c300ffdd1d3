// How far each car may go before it has to stop for another.
import ./cars { Car }
import ./network { Network }
import ./steering { Steering }
import ./track { Track }

// From the middle of one car to the middle of the next, in a queue.
pub const headway = 195.0

// After this many seconds at a crossing, it's a car's turn, and cars from other roads hold back.
const fair_wait = 1.2

// After this many it stops giving way, and so does a parked car that wants to pull out.
pub const patience = 6.0

pub fn room_ahead(fleet: [Car], network: Network, lines: Steering) -> List<F64> {
  // Sorting the cars by the junction that they're heading for saves comparing every pair.
  var bound_for = List.filled(network.junctions.size, List<Size>())
  for number, car in fleet {
    if not car.is_parked() { bound_for[network.ways[car.way].to].push(number) }
  }

  heads = leading_cars(fleet, network)
  fleet.map(car => {
    var room = F64.infinity()
    for rival in bound_for[network.ways[car.way].to] {
      room = min(room, room_left_by(fleet[rival], car, network, lines))
    }

    // It only pushes into a full road to unlock a ring of them. Anywhere else, cars would pile up.
    is_locked = car.waited >= patience and waits_for_itself(car, fleet, heads)
    if car.legs.first() is some(next) and not is_locked {
      to_next = car.turn_end(lines) - car.along - lines.spans[next].entry
      for ahead in bound_for[network.ways[next].to] {
        if fleet[ahead].way == next { room = min(room, to_next + fleet[ahead].along - headway) }
      }
    }

    max(room, 0.0)
  })
}

// For each way, the number of its leading car, if it has one.
fn leading_cars(fleet: [Car], network: Network) -> List<Size?> {
  var heads = List<Size?>.filled(network.ways.size, none)
  for number, car in fleet {
    is_behind = heads[car.way] is some(head) and is_ahead(fleet[head], car)
    if not car.is_parked() and not is_behind { heads[car.way] = number }
  }

  heads
}

// Whether the queues in front of a car lead round to its own way.
fn waits_for_itself(car: Car, fleet: [Car], heads: [Size?]) -> Bool {
  var way = car.legs.first() else return false
  for _ in fleet {
    if way == car.way { return true }
    head = fleet[heads[way] else return false]
    if not head.is_queuing { return false }
    way = head.legs.first() else return false
  }

  false
}

// Both cars are on the same way. Of two on one spot, the one that came first leaves first.
fn is_ahead(one: Car, other: Car) -> Bool {
  if one.along != other.along { return one.along > other.along }
  if one.stood != other.stood { one.stood > other.stood } else { one.id < other.id }
}

// Both cars are heading for the same junction.
fn room_left_by(other: Car, car: Car, network: Network, lines: Steering) -> F64 {
  if other.way == car.way {
    return if is_ahead(other, car) { other.along - car.along - headway } else { F64.infinity() }
  }

  to_line = lines.spans[car.way].stop_line - car.along
  must_stop =
    0.0 <= to_line < 500.0 and car.waited < patience and goes_first(other, car, network, lines)
  if must_stop { to_line - 1.0 } else { F64.infinity() }
}

fn goes_first(other: Car, car: Car, network: Network, lines: Steering) -> Bool {
  way = network.ways[car.way]
  has_priority = match network.junctions[way.to].kind {
    :crossing => other.is_turning(lines) or other.waited > max(car.waited, fair_wait)
    :roundabout => {
      entrance = steering.driving_pose(way, lines.spans[car.way].stop_line + 140.0).place
      other.is_turning(lines) and other.pose(network, lines).place.distance_to(entrance) < 260.0
    }
    :bridge | :bend | :dead_end => false
  }

  has_priority and paths_meet(other, car, lines)
}

// Only what's left of each turn counts. A car that has gone past, or that turns off first, may be
// held up for a long time, and waiting for it would spread its queue to every arm.
fn paths_meet(one: Car, other: Car, lines: Steering) -> Bool {
  own = rest_of_turn(one, lines) else return false
  theirs = rest_of_turn(other, lines) else return false
  own.points.any(place => theirs.points.any(it => it.distance_to(place) < 75.0))
}

fn rest_of_turn(car: Car, lines: Steering) -> Track? {
  turn = lines.through(car.way, try car.legs.first())
  turn.between(car.along - lines.spans[car.way].stop_line, turn.length())
}
