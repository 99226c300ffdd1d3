// Where cars go, and what they expect each road to cost them.
import random { Rng }
import ./cars { Car }
import ./junctions { JunctionKind }
import ./network { Address, Network }
import ./routes { Cost, Router }
import ./steering { Steering }
import ./town { Town }
import ./vector { Vector }

// Cars call at every house, and at every dead end.
pub fn stops(town: Town, lines: Steering) -> List<Address> {
  var all = town.lots.map(lot => on_the_straight(lot.address, lines))
  for way, span in lines.spans {
    end = town.network.junctions[town.network.ways[way].to]
    if end.kind == :dead_end { all.push(Address { way, along: span.stop_line }) }
  }

  all
}

// The nearest address on the same way that isn't in a junction.
pub fn on_the_straight(address: Address, lines: Steering) -> Address {
  span = lines.spans[address.way]
  Address { ..address, along: address.along.clamp(span.entry, span.stop_line) }
}

pub fn place_of(address: Address, network: Network) -> Vector {
  steering.driving_pose(network.ways[address.way], address.along).place
}

// A car that can reach fewer stops than this makes up the number with other places.
const enough_stops = 20

// The furthest of a few stops, since long trips are the ones that a shortcut tempts.
pub fn next_goal(
  from: Address,
  all: [Address],
  router: Router,
  lines: Steering,
  edit rng: Rng,
) -> Address {
  can_reach = router.reachable(from.way)
  var places = all.filter(stop => can_reach[stop.way])
  while places.size < enough_stops { places.push(anywhere(can_reach, lines, edit rng) else from) }

  here = place_of(from, router.network)
  rng.sample(places, 3).max_by(stop => place_of(stop, router.network).distance_to(here)) else from
}

// Any place between the junctions is as likely as another. It's none if the ways have no length.
fn anywhere(can_reach: [Bool], lines: Steering, edit rng: Rng) -> Address? {
  lengths = List.filled_by(lines.spans.size, way => if can_reach[way] {
    lines.spans[way].length()
  } else {
    0.0
  })

  way = try rng.weighted(lengths)
  Address { way, along: lines.spans[way].entry + lengths[way] * rng.float() }
}

table seconds_lost_at(kind: JunctionKind) -> F64 {
  :bridge     => 0.0
  :bend       => 0.2
  :roundabout => 0.6
  :crossing   => 0.7
  :dead_end   => 1.0
}

const seconds_lost_per_queuing_car = 0.7

// For each car, the way that it's queuing on, if it is.
pub fn queues(fleet: [Car]) -> List<Size?> {
  fleet.map(car => if car.is_queuing { some(car.way) } else { none })
}

// The time that each way takes just now, with its queue and the junction at its end.
pub fn costs(network: Network, queuing: [Size?]) -> List<Cost> {
  var seconds = network.ways.map(
    way => way.track.length() / way.kind.speed + seconds_lost_at(network.junctions[way.to].kind)
  )
  for queue in queuing {
    if queue is some(way) { seconds[way] += seconds_lost_per_queuing_car }
  }

  seconds.map(to_cost)
}

fn to_cost(seconds: F64) -> Cost { (seconds * 1000.0).round().to_int_clamped(1, 1_000_000_000) }
