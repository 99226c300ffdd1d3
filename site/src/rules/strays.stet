// Finds a gate for each stray, which is a landmark that no longer stands just where a house would.
// The building can't move, so its gate and its fence do.
import ./fences { Site }
import ./ground { Ground }
import ./landmarks { Landmark }
import ./lot_sizes {
  building_radius, curb_gap, furthest_gate, gate_room, house_radius, least_spacing, neighbor_range,
  search_step, setback, side_yard,
}
import ./network { Address, Network }
import ./plots { Gate, Plot }
import ./track { Pose }
import ./vector { Vector }

// A plot for each stray that can have one. Of the houses, only those that are landmarks can be in a
// stray's way.
pub fn plots_for(
  wanted: [Landmark],
  houses: [Plot],
  network: Network,
  ground: Ground,
) -> List<Plot> {
  claim every plot in result {
    any landmark in wanted { plot.holds(landmark) }
  }

  strays = wanted.filter(
    it => ground.has_room(it.house.place, house_radius)
      and not houses.any(plot => plot.house == it.house)
  )

  settled = houses.filter(plot => plot.landmark is not none).map(plot => plot.site())
  find_all(strays, settled, network, ground)
}

// Whether an ordinary house would be too close to a stray, or to its gate.
pub fn is_crowded_by(stray: Plot, house: Plot) -> Bool {
  crowds(house.house.place, stray.house.place, stray.gate)
}

// `settled` has the sites of all the other landmarks.
fn find_all(strays: [Landmark], settled: [Site], network: Network, ground: Ground) -> List<Plot> {
  claim every plot in result {
    any landmark in strays { plot.holds(landmark) }
  }

  // Until it has a gate, a landmark's site is just its building.
  var sites = strays.map(it => Site { place: it.house.place, gate: it.house.place }) + settled
  var found = List<Plot>()
  for i, landmark in strays {
    plot = find(landmark, sites[..i] + sites[i + 1..], network, ground) else continue
    sites[i] = plot.site()
    found.push(plot)
  }

  found
}

// It's none if no street can be reached without crossing the site of one of the `others`.
fn find(landmark: Landmark, others: [Site], network: Network, ground: Ground) -> Plot? {
  claim if result is some(plot) { plot.holds(landmark) }

  place = landmark.house.place
  neighbors = others.filter(it => it.place.distance_to(place) < neighbor_range)
  if neighbors.any(it => it.place.distance_to(place) < least_spacing) { return none }

  // The best gate is the nearest to its door. One that's as close to a neighbor takes some of the
  // neighbor's ground, so it's a last resort, and then the shortest way is best.
  front = place + landmark.house.heading * setback
  gates = gates_near(place, network).sorted_by(gate => {
    is_tight = neighbors.any(it => crowds(it.place, place, gate.pose.place))
    (is_tight, gate.pose.place.distance_to(if is_tight { place } else { front }))
  })

  for gate in gates {
    site = Site { place, gate: gate.pose.place }
    if neighbors.any(it => fences.between(site, it) is none) { continue }
    return plots.for_stray(landmark, gate, ground) catch _ { continue }
  }

  none
}

fn crowds(other: Vector, place: Vector, gate: Vector) -> Bool {
  other.distance_to(place) < least_spacing
    or other.distance_to(gate) < place.distance_to(gate) + gate_room
}

fn gates_near(place: Vector, network: Network) -> List<Gate> {
  var gates = List<Gate>()
  for number, way in network.ways {
    if way.kind == :highway { continue }
    (nearest, aside) = (way.track.approach(place), F64(way.kind.half_width) + curb_gap)
    if nearest.gap > aside + furthest_gate { continue }

    // The steps are in line with the nearest place, so that a gate can be straight ahead.
    var along = nearest.along - (nearest.along / search_step).floor() * search_step
    while along <= way.track.length() {
      street = way.track.pose_at(along)
      pose = Pose { place: street.beside(aside), heading: -street.heading.turned_right() }
      if serves(pose, place) {
        gates.push(Gate { address: Address { way: number, along }, pose })
      }

      along += search_step
    }
  }

  gates
}

// Whether a lot that's square to the street could hold both the gate and the building.
fn serves(gate: Pose, place: Vector) -> Bool {
  offset = gate.place - place
  offset.length() <= furthest_gate
    and offset.dot(gate.heading) >= building_radius
    and offset.cross(gate.heading).abs() < side_yard
}
