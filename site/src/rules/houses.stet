// Spaces houses along each street that borders a block. This takes no notice of landmarks, so
// making one shifts no house.
import ./blocks { Block }
import ./ground { Ground }
import ./lot_sizes { curb_gap, frontage, least_gap_to_road, least_spacing, search_step, setback }
import ./network { Address, Network, Way }
import ./plots { Plot }
import ./track { Pose }

pub fn spaced(network: Network, blocks: [Block], ground: Ground) -> List<Plot> {
  var houses = List<Pose>(), found = List<Plot>()
  for number, way in network.ways {
    if way.kind == :highway { continue }
    for along in open_spots(way, ground, houses) {
      house = house_at(way, along, ground, houses) else continue
      if not blocks.any(block => block.has(house.place)) { continue }
      houses.push(house)
      found.push(plots.for_house(house, Address { way: number, along }))
    }
  }

  found
}

// The house that could stand this far along a way. A sharp corner has no frontage for one.
fn house_at(way: Way, along: F64, ground: Ground, houses: [Pose]) -> Pose? {
  chord = way.track.place_at(along - 120.0).distance_to(way.track.place_at(along + 120.0))
  if chord < 232.0 { return none }

  street = way.track.pose_at(along)
  place = street.beside(F64(way.kind.half_width) + setback)
  house = Pose { place, heading: -street.heading.turned_right() }
  if has_room(house, ground, houses) { house } else { none }
}

// Where two roads squeeze together, there may be room for a house but not for its driveway.
fn has_room(house: Pose, ground: Ground, houses: [Pose]) -> Bool {
  ground.has_room(house.place, least_gap_to_road)
    and ground.has_room(plots.driveway_of(house), 2.0 * curb_gap)
    and houses.all(other => other.place.distance_to(house.place) >= least_spacing)
}

// Spreads houses evenly over each part of a street that has room for them.
fn open_spots(way: Way, ground: Ground, houses: [Pose]) -> List<F64> {
  steps = (way.track.length() / search_step).to_int_clamped(0, 100_000)
  var spots = List<F64>(), start = 0
  for end in 0..=steps {
    if end < steps and house_at(way, F64(end) * search_step, ground, houses) is not none {
      continue
    }

    if start < end {
      spots.append(spread(F64(start) * search_step, F64(end - 1) * search_step))
    }

    start = end + 1
  }

  spots
}

fn spread(from: F64, to: F64) -> List<F64> {
  gaps = ((to - from) / frontage + 0.1).to_int_clamped(0, 100_000)
  if gaps == 0 { return [(from + to) / 2.0] }
  List.filled_by(gaps + 1, i => from + (to - from) * F64(i) / F64(gaps))
}
