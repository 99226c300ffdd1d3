// Finds where an address has got to, once the roads have changed and been numbered afresh.
import ./network { Address, Network, renumbered, road_of, way_back, way_forward }
import ./vector { Vector }

// Returns none if the road has gone.
pub fn forwarded(address: Address, before: Network, after: Network) -> Address? {
  // On a stretch that hasn't changed, it stays on that stretch and faces the same way.
  claim if before.roads.get(address.way / 2) is some(road) and after.roads.has(road) {
    result is some(kept)
      and after.roads.get(kept.way / 2) == road
      and kept.way % 2 == address.way % 2
      and identical(kept.along, address.along)
  }

  if after.roads.find(before.roads[road_of(address.way)]) is some(number) {
    return Address { ..address, way: renumbered(address.way, number) }
  }

  anchor = anchor_by(address, before)
  found = try nearest_to(anchor, after)

  // At a sharp bridge, the other level is close by and runs nearly the same way. So the place that
  // was found has to lead back to the same road.
  origin = try nearest_to(anchor_by(found, after), before)
  if road_of(origin.way) != road_of(address.way) { return none }
  Address { ..found, along: found.along + address.along - anchor.along }
}

// A place on a way, and the segment that it's in.
data Anchor { along: F64, place: Vector, from: Vector, to: Vector }

// This keeps well inside the segment, since a way's very end is on the other roads there too.
fn anchor_by(address: Address, network: Network) -> Anchor {
  center = network.ways[address.way].track
  next = center.point_after(address.along)
  (start, end) = (center.distances[next - 1], center.distances[next])
  margin = (end - start) / 4.0
  along = address.along.clamp(start + margin, end - margin)
  Anchor {
    along,
    place: center.place_at(along),
    from: center.points[next - 1],
    to: center.points[next],
  }
}

// The address that best matches an anchor, if any is close to it in both place and heading.
fn nearest_to(anchor: Anchor, network: Network) -> Address? {
  wanted = (anchor.to - anchor.from).unit()
  var best: Address? = none, least_misfit = 60.0
  for road in 0..network.roads.size {
    way = way_forward(road)
    center = network.ways[way].track
    for end in 1..center.points.size {
      (from, to) = (center.points[end - 1], center.points[end])
      nearest = anchor.place.nearest_on_segment(from, to)
      gap = nearest.distance_to(anchor.place)
      if gap >= least_misfit { continue }

      // If two roads lie exactly on each other, only their points tell them apart.
      strangers = [from, to].count(point => point != anchor.from and point != anchor.to)
      heading = (to - from).unit()
      misfit = gap + 30.0 * heading.cross(wanted).abs() + F64(strangers)
      if heading.dot(wanted).abs() < 0.95 or misfit >= least_misfit { continue }

      least_misfit = misfit
      along = center.distances[end - 1] + from.distance_to(nearest)
      best = if heading.dot(wanted) > 0.0 {
        Address { way, along }
      } else {
        Address { way: way_back(way), along: center.length() - along }
      }
    }
  }

  best
}
