// A town is its roads and landmarks, and the blocks and lots that follow from them.
import ./asphalt
import ./blocks { Block }
import ./ground { Ground }
import ./landmarks { Landmark }
import ./lots { Lot }
import ./mat { Bounds, Point }
import ./network { Network, road_of }
import ./overlap { keeps_away }
import ./roads { Road }

pub type Town {
  pub readonly network: Network,
  pub readonly blocks: List<Block>,
  pub readonly lots: List<Lot>,
}
  // Every lot reaches the sidewalk of the lane or avenue that its address is on.
  claim every lot in @lots {
    @network.roads.get(lot.address.way / 2) is some(street)
      and street.kind is :lane | :avenue
      and asphalt.reaches_sidewalk(lot.corners, street)
  }
  // No lot overlaps a road, a roundabout or a turning circle.
  claim every lot in @lots {
    every road in @network.roads { asphalt.is_off_road(lot.corners, road) }
  }
  claim every lot in @lots {
    every junction in @network.junctions { asphalt.is_off(lot.corners, asphalt.disc_of(junction)) }
  }

// The same, in words that share nothing with the checks below: no part of any lot is on the
// asphalt.
pub proof fn lots_stay_off_the_asphalt(town: Town, corners: [Point]) {
  require any lot in town.lots { lot.corners == corners }

  claim every road in town.network.roads {
    every end in 1..road.points.size {
      keeps_away(corners, road.points[end - 1], road.points[end], road.kind.half_width)
    }
  } by {
    overlap.fence_keeps_off(corners, asphalt.patch_of(road, end))
  }

  claim every junction in town.network.junctions {
    keeps_away(corners, junction.point, junction.point, junction.radius)
  } by {
    // A disc is a patch whose two ends are one point.
    overlap.fence_keeps_off(corners, asphalt.disc_of(junction))
  }
}

pub fn Town.new(take roads: List<Road>, wanted: [Landmark] = []) -> Town {
  claim result.network.roads == old roads

  // Whatever the roads are, no landmark is moved, turned, changed or made up.
  claim every lot in result.lots { lots.is_as_wanted(lot, wanted) }

  network = Network(roads)
  enclosed = blocks.enclosed_by(network)
  bounds = network.roads.map(road => Bounds.around(road.points))
  var built = List<Lot>()
  for lot in lots.propose(network, enclosed, Ground(network), wanted) {
    if touches_its_street(lot, network) and is_clear(lot, network, bounds) { built.push(lot) }
  }

  Town { network, blocks: enclosed, lots: built }
}

pub fn Town.landmarks(self) -> List<Landmark> {
  @lots.filter_map(lot => Landmark { kind: try lot.landmark, house: lot.house })
}

// A highway isn't a street, since nobody can pull out onto one.
fn touches_its_street(lot: Lot, network: Network) -> Bool {
  street = network.roads.get(road_of(lot.address.way)) else return false
  street.kind != :highway and asphalt.touches(lot.corners, street)
}

fn is_clear(lot: Lot, network: Network, bounds: [Bounds]) -> Bool {
  proved require bounds.size == network.roads.size
  proved require every i, road in network.roads {
    every point in road.points { bounds[i].has(point) }
  }

  claim if result {
    every road in network.roads { asphalt.is_off_road(lot.corners, road) }
  }

  claim if result {
    every junction in network.junctions { asphalt.is_off(lot.corners, asphalt.disc_of(junction)) }
  }

  for i, road in network.roads {
    if not asphalt.clears_road(lot.corners, road, bounds[i]) { return false }
  }

  for junction in network.junctions {
    if not asphalt.clears(lot.corners, asphalt.disc_of(junction)) { return false }
  }

  true
}
