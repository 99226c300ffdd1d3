// Divides blocks into house lots. These are only proposals, which town.stet checks before it
// builds.
//
// Houses are spaced along each street. Each one's lot is then the ground that's nearer to it than
// to any other house, which gives square fences along a street and mitered ones at a corner.
//
// The spacing takes no notice of landmarks, so making one shifts no house. A landmark takes over
// the house that's in exactly its place. If there's none, the houses that would crowd it are left
// out. Another landmark is kept, and the fence between the two is moved instead.
import ./asphalt { Patch }
import ./blocks { Block }
import ./fences { Site }
import ./ground { Ground }
import ./landmarks { Landmark, LandmarkKind }
import ./mat { Point }
import ./network { Address, Network, Way }
import ./plots { Plot }
import ./roads
import ./shapes
import ./track { Pose }
import ./vector { Vector }

// The house's heading is the way that its front door faces.
pub data Lot { address: Address, house: Pose, corners: List<Point>, landmark: LandmarkKind? }

pub fn Lot.has(self, place: Vector) -> Bool {
  shapes.contains(@corners.map(corner => corner.vector()), place)
}

// A house fits in a circle of this radius.
pub const house_radius = 150.0

// From the curb to the middle of a house, and from there to the back fence.
pub const setback = 225.0
pub const back_yard = 400.0

const frontage = 380.0

// How far a lot may reach to each side of its house.
pub const side_yard = frontage * 0.9

pub const least_spacing = 2.0 * house_radius + 20.0
const least_gap_to_road = house_radius + F64(roads.sidewalk) + 10.0

// A lot stops this short of the curb, so that rounding its corners can't put it on the road.
pub const curb_gap = 8.0

// How finely a street is searched for room.
pub const step = 40.0

pub fn propose(
  network: Network,
  blocks: [Block],
  ground: Ground,
  wanted: [Landmark] = [],
) -> List<Lot> {
  claim every lot in result { landmarks.is_as_wanted(lot, wanted) }

  spaced = spaced_houses(network, blocks, ground)
  standing = wanted.filter(it => ground.has_room(it.house.place, house_radius))
  strays = plots_of_strays(standing, spaced.map(((_, house)) => house), network, ground)
  kept = spaced.filter(
    ((_, house)) => not strays.any(plot => plot.is_crowded_by(house))
      or wanted.any(it => it.house == house)
  )
  sites = kept.map(((_, house)) => site_of(house)) + strays.map(plot => plot.site())

  kept.map(((address, house)) => Lot {
    address,
    house,
    corners: fenced(house, sites, ground),
    landmark: wanted.first_where(it => it.house == house)?.kind,
  })
    + strays.map(plot => Lot {
      address: plot.address,
      house: plot.landmark.house,
      corners: own_part(plot.shape, plot.site(), sites).map(Point.near),
      landmark: plot.landmark.kind,
    })
}

fn spaced_houses(network: Network, blocks: [Block], ground: Ground) -> List<(Address, Pose)> {
  var addresses = List<Address>(), houses = List<Pose>()
  for number, way in network.ways {
    if way.kind == :highway { continue }
    for along in open_spots(way, ground, houses) {
      house = house_at(way, along, ground, houses) else continue
      if not blocks.any(block => block.has(house.place)) { continue }
      addresses.push(Address { way: number, along })
      houses.push(house)
    }
  }

  List.filled_by(houses.size, i => (addresses[i], houses[i]))
}

// A stray is a landmark that isn't in the place of one of the houses.
fn plots_of_strays(
  all: [Landmark],
  houses: [Pose],
  network: Network,
  ground: Ground,
) -> List<Plot> {
  claim every plot in result { landmarks.is_among(plot.landmark, all) }

  settled = all.filter(it => houses.has(it.house)).map(it => site_of(it.house))
  plots.find_all(all.filter(it => not houses.has(it.house)), settled, network, ground)
}

// A house's gate is straight in front of it.
pub fn site_of(house: Pose) -> Site {
  Site { place: house.place, gate: house.place + house.heading * (setback - curb_gap) }
}

// The house that could stand this far along a way. A sharp corner has no frontage for one.
fn house_at(way: Way, along: F64, ground: Ground, houses: [Pose]) -> Pose? {
  chord = way.track.place_at(along - 120.0).distance_to(way.track.place_at(along + 120.0))
  if chord < 232.0 { return none }

  street = way.track.pose_at(along)
  place = street.beside(F64(way.kind.half_width) + setback)
  house = Pose { place, heading: -street.heading.turned_right() }
  if has_room(house, ground, houses) { house } else { none }
}

// Where two roads squeeze together, there may be room for a house but not for its driveway.
fn has_room(house: Pose, ground: Ground, houses: [Pose]) -> Bool {
  ground.has_room(house.place, least_gap_to_road)
    and ground.has_room(driveway_of(house), 2.0 * curb_gap)
    and houses.all(other => other.place.distance_to(house.place) >= least_spacing)
}

// Spreads houses evenly over each part of a street that has room for them.
fn open_spots(way: Way, ground: Ground, houses: [Pose]) -> List<F64> {
  steps = (way.track.length() / step).to_int_clamped(0, 100_000)
  var spots = List<F64>(), start = 0
  for end in 0..=steps {
    if end < steps and house_at(way, F64(end) * step, ground, houses) is not none { continue }
    if start < end { spots.append(spread(F64(start) * step, F64(end - 1) * step)) }
    start = end + 1
  }

  spots
}

fn spread(from: F64, to: F64) -> List<F64> {
  gaps = ((to - from) / frontage + 0.1).to_int_clamped(0, 100_000)
  if gaps == 0 { return [(from + to) / 2.0] }
  List.filled_by(gaps + 1, i => from + (to - from) * F64(i) / F64(gaps))
}

// The part of a shape that's on one site's side of the fence with each of its neighbors.
fn own_part(whole: [Vector], own: Site, sites: [Site]) -> List<Vector> {
  var shape: List<Vector> = whole
  for other in sites {
    if 0.0 < own.place.distance_to(other.place) < 3.0 * back_yard {
      fence = fences.between(own, other) else fences.halfway(own, other)
      shape = shapes.clipped(shape, fence.place, fence.heading)
    }
  }

  shape
}

fn fenced(house: Pose, sites: [Site], ground: Ground) -> List<Point> {
  var shape = own_part(widest_lot(house), site_of(house), sites)
  var corners = shape.map(Point.near)
  for patch in ground.near(house.place) {
    // A lot that only just clears a road might not, once a later cut has been rounded.
    if asphalt.clears(corners, Patch { ..patch, radius: patch.radius + 4 }) { continue }
    shape = cut_back(shape, house, patch)
    corners = shape.map(Point.near)
  }

  corners
}

// The gate is a corner too, so that a lot on the outside of a curve still reaches the sidewalk.
fn widest_lot(house: Pose) -> List<Vector> {
  gate = site_of(house).gate
  back = house.place - house.heading * back_yard
  side = house.heading.turned_right() * side_yard
  [gate - side, gate, gate + side, back + side, back - side]
}

// The cut follows the road's edge if that spares the house and its driveway. Otherwise it faces the
// house.
fn cut_back(shape: [Vector], house: Pose, patch: Patch) -> List<Vector> {
  (from, to) = (patch.from.vector(), patch.to.vector())
  nearest = house.place.nearest_on_segment(from, to)
  facing = (house.place - nearest).unit()
  rightward = (to - from).unit().turned_right()
  square = rightward * rightward.dot(facing).sign()

  edge = F64(patch.radius) + curb_gap
  spares_house = square.dot(house.place - nearest) > edge + house_radius
  spares_driveway = square.dot(driveway_of(house) - nearest) > edge
  inward = if spares_house and spares_driveway { square } else { facing }
  shapes.clipped(shape, nearest + inward * edge, inward)
}

// Where a driveway crosses the sidewalk.
fn driveway_of(house: Pose) -> Vector { house.place + house.heading * (setback - 25.0) }
