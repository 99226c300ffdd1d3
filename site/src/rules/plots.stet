// Finds the ground for a landmark that no longer stands just where a house would. The building
// can't move, so its gate and its fence do.
import ./asphalt { Patch }
import ./fences { Site }
import ./ground { Ground }
import ./landmarks { Landmark }
import ./lots { back_yard, curb_gap, house_radius }
import ./mat { Point }
import ./network { Address, Network }
import ./roads
import ./shapes
import ./track { Pose }
import ./vector { Vector }

// `shape` is off the roads, and has the gate for a corner. The neighbors have yet to take their
// part.
pub data Plot { landmark: Landmark, address: Address, gate: Vector, shape: List<Vector> }

// How far a gate may be from the building. That's enough for any street that its first lot touched.
const reach = back_yard + F64(roads.sidewalk)

// However close a road comes, the lot keeps this much around the building's middle.
pub const building_radius = house_radius - curb_gap

// A fence that runs halfway between two buildings has to leave room for the gate.
const gate_room = 40.0

// Cuts come closer to the curb than a gate does, so that they can pass it.
const cut_gap = 5.0

// A place at a curb, whose heading points across the street.
data Gate { address: Address, pose: Pose }

// A plot for each landmark that can have one. `settled` has the sites of all the other landmarks.
pub fn find_all(
  strays: [Landmark],
  settled: [Site],
  network: Network,
  ground: Ground,
) -> List<Plot> {
  claim every plot in result { landmarks.is_among(plot.landmark, strays) }

  // Until it has a gate, a landmark's site is just its building.
  var sites = strays.map(it => Site { place: it.house.place, gate: it.house.place }) + settled
  var found = List<Plot>()
  for i, landmark in strays {
    plot = find(landmark, sites[..i] + sites[i + 1..], network, ground) else continue
    sites[i] = plot.site()
    found.push(plot)
  }

  found
}

// It's none if no street can be reached without crossing the site of one of the `others`.
fn find(landmark: Landmark, others: [Site], network: Network, ground: Ground) -> Plot? {
  claim if result is some(plot) { identical(plot.landmark, landmark) }

  place = landmark.house.place
  neighbors = others.filter(it => it.place.distance_to(place) < 3.0 * reach)
  if neighbors.any(it => it.place.distance_to(place) < lots.least_spacing) { return none }

  // The best gate is the nearest to its door. One that's as close to a neighbor takes some of the
  // neighbor's ground, so it's a last resort, and then the shortest way is best.
  front = place + landmark.house.heading * lots.setback
  gates = gates_near(place, network).sorted_by(gate => {
    is_tight = neighbors.any(it => crowds(it.place, place, gate.pose.place))
    (is_tight, gate.pose.place.distance_to(if is_tight { place } else { front }))
  })

  for gate in gates {
    site = Site { place, gate: gate.pose.place }
    if neighbors.any(it => fences.between(site, it) is none) { continue }
    shape = off_the_roads(place, gate.pose, ground) else continue
    return Plot { landmark, address: gate.address, gate: gate.pose.place, shape }
  }

  none
}

pub fn Plot.site(self) -> Site { Site { place: @landmark.house.place, gate: @gate } }

pub fn Plot.is_crowded_by(self, house: Pose) -> Bool {
  crowds(house.place, @landmark.house.place, @gate)
}

fn crowds(other: Vector, place: Vector, gate: Vector) -> Bool {
  other.distance_to(place) < lots.least_spacing
    or other.distance_to(gate) < place.distance_to(gate) + gate_room
}

fn gates_near(place: Vector, network: Network) -> List<Gate> {
  var gates = List<Gate>()
  for number, way in network.ways {
    if way.kind == :highway { continue }
    (nearest, aside) = (way.track.approach(place), F64(way.kind.half_width) + curb_gap)
    if nearest.gap > aside + reach { continue }

    // The steps are in line with the nearest place, so that a gate can be straight ahead.
    var along = nearest.along - (nearest.along / lots.step).floor() * lots.step
    while along <= way.track.length() {
      street = way.track.pose_at(along)
      pose = Pose { place: street.beside(aside), heading: -street.heading.turned_right() }
      if serves(pose, place) {
        gates.push(Gate { address: Address { way: number, along }, pose })
      }

      along += lots.step
    }
  }

  gates
}

// Whether a lot that's square to the street could hold both the gate and the building.
fn serves(gate: Pose, place: Vector) -> Bool {
  offset = gate.place - place
  offset.length() <= reach
    and offset.dot(gate.heading) >= building_radius
    and offset.cross(gate.heading).abs() < lots.side_yard
}

fn off_the_roads(place: Vector, gate: Pose, ground: Ground) -> List<Vector>? {
  ahead = (gate.place - place).dot(gate.heading)
  front = place + gate.heading * ahead

  // A lot that stretches forward gives up as much at the back, so that no sheet can fit inside it.
  back = front - gate.heading * (min(ahead, lots.setback) + back_yard)
  side = gate.heading.turned_right() * lots.side_yard
  var shape = mat.cut_to_fit([front - side, gate.place, front + side, back + side, back - side])
  if not shape.has(gate.place) { return none }

  for patch in ground.near(place) {
    if asphalt.clears(shape.map(Point.near), Patch { ..patch, radius: patch.radius + 4 }) {
      continue
    }

    shape = try cut_back(shape, place, gate.place, patch)
  }

  shape
}

// A cut has to spare both the building and the gate. It follows the road's edge if it can, and
// otherwise faces some part of the path between the two.
fn cut_back(shape: [Vector], place: Vector, gate: Vector, patch: Patch) -> List<Vector>? {
  (from, to) = (patch.from.vector(), patch.to.vector())
  rightward = (to - from).unit().turned_right()
  path = List.filled_by(17, i => place.toward(gate, F64(i) / 16.0))
  for inward in [rightward, -rightward]
      + path.map(it => (it - it.nearest_on_segment(from, to)).unit()) {
    end = if from.dot(inward) > to.dot(inward) { from } else { to }
    edge = end + inward * (F64(patch.radius) + cut_gap)
    if inward.dot(place - edge) >= building_radius and inward.dot(gate - edge) > 0.0 {
      return shapes.clipped(shape, edge, inward)
    }
  }

  none
}
