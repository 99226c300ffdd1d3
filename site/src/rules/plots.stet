// Finds the ground for a landmark that no longer stands just where a house would. The building
// can't move, so its gate and its fence do.
import ./asphalt { Patch }
import ./ground { Ground }
import ./landmarks { Landmark }
import ./lots { Address, back_yard, curb_gap, house_radius }
import ./mat { Point }
import ./network { Network }
import ./roads
import ./shapes
import ./track { Pose }
import ./vector { Vector }

// `shape` is off the roads, and has the gate for a corner. The neighbors have yet to take their
// part.
pub data Plot { landmark: Landmark, address: Address, gate: Vector, shape: List<Vector> }

// How far a gate may be from the building. That's enough for any street that its first lot touched.
const reach = back_yard + F64(roads.sidewalk)

// However close a road comes, the lot keeps this much around the building's middle.
pub const building_radius = house_radius - curb_gap

// A fence runs halfway between two buildings, and has to leave room for the gate.
const gate_room = 40.0

// Cuts come closer to the curb than a gate does, so that they can pass it.
const cut_gap = 5.0

// A place at a curb, whose heading points across the street.
data Gate { address: Address, pose: Pose }

// `others` has the places of the other landmarks. It's none if no street can be reached.
pub fn find(landmark: Landmark, others: [Vector], network: Network, ground: Ground) -> Plot? {
  claim if result is some(plot) { identical(plot.landmark, landmark) }

  place = landmark.house.place
  front = place + landmark.house.heading * lots.setback
  for gate in gates_near(place, network).sorted_by(it => it.pose.place.distance_to(front)) {
    if others.any(other => crowds(other, place, gate.pose.place)) { continue }
    shape = off_the_roads(place, gate.pose, ground) else continue
    return Plot { landmark, address: gate.address, gate: gate.pose.place, shape }
  }

  none
}

pub fn Plot.is_crowded_by(self, house: Pose) -> Bool {
  crowds(house.place, @landmark.house.place, @gate)
}

fn crowds(other: Vector, place: Vector, gate: Vector) -> Bool {
  other.distance_to(place) < lots.least_spacing
    or other.distance_to(gate) < place.distance_to(gate) + gate_room
}

fn gates_near(place: Vector, network: Network) -> List<Gate> {
  var gates = List<Gate>()
  for number, way in network.ways {
    if way.kind == :highway { continue }
    (nearest, aside) = (way.track.approach(place), F64(way.kind.half_width) + curb_gap)
    if nearest.gap > aside + reach { continue }

    // The steps are in line with the nearest place, so that a gate can be straight ahead.
    var along = nearest.along - (nearest.along / lots.step).floor() * lots.step
    while along <= way.track.length() {
      street = way.track.pose_at(along)
      pose = Pose { place: street.beside(aside), heading: -street.heading.turned_right() }
      if serves(pose, place) {
        gates.push(Gate { address: Address { way: number, along }, pose })
      }

      along += lots.step
    }
  }

  gates
}

// Whether a lot that's square to the street could hold both the gate and the building.
fn serves(gate: Pose, place: Vector) -> Bool {
  offset = gate.place - place
  offset.length() <= reach
    and offset.dot(gate.heading) >= building_radius
    and offset.cross(gate.heading).abs() < lots.side_yard
}

fn off_the_roads(place: Vector, gate: Pose, ground: Ground) -> List<Vector>? {
  ahead = (gate.place - place).dot(gate.heading)
  front = place + gate.heading * ahead

  // A lot that stretches forward gives up as much at the back, so that no sheet can fit inside it.
  back = front - gate.heading * (min(ahead, lots.setback) + back_yard)
  side = gate.heading.turned_right() * lots.side_yard
  var shape = mat.cut_to_fit([front - side, gate.place, front + side, back + side, back - side])
  if not shape.has(gate.place) { return none }

  for patch in ground.near(place) {
    if asphalt.clears(shape.map(Point.near), Patch { ..patch, radius: patch.radius + 4 }) {
      continue
    }

    shape = try cut_back(shape, place, gate.place, patch)
  }

  shape
}

// A cut has to spare both the building and the gate. It follows the road's edge if it can, and
// otherwise faces some part of the path between the two.
fn cut_back(shape: [Vector], place: Vector, gate: Vector, patch: Patch) -> List<Vector>? {
  (from, to) = (patch.from.vector(), patch.to.vector())
  rightward = (to - from).unit().turned_right()
  path = List.filled_by(17, i => place.toward(gate, F64(i) / 16.0))
  for inward in [rightward, -rightward]
      + path.map(it => (it - it.nearest_on_segment(from, to)).unit()) {
    end = if from.dot(inward) > to.dot(inward) { from } else { to }
    edge = end + inward * (F64(patch.radius) + cut_gap)
    if inward.dot(place - edge) >= building_radius and inward.dot(gate - edge) > 0.0 {
      return shapes.clipped(shape, edge, inward)
    }
  }

  none
}
