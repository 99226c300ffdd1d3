// The ground that a building has to itself. It starts as five corners, and is cut back twice: from
// the roads, and to its fences with the neighbors.
//
// A house and a stray are cut from the roads in different ways. A house was put where it has room
// to spare, so its cuts can't fail, and they come last, when the fences have left less to cut. A
// stray takes the roads as it finds them, so its cuts come first, since they decide whether a gate
// will do.
import ./asphalt { Patch }
import ./fences { Site }
import ./ground { Ground }
import ./landmarks { Landmark, LandmarkKind }
import ./lot_sizes {
  back_yard, building_radius, curb_gap, cut_gap, house_radius, rounding_margin, setback, side_yard,
}
import ./mat { Point }
import ./network { Address }
import ./shapes
import ./track { Pose }
import ./vector { Vector }

// A lot whose neighbors have yet to take their part of `shape`.
pub data Plot {
  address: Address,
  house: Pose,
  landmark: LandmarkKind?,
  gate: Vector,
  shape: List<Vector>,
  is_stray: Bool,
}

// A place at a curb, whose heading points across the street.
pub data Gate { address: Address, pose: Pose }

// Keeping off the roads, or on the mat, would cost a stray its gate or a part of its building.
pub type NoRoom {}

pub fn Plot.site(self) -> Site { Site { place: @house.place, gate: @gate } }

pub spec fn Plot.holds(self, landmark: Landmark) -> Bool {
  @landmark == landmark.kind and identical(@house, landmark.house)
}

// A house's gate is straight in front of it.
pub fn for_house(house: Pose, address: Address) -> Plot {
  gate = house.place + house.heading * (setback - curb_gap)
  back = house.place - house.heading * back_yard
  shape = five_corners(gate, back, gate: Pose { place: gate, heading: house.heading })
  Plot { address, house, landmark: none, gate, shape, is_stray: false }
}

// A stray's plot is square to the street at its gate, whichever way the building faces.
pub fn for_stray(landmark: Landmark, gate: Gate, ground: Ground) -> Plot {
  (place, heading) = (landmark.house.place, gate.pose.heading)
  ahead = (gate.pose.place - place).dot(heading)
  front = place + heading * ahead

  // A lot that stretches forward gives up as much at the back, so that no sheet can fit inside it.
  back = front - heading * (min(ahead, setback) + back_yard)
  whole = mat.cut_to_fit(five_corners(front, back, gate: gate.pose))
  if not whole.has(gate.pose.place) { fail NoRoom {} }

  Plot {
    address: gate.address,
    house: landmark.house,
    landmark: landmark.kind,
    gate: gate.pose.place,
    shape: off_the_roads(whole, place, ground, it => cut_for_stray(place, gate.pose.place, it)),
    is_stray: true,
  }
}

// The finished lot's corners, among all the town's sites.
pub fn Plot.corners(self, sites: [Site], ground: Ground) -> List<Point> {
  own = fences.own_part(@shape, @site(), sites)
  if @is_stray { return own.map(Point.near) }
  off_the_roads(own, @house.place, ground, it => cut_for_house(@house, it)).map(Point.near)
}

// Where a house's driveway crosses the sidewalk.
pub fn driveway_of(house: Pose) -> Vector { house.place + house.heading * (setback - 25.0) }

// `front` and `back` are the middles of those two sides. The gate is a corner too, so that a lot on
// the outside of a curve still reaches the sidewalk.
fn five_corners(front: Vector, back: Vector, gate: Pose) -> List<Vector> {
  side = gate.heading.turned_right() * side_yard
  [front - side, gate.place, front + side, back + side, back - side]
}

// Cuts a shape back from each patch of asphalt that it doesn't clear, starting with the nearest to
// `building`. A cut is a place on a straight line, whose heading points to the side that's kept.
fn off_the_roads<E>(
  take shape: List<Vector>,
  building: Vector,
  ground: Ground,
  cut_from: fn(Patch) -> Pose fails E,
) -> List<Vector> fails E {
  var corners = shape.map(Point.near)
  for patch in ground.near(building) {
    if asphalt.clears(corners, Patch { ..patch, radius: patch.radius + rounding_margin }) {
      continue
    }

    cut = cut_from(patch)
    shape = shapes.clipped(shape, cut.place, cut.heading)
    corners = shape.map(Point.near)
  }

  shape
}

// The cut follows the road's edge if that spares the house and its driveway. Otherwise it faces the
// house.
fn cut_for_house(house: Pose, patch: Patch) -> Pose {
  (from, to) = (patch.from.vector(), patch.to.vector())
  nearest = house.place.nearest_on_segment(from, to)
  facing = (house.place - nearest).unit()
  rightward = (to - from).unit().turned_right()
  square = rightward * rightward.dot(facing).sign()

  edge = F64(patch.radius) + curb_gap
  spares_house = square.dot(house.place - nearest) > edge + house_radius
  spares_driveway = square.dot(driveway_of(house) - nearest) > edge
  inward = if spares_house and spares_driveway { square } else { facing }
  Pose { place: nearest + inward * edge, heading: inward }
}

// The cut has to spare both the building and the gate. It follows the road's edge if it can, and
// otherwise faces some part of the path between the two.
fn cut_for_stray(place: Vector, gate: Vector, patch: Patch) -> Pose {
  (from, to) = (patch.from.vector(), patch.to.vector())
  rightward = (to - from).unit().turned_right()
  path = List.filled_by(17, i => place.toward(gate, F64(i) / 16.0))
  for inward in [rightward, -rightward]
      + path.map(it => (it - it.nearest_on_segment(from, to)).unit()) {
    end = if from.dot(inward) > to.dot(inward) { from } else { to }
    edge = end + inward * (F64(patch.radius) + cut_gap)
    if inward.dot(place - edge) >= building_radius and inward.dot(gate - edge) > 0.0 {
      return Pose { place: edge, heading: inward }
    }
  }

  fail NoRoom {}
}
