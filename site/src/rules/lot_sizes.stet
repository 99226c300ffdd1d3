// The measurements of a lot. A building's place is its middle.
import ./roads
import ./vector { Vector }

// A house fits in a circle of this radius.
pub const house_radius = 150.0

// From the curb to a house, and from there to the back fence.
pub const setback = 225.0
pub const back_yard = 400.0

// How much of a street each house gets, and how far its lot may reach to each side.
pub const frontage = 380.0
pub const side_yard = frontage * 0.9

// A house keeps this far from any other, and from any road.
pub const least_spacing = 2.0 * house_radius + 20.0
pub const least_gap_to_road = house_radius + F64(roads.sidewalk) + 10.0

// A lot stops this short of the curb, so that rounding its corners can't put it on the road.
pub const curb_gap = 8.0

// A landmark's lot may be cut closer to the curb than its gate is, so that a cut can pass the gate.
pub const cut_gap = 5.0

// A lot that clears a road by less than this might not, once a later cut has been rounded.
pub const rounding_margin = 4

// However close a road or a fence comes, the lot keeps this much around its building.
pub const building_radius = house_radius - curb_gap

// How far a landmark's gate may be from it. That's enough for any street that its first lot
// touched.
pub const furthest_gate = back_yard + F64(roads.sidewalk)

// A fence passes no closer than `gatepost` to a gate. One that's to run halfway between two
// buildings needs the gate to be `gate_room` nearer to its own.
pub const gatepost = 10.0
pub const gate_room = 40.0

// No lot reaches even half this far from its building, so two buildings that are further apart need
// no fence, and can't be in each other's way.
pub const neighbor_range = 3.0 * back_yard

expect Vector(furthest_gate, side_yard).length() < neighbor_range / 2.0

// How finely a street is searched for a place for a house or a gate.
pub const search_step = 40.0
