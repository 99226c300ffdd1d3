// Where the fence runs between two neighbors, so that each keeps its building and its way out.
import math { pi }
import ./lot_sizes { building_radius, gatepost, neighbor_range }
import ./shapes
import ./track { Pose }
import ./vector { Vector }

// The middle of a building, and the gate where its lot meets the street.
pub data Site { place: Vector, gate: Vector }

// The part of a shape that's on one site's side of the fence with each of its neighbors.
pub fn own_part(whole: [Vector], own: Site, sites: [Site]) -> List<Vector> {
  var shape: List<Vector> = whole
  for other in sites {
    if 0.0 < own.place.distance_to(other.place) < neighbor_range {
      // No fence spares them both if their ways out touch. A stray's gate is chosen so that can't
      // happen with another landmark, but houses are spaced without asking. A fence that runs
      // halfway then still keeps the two lots from overlapping.
      fence = between(own, other) else halfway(own, other)
      shape = shapes.clipped(shape, fence.place, fence.heading)
    }
  }

  shape
}

// Its heading points to the side that's `own`. It runs halfway between the buildings unless that
// would shut one in, and it's none if no straight fence would spare them both.
pub fn between(own: Site, other: Site) -> Pose? {
  away = (own.place - other.place).unit()
  middle = (own.place + other.place).dot(away) / 2.0
  if other.edge(away) <= middle <= -own.edge(-away) { return halfway(own, other) }

  // The neighbor tries exactly the opposite headings, and so comes to the same fence.
  headings = List.filled_by(89, i => {
    turn = Vector.at_angle(F64(i - 44) * pi / 90.0)
    away * turn.x + away.turned_right() * turn.y
  })

  heading = try headings.min_by(it => other.edge(it) + own.edge(-it))
  (near, far) = (other.edge(heading), -own.edge(-heading))
  if near <= far { Pose { place: heading * ((near + far) / 2.0), heading } } else { none }
}

fn halfway(own: Site, other: Site) -> Pose {
  Pose { place: own.place.toward(other.place, 0.5), heading: own.place - other.place }
}

// How far a site reaches in one direction.
fn Site.edge(self, heading: Vector) -> F64 {
  max(@place.dot(heading) + building_radius, @gate.dot(heading) + gatepost)
}
