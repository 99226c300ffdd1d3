// Finds the town's sheets: those whose own part holds any road, sidewalk, junction or lot.
import ./asphalt { Patch }
import ./lots { Lot }
import ./mat { Point }
import ./network { Junction, Radius }
import ./overlap { keeps_away }
import ./play_sizes { Cell, PlaySize }
import ./roads { Road, RoadKind, sidewalk }
import ./town { Town }

// Half the width of the line that's drawn round a lot.
const fence = 7

// They're in reading order.
pub fn sheets_of(town: Town, size: PlaySize) -> List<Cell> {
  claim every cell in result { size.has(cell) }
  claim every cell: Cell {
    if size.has(cell) and not result.has(cell) { is_bare(size.own_part(cell).corners(), town) }
  }

  (covered, grid) = (patches_of(town), size.cells())
  var found = List<Cell>()
  for done, cell in grid {
    invariant every it in grid[..done] {
      found.has(it) or is_bare(size.own_part(it).corners(), town)
    }

    if asphalt.clears_all(size.own_part(cell), covered) {
      proof clear_is_bare(size.own_part(cell).corners(), town, covered)
    } else {
      found.push(cell)
    }
  }

  found
}

// No place in the shape is on a road, a junction or their sidewalks, or on the fence of a lot. An
// avenue's first and last pieces have square ends, so this only covers a lane's width of those.
spec fn is_bare(corners: [Point], town: Town) -> Bool {
  opaque

  (every road in town.network.roads {
    every end in 1..road.points.size {
      is_square = road.kind == :avenue and (end == 1 or end == road.points.size - 1)
      reach = 40 + if is_square { 90 } else { road.kind.half_width }
      keeps_away(corners, road.points[end - 1], road.points[end], reach)
    }
  })
    and (every junction in town.network.junctions {
      keeps_away(corners, junction.point, junction.point, junction.paved_radius() + 40)
    })
    and (every lot in town.lots {
      every i, corner in lot.corners {
        keeps_away(corners, corner, lot.corners[(i + 1) % lot.corners.size], 7)
      }
    })
}

fn patches_of(town: Town) -> List<Patch> {
  claim has_all_of(result, town)

  avenues = town.network.roads.filter(road => road.kind == :avenue)
  town.network.junctions.map(drawn_disc_of)
    + pieces_of(town.network.roads)
    + fences_of(town.lots)
    + avenues.flat_map(square_ends)
}

fn pieces_of(all: [Road]) -> List<Patch> {
  claim every road in all {
    every end in 1..road.points.size { result.has(piece_of(road, end)) }
  }

  var pieces = List<Patch>()
  for road in all {
    for end in 1..road.points.size { pieces.push(piece_of(road, end)) }
  }

  pieces
}

// No sheet fits inside a lot, so a lot's fence is enough to find it by.
fn fences_of(all: [Lot]) -> List<Patch> {
  claim every lot in all {
    every side in 0..lot.corners.size { result.has(side_of(lot.corners, side, fence)) }
  }

  var sides = List<Patch>()
  for lot in all {
    for side in 0..lot.corners.size { sides.push(side_of(lot.corners, side, fence)) }
  }

  sides
}

// A junction as it's drawn, sidewalk and all.
fn drawn_disc_of(junction: Junction) -> Patch {
  Patch { from: junction.point, to: junction.point, radius: junction.paved_radius() + sidewalk }
}

// A patch is round at its ends. Where an avenue stops at a lane, that would reach across the lane
// to a sheet of bare grass, so those pieces are narrowed, and `square_ends` has the rest of them.
fn piece_of(road: Road, end: Size) -> Patch {
  is_square = road.kind == :avenue and (end == 1 or end == road.points.size - 1)
  kind = if is_square { RoadKind.lane } else { road.kind }
  Patch { ..asphalt.patch_of(road, end), radius: kind.half_width + sidewalk }
}

// The outlines of a road's first and last pieces, and the bends that join them to the rest.
fn square_ends(road: Road) -> List<Patch> {
  reach = road.kind.half_width + sidewalk
  var all = List<Patch>()
  for points in [road.points, road.points.reversed()] {
    (end, bend) = (points[0].vector(), points[1].vector())
    aside = (bend - end).unit().turned_right() * F64(reach)
    corners = mat.cut_to_fit([end - aside, end + aside, bend + aside, bend - aside]).map(Point.near)

    // A radius of 1 makes up for rounding the corners.
    for side in 0..corners.size { all.push(side_of(corners, side, 1)) }
    if points.size > 2 {
      all.push(Patch { from: points[1], to: points[1], radius: reach })
    }
  }

  all
}

fn side_of(corners: [Point], side: Size, radius: Radius) -> Patch {
  Patch { from: corners[side], to: corners[(side + 1) % corners.size], radius }
}

spec fn has_all_of(all: [Patch], town: Town) -> Bool {
  (every junction in town.network.junctions {
    any disc in all {
      disc.from == junction.point
        and disc.to == junction.point
        and disc.radius == junction.paved_radius() + sidewalk
    }
  })
    and (every road in town.network.roads {
      every end in 1..road.points.size { all.has(piece_of(road, end)) }
    })
    and (every lot in town.lots {
      every side in 0..lot.corners.size { all.has(side_of(lot.corners, side, fence)) }
    })
}

proof fn clear_is_bare(corners: [Point], town: Town, all: [Patch]) {
  require has_all_of(all, town)
  require every patch in all { asphalt.is_off(corners, patch) }

  claim is_bare(corners, town)

  prove every patch in all { keeps_away(corners, patch.from, patch.to, patch.radius) } by {
    overlap.fence_keeps_off(corners, patch)
  }
}
