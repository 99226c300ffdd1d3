// Finds the town's sheets: those whose own part holds any road, sidewalk, junction or lot.
import ./asphalt { Patch }
import ./mat { Point }
import ./overlap { keeps_away }
import ./play_sizes { Cell, PlaySize }
import ./roads { sidewalk }
import ./town { Town }

// Half the width of the line that's drawn round a lot.
const fence = 7

// They're in reading order.
pub fn sheets_of(town: Town, size: PlaySize) -> List<Cell> {
  claim every cell in result { size.has(cell) }
  claim every cell: Cell {
    if size.has(cell) and not result.has(cell) { is_bare(size.own_part(cell).corners(), town) }
  }

  (covered, grid) = (patches_of(town), size.cells())
  var found = List<Cell>()
  for done, cell in grid {
    invariant every it in grid[..done] {
      found.has(it) or is_bare(size.own_part(it).corners(), town)
    }

    if asphalt.clears_all(size.own_part(cell), covered) {
      proof clear_is_bare(size.own_part(cell).corners(), town, covered)
    } else {
      found.push(cell)
    }
  }

  found
}

// No place in the shape is on a road, a junction or their sidewalks, or on the fence of a lot.
spec fn is_bare(corners: [Point], town: Town) -> Bool {
  opaque

  (every road in town.network.roads {
    every end in 1..road.points.size {
      keeps_away(corners, road.points[end - 1], road.points[end], road.kind.half_width + 40)
    }
  })
    and (every junction in town.network.junctions {
      keeps_away(corners, junction.point, junction.point, junction.radius + 40)
    })
    and (every lot in town.lots {
      every i, corner in lot.corners {
        keeps_away(corners, corner, lot.corners[(i + 1) % lot.corners.size], 7)
      }
    })
}

// No sheet fits inside a lot, so a lot's fence is enough to find it by.
fn patches_of(town: Town) -> List<Patch> {
  claim has_all_of(result, town)

  var all = town.network.junctions.map(junction => with_sidewalk(asphalt.disc_of(junction)))
  for road in town.network.roads {
    for end in 1..road.points.size { all.push(with_sidewalk(asphalt.patch_of(road, end))) }
  }

  for lot in town.lots {
    for side in 0..lot.corners.size { all.push(fence_of(lot.corners, side)) }
  }

  all
}

fn with_sidewalk(patch: Patch) -> Patch { Patch { ..patch, radius: patch.radius + sidewalk } }

fn fence_of(corners: [Point], side: Size) -> Patch {
  Patch { from: corners[side], to: corners[(side + 1) % corners.size], radius: fence }
}

spec fn has_all_of(all: [Patch], town: Town) -> Bool {
  (every junction in town.network.junctions { all.has(with_sidewalk(asphalt.disc_of(junction))) })
    and (every road in town.network.roads {
      every end in 1..road.points.size { all.has(with_sidewalk(asphalt.patch_of(road, end))) }
    })
    and (every lot in town.lots {
      every side in 0..lot.corners.size { all.has(fence_of(lot.corners, side)) }
    })
}

proof fn clear_is_bare(corners: [Point], town: Town, all: [Patch]) {
  require has_all_of(all, town)
  require every patch in all { asphalt.is_off(corners, patch) }

  claim is_bare(corners, town)

  prove every patch in all { keeps_away(corners, patch.from, patch.to, patch.radius) } by {
    overlap.fence_keeps_off(corners, patch)
  }
}
