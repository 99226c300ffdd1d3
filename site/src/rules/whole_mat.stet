// Cuts the whole mat into a few sheets that are taped edge to edge. play_sizes.stet has bigger
// grids.
import ./mat { Bounds, Point }
import ./sheet_names

// The picture on each sheet, which fits on both A4 and Letter.
pub const picture_width_mm = 255
pub const picture_height_mm = 170

// How many sheets there are along each side of the mat.
pub type PerSide = Int where 1 <= it <= 6

pub data Sheet { key name: Text, area: Bounds, neighbors: Text }

// The sheets in reading order.
pub fn cut(count: PerSide) -> List<Sheet> {
  var all = List<Sheet>()
  for row in 0..count {
    for column in 0..count {
      all.push(Sheet {
        name: sheet_names.name_of(row, column),
        area: area_of(row, column, count),
        neighbors: sheet_names.neighbors_of(row, column, count),
      })
    }
  }

  all
}

fn area_of(row: Int, column: Int, count: PerSide) -> Bounds {
  Bounds {
    left: mat.width * column / count,
    top: mat.height * row / count,
    right: mat.width * (column + 1) / count,
    bottom: mat.height * (row + 1) / count,
  }
}

test "the sheets cover the mat, with no gap and no overlap" (count: PerSide, point: Point) {
  areas = cut(count).map(sheet => sheet.area)
  expect areas.any(area => area.has(point))
  expect areas.sum(it => (it.right - it.left) * (it.bottom - it.top)) == mat.width * mat.height
}
