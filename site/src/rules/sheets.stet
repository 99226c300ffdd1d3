// Cuts the mat into sheets of paper.
import ./mat { Bounds, Point }

// The picture on each sheet, which fits on both A4 and Letter.
pub const width_mm = 255
pub const height_mm = 170

// How many sheets there are along each side of the mat.
pub type PerSide = Int where 1 <= it <= 6

pub data Sheet { key name: Text, area: Bounds, neighbors: Text }

// The sheets in reading order. Rows have letters, and columns have numbers.
pub fn cut(count: PerSide) -> List<Sheet> {
  var all = List<Sheet>()
  for row in 0..count {
    for column in 0..count {
      all.push(Sheet {
        name: name_of(row, column),
        area: area_of(row, column, count),
        neighbors: neighbors_of(row, column, count),
      })
    }
  }

  all
}

fn area_of(row: Int, column: Int, count: PerSide) -> Bounds {
  Bounds {
    left: mat.width * column / count,
    top: mat.height * row / count,
    right: mat.width * (column + 1) / count,
    bottom: mat.height * (row + 1) / count,
  }
}

pub fn letter_of(row: Int) -> Str { "ABCDEFGHIJKLMNOPQRST"[row..row + 1] }
pub fn name_of(row: Int, column: Int) -> Text { "{letter_of(row)}{column + 1}" }

pub fn neighbors_of(row: Int, column: Int, count: Int) -> Text {
  var sides = List<Text>()
  if column > 0 { sides.push("← {name_of(row, column - 1)}") }
  if row > 0 { sides.push("↑ {name_of(row - 1, column)}") }
  if row + 1 < count { sides.push("↓ {name_of(row + 1, column)}") }
  if column + 1 < count { sides.push("→ {name_of(row, column + 1)}") }
  sides.join(" · ")
}

test "the sheets cover the mat, with no gap and no overlap" (count: PerSide, point: Point) {
  areas = cut(count).map(sheet => sheet.area)
  expect areas.any(area => area.has(point))
  expect areas.sum(it => (it.right - it.left) * (it.bottom - it.top)) == mat.width * mat.height
}
