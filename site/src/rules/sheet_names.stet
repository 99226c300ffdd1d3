// What sheets are called, in any grid. Rows have letters, and columns have numbers.

pub fn letter_of(row: Int) -> Str { "ABCDEFGHIJKLMNOPQRST"[row..row + 1] }
pub fn name_of(row: Int, column: Int) -> Text { "{letter_of(row)}{column + 1}" }

// `count` is how many sheets there are along each side of the grid.
pub fn neighbors_of(row: Int, column: Int, count: Int) -> Text {
  var sides = List<Text>()
  if column > 0 { sides.push("← {name_of(row, column - 1)}") }
  if row > 0 { sides.push("↑ {name_of(row - 1, column)}") }
  if row + 1 < count { sides.push("↓ {name_of(row + 1, column)}") }
  if column + 1 < count { sides.push("→ {name_of(row, column + 1)}") }
  sides.join(" · ")
}
