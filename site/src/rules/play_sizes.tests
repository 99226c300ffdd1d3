test "each size has the lanes, the sheets and the grid of its table" {
  (size, lane, width, height, last) = each(
    (PlaySize.game_pieces, 30, 1440, 960, "J10"),
    (PlaySize.toy_cars, 45, 960, 640, "O15"),
    (PlaySize.wide_roads, 60, 720, 480, "T20"),
  )
  cells = size.cells()
  expect size.lane_mm() == lane
  expect size.own_part(cells[0]) == Bounds { left: 0, top: 0, right: width, bottom: height }
  expect [cells[0], cells[1], cells[size.per_side], cells[cells.size - 1]].map(it => it.name())
    == ["A1", "A2", "B1", last]
}

test "a picture has flaps on its right and bottom, except at the mat's edge" {
  expect PlaySize.toy_cars.picture(Cell { row: 6, column: 3 })
    == Bounds { left: 2880, top: 3840, right: 3880, bottom: 4520 }
  expect PlaySize.game_pieces.picture(Cell { row: 9, column: 0 })
    == Bounds { left: 0, top: 8640, right: 1500, bottom: 9600 }
  expect PlaySize.game_pieces.picture(Cell { row: 9, column: 9 })
    == Bounds { left: 12_960, top: 8640, right: 14_400, bottom: 9600 }
}

test "a sheet's neighbors are those on the mat" {
  expect PlaySize.toy_cars.neighbors_of(Cell { row: 6, column: 3 }) == "← G3 · ↑ F4 · ↓ H4 · → G5"
  expect PlaySize.wide_roads.neighbors_of(Cell { row: 19, column: 19 }) == "← T19 · ↑ S20"
}
