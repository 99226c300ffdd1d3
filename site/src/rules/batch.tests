import ./play_sizes { Line }

fn cell_at(row: Line, column: Line) -> Cell { Cell { row, column } }

const lane: List<Cell> = [cell_at(6, 2), cell_at(6, 3), cell_at(6, 4), cell_at(6, 5)]

test "the summary has the count, the rectangle and what's left out" {
  expect Batch(:toy_cars, Set.of(lane), lane).summary() == "Chosen: 4 sheets, 96 × 16 cm."
  expect Batch(:toy_cars, Set.of(lane[..3] + [cell_at(5, 2)]), lane).summary()
    == "Chosen: 4 sheets, 72 × 32 cm. 1 of the town's sheets is left out."
  expect Batch(:wide_roads, Set.of([cell_at(19, 19)]), lane).summary()
    == "Chosen: 1 sheet, 24 × 16 cm. 4 of the town's sheets are left out."
  expect Batch(:toy_cars, Set<Cell>(), []).summary() == "No sheets are chosen."
}

test "sheets are in reading order, however they were chosen" (size: PlaySize, chosen: List<Cell>) {
  cells = Batch(size, Set.of(chosen), []).cells
  expect cells
    == Set.of(chosen.filter(it => size.has(it))).keys().sorted_by(it => (it.row, it.column))
}

test "a refusal says what to do" {
  all = PlaySize.toy_cars.cells()
  expect Batch(:toy_cars, Set.of(all[..100]), lane).refusal() is none
  expect Batch(:toy_cars, Set.of(all[..101]), lane).refusal() is some(it)
    and it.contains("choose fewer")
  expect Batch(:toy_cars, Set<Cell>(), []).refusal() is some(it)
    and it.contains("draw a road or tap a sheet")
  expect Batch(:toy_cars, Set<Cell>(), lane).refusal() is some(it) and it.contains("Just the town")
}
