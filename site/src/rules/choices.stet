// The size to print at, and which sheets are chosen at each play size.
import json { Json }
import ./play_sizes { Cell, PlaySize }
import ./whole_mat { PerSide }

// The whole mat can be printed with this many sheets along each side.
pub const whole_mat_sides: List<PerSide> = [1, 2, 3, 4, 6]

pub type Layout = whole_mat(PerSide) | play(PlaySize)
pub Layout is Json

// A size that isn't in `by_hand` follows the town.
pub data Choices { layout: Layout = :whole_mat(2), by_hand: Map<PlaySize, Set<Cell>> = Map() }
pub Choices is Json

// Reads what the browser has kept. It's none if that's damaged, or has a choice that isn't offered.
pub fn from_text(text: Str) -> Choices? {
  kept = try json.try_decode<Choices>(text)
  if kept.layout is :whole_mat(per_side) and not whole_mat_sides.has(per_side) { return none }
  if kept.by_hand.all((size, cells) => cells.all(cell => size.has(cell))) { kept } else { none }
}

pub fn Choices.chosen(self, size: PlaySize, of_town: [Cell]) -> Set<Cell> {
  claim every cell: Cell {
    result.has(cell)
      == if @by_hand.get(size) is some(cells) { cells.has(cell) } else { of_town.has(cell) }
  }

  @by_hand.get(size) else Set.of(of_town)
}

// Adds or drops one sheet.
pub fn Choices.toggle(edit self, size: PlaySize, tapped: Cell, of_town: [Cell]) {
  claim @by_hand.get(size) is some(cells) and every cell: Cell {
    (cells.has(cell) != (old self).chosen(size, of_town).has(cell)) == (cell == tapped)
  }

  claim differ_only_at(size, self, old self)

  var cells = @chosen(size, of_town)
  if not cells.swap_remove(tapped) { cells.add(tapped) }
  @by_hand[size] = cells
}

pub fn Choices.choose_rectangle(edit self, size: PlaySize, from: Cell, to: Cell) {
  claim @by_hand.get(size) is some(cells) and every cell: Cell {
    cells.has(cell)
      == (size.has(cell)
        and (from.row <= cell.row <= to.row or to.row <= cell.row <= from.row)
        and (from.column <= cell.column <= to.column or to.column <= cell.column <= from.column))
  }

  claim differ_only_at(size, self, old self)

  @by_hand[size] = rectangle(size, from, to)
}

pub fn Choices.follow_town(edit self, size: PlaySize) {
  claim not @by_hand.has(size) and differ_only_at(size, self, old self)

  @by_hand.swap_remove(size)
}

// The sheets from one corner to the opposite one.
pub fn rectangle(size: PlaySize, from: Cell, to: Cell) -> Set<Cell> {
  Set.of(
    size.cells().filter(
      cell => min(from.row, to.row) <= cell.row <= max(from.row, to.row)
        and min(from.column, to.column) <= cell.column <= max(from.column, to.column)
    )
  )
}

spec fn differ_only_at(size: PlaySize, one: Choices, other: Choices) -> Bool {
  one.layout == other.layout and every it: PlaySize {
    it == size or identical(one.by_hand.get(it), other.by_hand.get(it))
  }
}
