// The sizes that are big enough to play on. Each cuts the whole mat into a fixed grid of sheets.
import json { Json }
import ./mat { Bounds, Point }
import ./roads { RoadKind }
import ./sheet_names

// A sheet's own part, and the glue flap that carries its picture on to the right and below.
pub const own_width_mm = 240
pub const own_height_mm = 160
pub const flap_mm = 10

pub table PlaySize | label: Str    | per_side: Int | units_per_mm: Int {
  game_pieces      | "Game pieces" | 10            | 6
  toy_cars         | "Toy cars"    | 15            | 4
  wide_roads       | "Wide roads"  | 20            | 3
}

pub PlaySize is Json

// A sheet's place in its grid, counted from the top left.
pub data Cell { row: Line, column: Line }
pub Cell is Json
pub type Line = Int where 0 <= it < 20

pub fn Cell.name(self) -> Text { sheet_names.name_of(@row, @column) }

pub fn PlaySize.lane_mm(self) -> Int { 2 * RoadKind.lane.half_width / @units_per_mm }
pub fn PlaySize.has(self, cell: Cell) -> Bool { cell.row < @per_side and cell.column < @per_side }

// The whole grid, in reading order.
pub fn PlaySize.cells(self) -> List<Cell> {
  claim every cell: Cell { result.has(cell) == @has(cell) }

  all = List.filled_by(@per_side * @per_side, n => Cell {
    row: n / @per_side,
    column: n % @per_side,
  })

  prove every cell: Cell {
    if @has(cell) { all[cell.row * @per_side + cell.column] == cell }
  }

  all
}

pub fn PlaySize.neighbors_of(self, cell: Cell) -> Text {
  sheet_names.neighbors_of(cell.row, cell.column, @per_side)
}

pub fn PlaySize.own_part(self, cell: Cell) -> Bounds {
  require @has(cell)

  claim result.width() == 240 * @units_per_mm and result.height() == 160 * @units_per_mm

  (width, height) = (own_width_mm * @units_per_mm, own_height_mm * @units_per_mm)
  Bounds {
    left: width * cell.column,
    top: height * cell.row,
    right: width * (cell.column + 1),
    bottom: height * (cell.row + 1),
  }
}

// What's printed on a sheet: its own part, and its flaps.
pub fn PlaySize.picture(self, cell: Cell) -> Bounds {
  require @has(cell)

  spec part = @own_part(cell)
  claim result.left == part.left and result.top == part.top
  claim result.right - part.right == if part.right == mat.width { 0 } else { 10 * @units_per_mm }
  claim result.bottom - part.bottom
    == if part.bottom == mat.height { 0 } else { 10 * @units_per_mm }

  (own, flap) = (@own_part(cell), flap_mm * @units_per_mm)
  Bounds {
    ..own,
    right: min(own.right + flap, mat.width),
    bottom: min(own.bottom + flap, mat.height),
  }
}

// Nothing is missing or doubled: each unit square of the mat is in the own part of just one sheet.
pub proof fn sheets_tile_the_mat(size: PlaySize, corner: Point) {
  require corner.x < mat.width, corner.y < mat.height

  claim any cell: Cell { owns(size, cell, corner) }
  claim every one: Cell {
    every other: Cell {
      if owns(size, one, corner) and owns(size, other, corner) { one == other }
    }
  }

  prove owns(
    size,
    Cell {
      row: corner.y / (own_height_mm * size.units_per_mm),
      column: corner.x / (own_width_mm * size.units_per_mm),
    },
    corner,
  )
}

// Whether a sheet's own part has the unit square that's to the right of a point and below it.
spec fn owns(size: PlaySize, cell: Cell, corner: Point) -> Bool {
  size.has(cell)
    and size.own_part(cell).left <= corner.x < size.own_part(cell).right
    and size.own_part(cell).top <= corner.y < size.own_part(cell).bottom
}
