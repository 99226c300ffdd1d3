// The sheets that are to be printed in one go, and what the dialog says about them.
import ./mat { Bounds }
import ./play_sizes { Cell, PlaySize }

pub const most_sheets = 100

pub type Batch {
  pub readonly size: PlaySize,
  pub readonly cells: List<Cell>,
  pub readonly left_out: Int,
  is_mat_blank: Bool,
}

// The cells are put in reading order. `left_out` counts the town's sheets that aren't chosen.
pub fn Batch.new(size: PlaySize, chosen: Set<Cell>, of_town: [Cell]) -> Batch {
  claim every cell: Cell {
    result.cells.has(cell) == (size.has(cell) and chosen.has(cell))
  }

  Batch {
    size,
    cells: size.cells().filter(cell => chosen.has(cell)),
    left_out: of_town.count(cell => not chosen.has(cell)),
    is_mat_blank: of_town.is_empty(),
  }
}

// What to do if these can't be printed.
pub fn Batch.refusal(self) -> Text? {
  claim (result is none) == (1 <= @cells.size <= 100)

  if @cells.size > most_sheets {
    return "One go prints up to {most_sheets} sheets, so choose fewer by dragging across part of the town."
  }

  if not @cells.is_empty() { return none }
  if @is_mat_blank {
    "There's nothing to print yet, so draw a road or tap a sheet."
  } else {
    "There's nothing to print, so tap a sheet or press Just the town."
  }
}

// The rectangle around the sheets' own parts.
pub fn Batch.area(self) -> Bounds? {
  if @cells.is_empty() { return none }
  Bounds.around(@cells.flat_map(cell => @size.own_part(cell).corners()))
}

// Such as "4 sheets, 96 × 16 cm".
pub fn Batch.measures(self) -> Text {
  area = @area() else return "No sheets"
  per_cm = 10 * @size.units_per_mm
  "{@cells.size.with_noun("sheet", "sheets")}, {area.width() / per_cm} × {area.height() / per_cm} cm"
}

pub fn Batch.summary(self) -> Text {
  chosen = if @cells.is_empty() { "No sheets are chosen." } else { "Chosen: {@measures()}." }
  match @left_out {
    0 => chosen
    1 => "{chosen} 1 of the town's sheets is left out."
    else => "{chosen} {@left_out} of the town's sheets are left out."
  }
}
