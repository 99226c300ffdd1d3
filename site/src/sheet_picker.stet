// The whole town under a play size's grid, where sheets are chosen.
import extra/gestures
import ./picture/paths
import ./picture/scenery { StillTown }
import ./plan
import ./print_choices
import ./rules/batch { Batch }
import ./rules/choices
import ./rules/mat
import ./rules/play_sizes { Cell, Line, PlaySize }
import ./rules/sheet_names

// `to` is none until the pointer has gone to another sheet.
data Drag { from: Cell, to: Cell? = none }

// Give it a new key for each size.
pub view SheetPicker(chosen: Batch) {
  var pointers = gestures.Pointers.new()
  var drag: Drag? = none

  // The sheet that the keyboard is on, and where it was when Shift began a rectangle.
  var cursor = chosen.cells.first() else Cell { row: 0, column: 0 }
  var anchor: Cell? = none

  live size = chosen.size

  // A drag is only shown until it's let go, so that no pages are drawn on the way.
  live shown = if @drag is some(Drag { from, to: some(to) }) {
    Batch(@size, choices.rectangle(@size, from, to), print_choices.of_town)
  } else {
    chosen
  }

  live lit = Set.of(@shown.cells)

  // A second finger drops the drag, and leaves the browser to zoom.
  fn press(event: PointerEvent) {
    if event.button != 0 { return }
    @pointers.press(event)
    @anchor = none
    @drag = if @pointers.count() == 1 { Drag { from: cell_under(event, @size) } } else { none }
  }

  fn move(event: PointerEvent) {
    if @pointers.move(event) is none { return }
    cell = cell_under(event, @size)
    if edit @drag is some(it) and (cell != it.from or it.to is not none) { it.to = cell }
  }

  fn lift(event: PointerEvent) {
    @pointers.lift(event)
    Drag { from, to } = @drag.take() else return
    match to {
      some(corner) => print_choices.choose_rectangle(@size, from, corner)
      none => print_choices.toggle(@size, from)
    }
  }

  fn cancel(event: PointerEvent) {
    @pointers.cancel(event)
    @drag = none
  }

  fn press_key(event: KeyEvent) {
    next = step_from(@cursor, event.key, @size) else return
    event.prevent_default()
    @anchor = if event.shift { @anchor else @cursor } else { none }
    if @anchor is some(corner) { print_choices.choose_rectangle(@size, corner, next) }
    @cursor = next
    Window.focus("sheet-{next.name()}")
  }

  // A pointer's click has been dealt with when it was lifted, so this is for Enter and Space.
  fn click(event: PointerEvent, cell: Cell) {
    if event.click_count > 0 { return }
    @anchor = none
    print_choices.toggle(@size, cell)
  }

  <p class="hints">
    <span class="by-pointer">"Tap a sheet to add or drop it, or drag across a rectangle."</span>
    <span id="grid-keys">
      "Arrows move, Space adds or drops, and Shift with arrows chooses a rectangle."
    </span>
  </p>
  <div class="picker" style.--per-side={@size.per_side}>
    <div class="numbers" aria-hidden="true">
      for column in 1..=@size.per_side { <span>"{column}"</span> }
    </div>
    <div class="letters" aria-hidden="true">
      for row in 0..@size.per_side { <span>{sheet_names.letter_of(row)}</span> }
    </div>
    <div class="map">
      <svg viewBox={paths.view_box(mat.whole)} aria-hidden="true">
        <StillTown town={plan.built} plants={plan.plants}/>
      </svg>
      <div
        id="grid"
        role="group"
        aria-label="Sheets to print"
        aria-describedby="grid-keys"
        on.keydown={press_key(event)}
        on.pointerdown={press(event)}
        on.pointermove={move(event)}
        on.pointerup={lift(event)}
        on.pointercancel={cancel(event)}
      >
        for cell in @size.cells() key cell {
          <button
            id="sheet-{cell.name()}"
            class="plain"
            tabindex={if cell == @cursor { 0 } else { -1 }}
            aria-label={cell.name()}
            aria-pressed={@lit.has(cell)}
            on.focus={@cursor = cell}
            on.click={click(event, cell)}
          ></button>
        }
      </div>
    </div>
  </div>
  <div class="verdict">
    <div role="status">
      <p id="chosen">{@shown.summary()}</p>
      if @shown.refusal() is some(sentence) {
        <p id="refusal">{sentence}</p>
      } else if print_choices.is_by_hand {
        <p class="muted">"This choice stays as it is when the roads change."</p>
      } else {
        <p class="muted">"This choice follows the roads."</p>
      }
    </div>
    <button
      on.click={
        @anchor = none
        print_choices.follow_town(@size)
      }
    >
      "Just the town"
    </button>
  </div>
}

// A drag that leaves the grid keeps to the nearest sheet.
fn cell_under(event: PointerEvent, size: PlaySize) -> Cell {
  Cell { row: line_at(event.y / event.height, size), column: line_at(event.x / event.width, size) }
}

fn line_at(share: F64, size: PlaySize) -> Line {
  (share * F64(size.per_side)).floor().to_int_clamped(0, size.per_side - 1)
}

// Where an arrow key leads, or none for any other key.
fn step_from(cell: Cell, key: Str, size: PlaySize) -> Cell? {
  last = size.per_side - 1
  match key {
    "ArrowLeft" => Cell { ..cell, column: max(cell.column - 1, 0) }
    "ArrowRight" => Cell { ..cell, column: min(cell.column + 1, last) }
    "ArrowUp" => Cell { ..cell, row: max(cell.row - 1, 0) }
    "ArrowDown" => Cell { ..cell, row: min(cell.row + 1, last) }
    else => none
  }
}
