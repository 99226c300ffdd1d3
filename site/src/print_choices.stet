// What's been chosen in the Print dialog.
import ./plan
import ./rules/batch { Batch }
import ./rules/choices { Choices, Layout }
import ./rules/footprint
import ./rules/play_sizes { Cell, PlaySize }

var made = Choices {}

pub live layout = @made.layout

live play_size: PlaySize? = if @layout is :play(size) { size } else { none }
pub live of_town = @play_size.map(size => footprint.sheets_of(plan.built, size)) else List<Cell>()
pub live is_by_hand = @play_size is some(size) and @made.by_hand.has(size)

// The sheets to print. It's none unless the size is a play size.
pub live chosen = @play_size.map(size => Batch(size, @made.chosen(size, @of_town), @of_town))

pub fn set_layout(choice: Layout) { @made.layout = choice }

pub fn toggle(size: PlaySize, cell: Cell) { @made.toggle(size, cell, @of_town) }

pub fn choose_rectangle(size: PlaySize, from: Cell, to: Cell) {
  @made.choose_rectangle(size, from, to)
}

pub fn follow_town(size: PlaySize) { @made.follow_town(size) }
