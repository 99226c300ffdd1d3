// What's been chosen in the Print dialog, which the browser keeps apart from the town.
import storage
import ./plan
import ./rules/batch { Batch }
import ./rules/choices { Choices, Layout }
import ./rules/footprint
import ./rules/play_sizes { Cell, PlaySize }

live saved = storage.slot("print", Choices {}, from_text: choices.from_text)

pub live layout = @saved.value.layout

live play_size: PlaySize? = if @layout is :play(size) { size } else { none }
pub live of_town = @play_size.map(size => footprint.sheets_of(plan.built, size)) else List<Cell>()
pub live is_by_hand = @play_size is some(size) and @saved.value.by_hand.has(size)

// The sheets to print. It's none unless the size is a play size.
pub live chosen = @play_size.map(size => Batch(size, @saved.value.chosen(size, @of_town), @of_town))

pub fn set_layout(choice: Layout) { @saved.change(it => it.layout = copy choice) }

pub fn toggle(size: PlaySize, cell: Cell) {
  town = copy @of_town
  @saved.change(it => it.toggle(size, cell, town))
}

pub fn choose_rectangle(size: PlaySize, from: Cell, to: Cell) {
  @saved.change(it => it.choose_rectangle(size, from, to))
}

pub fn follow_town(size: PlaySize) { @saved.change(it => it.follow_town(size)) }
