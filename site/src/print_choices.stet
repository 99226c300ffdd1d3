// What's been chosen in the Print dialog.
import ./plan
import ./rules/batch { Batch }
import ./rules/footprint
import ./rules/play_sizes { Cell, PlaySize }
import ./rules/sheets { PerSide }

pub type Layout = whole_mat(PerSide) | play(PlaySize)

pub var layout = Layout.whole_mat(2)

live play_size: PlaySize? = if @layout is :play(size) { size } else { none }
live of_town = @play_size.map(size => footprint.sheets_of(plan.built, size)) else List<Cell>()

// The sheets to print. It's none unless the size is a play size.
pub live chosen = @play_size.map(size => Batch(size, Set.of(@of_town), @of_town))

pub fn set_layout(choice: Layout) { @layout = choice }
