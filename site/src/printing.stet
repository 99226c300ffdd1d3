// The dialog that prints the town. For the whole mat, its preview is the very thing that goes to
// the printer, where printing.css gives each sheet a page. A play size has pages of its own.
import widgets/dialog
import ./picture/paths
import ./picture/scenery { StillTown }
import ./plan
import ./play_pages { PlayPage }
import ./print_choices
import ./print_guide { Guide }
import ./rules/batch { Batch }
import ./rules/choices
import ./rules/mat
import ./rules/play_sizes { PlaySize }
import ./rules/roads { RoadKind }
import ./rules/whole_mat { PerSide, Sheet }
import ./sheet_picker { SheetPicker }

var saves_ink = false
var has_guide = true

pub view PrintDialog(on.close) {
  <dialog.Dialog class="printing light" aria-label="Print your town" on.close={on.close()}>
    <div class="settings stack"><h2>"Print your town"</h2><Sizes/></div>
    <div class.saves-ink={@saves_ink}>
      match print_choices.layout {
        :whole_mat(per_side) => <WholeMat per_side={per_side}/>
        :play(size) => if print_choices.chosen is some(chosen) {
          <ForPlay key={size} chosen={chosen}/>
        }
      }
    </div>
    <div class="settings row">
      <label>
        <input type="checkbox" checked={edit @saves_ink}/>"Leave the grass white, to save ink"
      </label>
      if print_choices.layout is :play(_) {
        <label><input type="checkbox" checked={edit @has_guide}/>"Print the guide"</label>
      }
      <button class="end" on.click={on.close()}>"Close"</button>
      <button
        class="primary"
        autofocus
        disabled={print_choices.chosen?.refusal() is not none}
        on.click={Window.print()}
      >
        "Print these"
      </button>
    </div>
  </dialog.Dialog>
}

view Sizes() {
  <div class="segmented" role="group" aria-label="Number of sheets">
    for choice in choices.whole_mat_sides {
      <button
        aria-pressed={print_choices.layout == :whole_mat(choice)}
        on.click={print_choices.set_layout(:whole_mat(choice))}
      >
        {(choice * choice).with_noun("sheet", "sheets")}
      </button>
    }
  </div>
  <div class="segmented" role="group" aria-label="Play sizes">
    for size in PlaySize.all {
      <button
        aria-pressed={print_choices.layout == :play(size)}
        on.click={print_choices.set_layout(:play(size))}
      >
        {size.label}
      </button>
    }
  </div>
}

view WholeMat(per_side: PerSide) {
  <p class="settings" id="printed-size">{size_of(per_side)}</p>
  <div class="sheets" style.--per-side={per_side}>
    for sheet in whole_mat.cut(per_side) { <Paper sheet={sheet}/> }
  </div>
}

view ForPlay(chosen: Batch) {
  <div class="settings">
    <p id="printed-size">"Lanes will be {chosen.size.lane_mm()} mm wide."</p>
    <SheetPicker chosen={chosen}/>
  </div>
  <div class="pages">
    if chosen.refusal() is some(sentence) {
      <p>{sentence}</p>
    } else {
      if @has_guide { <Guide chosen={chosen}/> }
      for cell in chosen.cells key cell { <PlayPage size={chosen.size} cell={cell}/> }
    }
  </div>
}

fn size_of(count: PerSide) -> Text {
  (width, height) = (count * whole_mat.picture_width_mm, count * whole_mat.picture_height_mm)
  avenue = F64(2 * RoadKind.avenue.half_width * width) / F64(mat.width)
  size =
    "The mat will be {F64(width) / 10.0} × {height / 10} cm, with avenues {avenue.round()} mm wide."
  if count == 1 { size } else { "{size} Trim the margins, and tape the sheets edge to edge." }
}

view Paper(sheet: Sheet) {
  live area = sheet.area

  <figure class="paper">
    <svg viewBox={paths.view_box(@area)} aria-hidden="true">
      <StillTown town={plan.built} plants={plan.plants} area={@area}/>
    </svg>
    <figcaption><b>{sheet.name}</b><span>{sheet.neighbors}</span></figcaption>
  </figure>
}
