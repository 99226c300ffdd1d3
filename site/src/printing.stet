// The dialog that prints the town. Its preview is the very thing that goes to the printer, where
// printing.css gives each sheet a page.
import widgets/dialog
import ./picture/scenery { StillTown }
import ./plan
import ./rules/mat
import ./rules/roads { RoadKind }
import ./rules/sheets { PerSide, Sheet }

const choices: List<PerSide> = [1, 2, 3, 4, 6]

var per_side: PerSide = 2
var saves_ink = false

pub view PrintDialog(on.close) {
  <dialog.Dialog class="printing light" aria-label="Print your town" on.close={on.close()}>
    <div class="settings stack">
      <h2>"Print your town"</h2>
      <div class="segmented" role="group" aria-label="Number of sheets">
        for choice in choices {
          <button aria-pressed={@per_side == choice} on.click={@per_side = choice}>
            {(choice * choice).with_noun("sheet", "sheets")}
          </button>
        }
      </div>
      <p id="printed-size">{size_of(@per_side)}</p>
    </div>
    <div class="sheets" class.saves-ink={@saves_ink} style.--per-side={@per_side}>
      for sheet in sheets.cut(@per_side) { <Paper sheet={sheet}/> }
    </div>
    <div class="settings row">
      <label>
        <input type="checkbox" checked={edit @saves_ink}/>"Leave the grass white, to save ink"
      </label>
      <button class="end" on.click={on.close()}>"Close"</button>
      <button class="primary" autofocus on.click={Window.print()}>"Print these"</button>
    </div>
  </dialog.Dialog>
}

fn size_of(count: PerSide) -> Text {
  (width, height) = (count * sheets.width_mm, count * sheets.height_mm)
  avenue = F64(2 * RoadKind.avenue.half_width * width) / F64(mat.width)
  size =
    "The mat will be {F64(width) / 10.0} × {height / 10} cm, with avenues {avenue.round()} mm wide."
  if count == 1 { size } else { "{size} Trim the margins, and tape the sheets edge to edge." }
}

view Paper(sheet: Sheet) {
  live area = sheet.area

  <figure class="paper">
    <svg
      viewBox="{@area.left} {@area.top} {@area.right - @area.left} {@area.bottom - @area.top}"
      aria-hidden="true"
    >
      <StillTown town={plan.built} plants={plan.plants} area={@area}/>
    </svg>
    <figcaption><b>{sheet.name}</b><span>{sheet.neighbors}</span></figcaption>
  </figure>
}
