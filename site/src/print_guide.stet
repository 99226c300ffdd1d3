// The page that comes before a play size's sheets, and says how they go together.
import ./picture/paths
import ./picture/scenery { StillTown }
import ./plan
import ./rules/batch { Batch }
import ./rules/mat { Bounds }
import ./rules/play_sizes { Cell, PlaySize }

// The room for the map, and the height of the names on it, in millimeters.
const map_width = 186.0
const map_height = 150.0
const name_height = 3.2

pub view Guide(chosen: Batch) {
  <section class="guide">
    <header>
      <h2>"Putting your town together"</h2>
      <p>"{chosen.size.label}, with lanes {chosen.size.lane_mm()} mm wide. {chosen.measures()}."</p>
    </header>
    if chosen.area() is some(area) { <SheetMap chosen={chosen} area={area}/> }
    <ol>
      <li>"Measure the bar below."</li>
      <li>"Lay the sheets out as on the map. Each has its name in its bottom margin."</li>
      <li>
        "Rule a faint pencil line between each pair of arrows. The strips beyond those lines are the glue flaps."
      </li>
      <li>"Cut off each sheet's left and top margins, between the short lines."</li>
      <li>
        "Start at the top left, and go along each row in turn. Put glue on the flaps, and lay the next sheet over them, with its cut edges on the pencil lines."
      </li>
      <li>"Trim off any flaps and margins that still show."</li>
    </ol>
    <footer>
      <svg class="bar" viewBox="0 0 100 5" aria-hidden="true">
        <rect width="100" height="2"/>
        for x in 0..=100 by 10 { <path d="M{x} 0V5"/> }
      </svg>
      <p>"This bar should be 100 mm long. If it isn't, print again at 100%, or Actual size."</p>
    </footer>
  </section>
}

// The sheets that aren't chosen are left white.
view SheetMap(chosen: Batch, area: Bounds) {
  live units_per_mm = max(F64(area.width()) / map_width, F64(area.height()) / map_height)
  live lit = Set.of(chosen.cells)

  <svg
    class="map"
    width="{F64(area.width()) / @units_per_mm}mm"
    height="{F64(area.height()) / @units_per_mm}mm"
    viewBox={paths.view_box(area)}
    font-size={name_height * @units_per_mm}
  >
    <StillTown town={plan.built} plants={plan.plants} area={area}/>
    <path
      class="unchosen"
      d={outlines(chosen.size, chosen.size.cells().filter(cell => not @lit.has(cell)))}
    />
    <path class="seams" d={outlines(chosen.size, chosen.cells)} stroke-width={0.3 * @units_per_mm}/>
    for cell in chosen.cells key cell {
      part = chosen.size.own_part(cell)
      <text x={part.left + part.width() / 2} y={part.top + part.height() / 2}>{cell.name()}</text>
    }
  </svg>
}

fn outlines(size: PlaySize, cells: [Cell]) -> Text {
  cells.map(cell => paths.polygon(size.own_part(cell).corners())).join("")
}
