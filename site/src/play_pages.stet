// The pages of a play size, which only show on paper. Each is drawn in millimeters, from the top
// left corner of its picture.
import ./picture/paths
import ./picture/scenery { StillTown }
import ./plan
import ./rules/play_sizes { Cell, PlaySize, own_height_mm, own_width_mm }

// The marks keep this far from the picture, and end this far from it.
const gap = 1.0
const reach = 4.4

// It's given nothing of the other sheets, so it's the same whichever are chosen.
pub view PlayPage(size: PlaySize, cell: Cell) {
  live area = size.picture(cell)
  live width = @area.width() / size.units_per_mm
  live height = @area.height() / size.units_per_mm

  <svg class="play-page" data-sheet={cell.name()} viewBox="-4.5 -7 259 188">
    <svg class="picture" width={@width} height={@height} viewBox={paths.view_box(@area)}>
      <StillTown town={plan.built} plants={plan.plants} area={@area}/>
    </svg>
    <Marks width={F64(@width)} height={F64(@height)}/>
    <text class="legend" x="4" y="-2.5">
      "Cut between the short lines. The next sheets' edges go between the arrows."
    </text>
    <text class="name" x="4" y="178">{cell.name()}</text>
    <text class="size" x="22" y="178">"{size.label}, {own_width_mm} × {own_height_mm} mm"</text>
    <text class="neighbors" x="236" y="178">{size.neighbors_of(cell)}</text>
  </svg>
}

// A side that has no flap is the mat's edge, so it's cut too.
view Marks(width: F64, height: F64) {
  (right, bottom) = (F64(own_width_mm), F64(own_height_mm))

  <path class="guideline" d="M-0.3 {height}V-0.3H{width}"/>
  <path class="cut left" d={lines_at_x(0.0, height)}/>
  <path class="cut top" d={lines_at_y(0.0, width)}/>
  if width > right {
    <path class="arrows right" d={arrows_at_x(right, height)}/>
  } else {
    <path class="cut right" d={lines_at_x(right, height)}/>
  }
  if height > bottom {
    <path class="arrows bottom" d={arrows_at_y(bottom, width)}/>
  } else {
    <path class="cut bottom" d={lines_at_y(bottom, width)}/>
  }
}

fn lines_at_x(x: F64, height: F64) -> Text {
  "M{x} {-gap}L{x} {-reach}M{x} {height + gap}L{x} {height + reach}"
}

fn lines_at_y(y: F64, width: F64) -> Text {
  "M{-gap} {y}L{-reach} {y}M{width + gap} {y}L{width + reach} {y}"
}

fn arrows_at_x(x: F64, height: F64) -> Text {
  "M{x} {-gap}L{x - 1.0} {-reach}L{x + 1.0} {-reach}Z"
    + "M{x} {height + gap}L{x - 1.0} {height + reach}L{x + 1.0} {height + reach}Z"
}

fn arrows_at_y(y: F64, width: F64) -> Text {
  "M{-gap} {y}L{-reach} {y - 1.0}L{-reach} {y + 1.0}Z"
    + "M{width + gap} {y}L{width + reach} {y - 1.0}L{width + reach} {y + 1.0}Z"
}
