// Which part of the mat is on the screen.
import extra/gestures { Motion }
import extra/zoomable/zoom { Extent, Zoom }
import ./rules/mat
import ./rules/vector { Vector }

const closest = 6.0
const width = F64(mat.width)
const height = F64(mat.height)

var shown = Zoom.new()

pub live can_zoom_in = @shown.scale < closest
pub live can_zoom_out = @shown.scale > 1.0

// An <svg> fits this box in its middle, and shows more of the mat if it has room to spare.
pub live view_box = box_of(@shown)

fn box_of(part: Zoom) -> Text {
  share = 1.0 / part.scale
  "{(part.x - share / 2.0) * width} {(part.y - share / 2.0) * height} {share * width} {share * height}"
}

fn extents(frame: Vector) -> (Extent, Extent) {
  fit = min(frame.x / width, frame.y / height)
  (Extent(frame.x, width * fit), Extent(frame.y, height * fit))
}

pub fn frame_of(event: PointerEvent) -> Vector { Vector(event.width, event.height) }

pub fn place_under(event: PointerEvent) -> Vector {
  (across, down) = extents(frame_of(event))
  Vector(
    zoom.point_at(event.x, @shown.x, @shown.scale, across) * width,
    zoom.point_at(event.y, @shown.y, @shown.scale, down) * height,
  )
}

// `frame` is the size of the mat's part of the screen, in pixels.
pub fn follow(motion: Motion, frame: Vector) {
  (across, down) = extents(frame)
  @shown.follow(motion, across, down, closest)
}

pub fn middle() -> Vector { Vector(@shown.x * width, @shown.y * height) }

// Moves the mat just enough to show a place, and a little beyond it.
pub fn bring_into_view(place: Vector) {
  half = 0.5 / @shown.scale
  @shown = Zoom.new(
    @shown.scale,
    showing(place.x / width, @shown.x, half),
    showing(place.y / height, @shown.y, half),
  )
}

// The new middle of a view that reaches `half` each way. All three are shares of the mat's side.
fn showing(place: F64, now: F64, half: F64) -> F64 {
  now.clamp(place - 0.8 * half, place + 0.8 * half).clamp(half, 1.0 - half)
}
