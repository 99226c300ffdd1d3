// Which part of the mat is on the screen.
import extra/gestures { Motion }
import extra/zoomable/zoom { Extent, Zoom }
import ./rules/mat
import ./rules/vector { Vector }

const closest = 6.0
const width = F64(mat.width)
const height = F64(mat.height)

var shown = Zoom.new()

pub live can_zoom_in = @shown.scale < closest
pub live can_zoom_out = @shown.scale > 1.0

// An <svg> fits this box in its middle, and shows more of the mat if it has room to spare.
pub live view_box = box_of(@shown)

fn box_of(part: Zoom) -> Text {
  share = 1.0 / part.scale
  "{(part.x - share / 2.0) * width} {(part.y - share / 2.0) * height} {share * width} {share * height}"
}

fn extents(frame: Vector) -> (Extent, Extent) {
  fit = min(frame.x / width, frame.y / height)
  (Extent(frame.x, width * fit), Extent(frame.y, height * fit))
}

pub fn frame_of(event: PointerEvent) -> Vector { Vector(event.width, event.height) }

pub fn place_under(event: PointerEvent) -> Vector {
  (across, down) = extents(frame_of(event))
  Vector(
    zoom.point_at(event.x, @shown.x, @shown.scale, across) * width,
    zoom.point_at(event.y, @shown.y, @shown.scale, down) * height,
  )
}

// `frame` is the size of the mat's part of the screen, in pixels.
pub fn follow(motion: Motion, frame: Vector) {
  (across, down) = extents(frame)
  @shown.follow(motion, across, down, closest)
}
