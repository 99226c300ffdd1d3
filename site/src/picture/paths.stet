// The text of SVG's attributes.
import ../rules/mat { Bounds, Point }
import ../rules/track { Pose }
import ../rules/vector { Vector }

pub fn line(places: [Vector]) -> Text {
  "M" + places.map(place => "{place.x.round()} {place.y.round()}").join("L")
}

pub fn polygon(corners: [Point]) -> Text { line(corners.map(corner => corner.vector())) + "Z" }

// Moves something that's drawn at the origin, facing right, to its pose.
pub fn placement(pose: Pose) -> Text {
  degrees = pose.heading.angle().to_degrees()
  "translate({pose.place.x.round()} {pose.place.y.round()}) rotate({degrees.round() + 0.0})"
}

pub fn view_box(area: Bounds) -> Text { "{area.left} {area.top} {area.width()} {area.height()}" }
