// A town saves only its roads and landmarks. Its junctions, lots and traffic are worked out.
import json { Json }
import ./mat { Point }
import ./track { Track }
import ./vector { Vector }

pub type HalfWidth = Int where 1 <= it <= 200

// A speed is in the mat's units a second.
pub table RoadKind | label: Str | half_width: HalfWidth | speed: F64 {
  lane             | "Lane"     | 90                    | 480.0
  avenue           | "Avenue"   | 135                   | 850.0
  highway          | "Highway"  | 190                   | 1600.0
}

pub RoadKind is Json

// The width of the sidewalk on each side of a road.
pub const sidewalk = 40

// One stretch of road, given by its center line. Roads meet only where their ends share a point.
pub data Road { kind: RoadKind, points: List<Point> } where points.size >= 2
pub Road is Json

// The road along a line, or none if the line goes nowhere.
pub fn Road.along(kind: RoadKind, line: [Vector]) -> Road? {
  var points = List<Point>()
  for place in line {
    point = Point.near(place)
    if points.last() != point { points.push(point) }
  }

  if points.size < 2 { return none }
  Road { kind, points }
}

pub fn Road.start(self) -> Point { @points[0] }
pub fn Road.end(self) -> Point { @points[@points.size - 1] }
pub fn Road.line(self) -> List<Vector> { @points.map(point => point.vector()) }
pub fn Road.center(self) -> Track { Track(@line()) }
pub fn Road.reversed(self) -> Road { Road { kind: @kind, points: @points.reversed() } }
pub fn Road.ends(self) -> List<Point> { [@start(), @end()] }
pub fn Road.ends_at(self, point: Point) -> Bool { @start() == point or @end() == point }

// The road as it's seen from one of its ends, or none if the point isn't an end.
pub fn Road.leaving(self, point: Point) -> Road? {
  if @start() == point { self } else if @end() == point { @reversed() } else { none }
}

expect Road.along(:lane, [Vector(-9.0, 0.0), Vector(0.2, 0.0)]) is none
