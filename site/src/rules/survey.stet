// Questions about how a new line lies among the roads that are already there.
import ./mat { Bounds, Point }
import ./roads { Road, RoadKind }
import ./track { Pose, Track }
import ./vector { Vector }

// The number of road ends at a point.
pub fn ends_at(roads: [Road], point: Point) -> Int {
  roads.count(road => road.start() == point) + roads.count(road => road.end() == point)
}

// A new piece hits the road numbered `road` at `place`, just before its own point `before`.
pub data Hit { before: Size, road: Size, place: Vector }

// The first place where a piece touches a road, other than end to end.
pub fn first_hit(roads: [Road], piece: Road) -> Hit? {
  boxes = roads.map(road => Bounds.around(road.points))
  for before in 1..piece.points.size {
    step = Bounds.around(piece.points[before - 1..before + 1])
    for number, road in roads {
      if boxes[number].is_apart_from(step, 0) { continue }
      if hit_on(road, piece, before) is some(place) { return Hit { before, road: number, place } }
    }
  }

  none
}

fn hit_on(road: Road, piece: Road, before: Size) -> Vector? {
  (a, b) = (piece.points[before - 1], piece.points[before])
  for i in 1..road.points.size {
    place = meeting(a, b, road.points[i - 1], road.points[i]) else continue
    if not (is_end(road, place) and is_end(piece, place)) { return place }
  }

  none
}

fn is_end(road: Road, place: Vector) -> Bool {
  road.start().vector() == place or road.end().vector() == place
}

pub fn crosses_itself(road: Road) -> Bool {
  points = road.points
  for later in 3..points.size {
    for i in 1..later - 1 {
      place = meeting(points[i - 1], points[i], points[later - 1], points[later]) else continue
      if road.start() != road.end() or not is_end(road, place) { return true }
    }
  }

  false
}

// Where the segment from a to b meets the one from c to d. Parallel segments never do.
fn meeting(a: Point, b: Point, c: Point, d: Point) -> Vector? {
  (from, to) = (side(c, d, a), side(c, d, b))
  if from == to or same_sign(from, to) or same_sign(side(a, b, c), side(a, b, d)) { return none }
  a.vector().toward(b.vector(), F64(from) / F64(from - to))
}

fn side(from: Point, to: Point, point: Point) -> Int {
  (to.x - from.x) * (point.y - from.y) - (to.y - from.y) * (point.x - from.x)
}

fn same_sign(a: Int, b: Int) -> Bool { (a > 0 and b > 0) or (a < 0 and b < 0) }

// Roads that meet at less than this many degrees merge, and don't cross.
pub const merging_angle = 22
const merging_sine = F64(merging_angle).to_radians().sin()

// For each point of a line, whether a road built there would lie along one of these.
pub fn alongside(roads: [Road], line: Track, kind: RoadKind) -> List<Bool> {
  var marks = List.filled(line.points.size, false)
  poses = line.poses()
  spots = line.points.map(place => Bounds.around([Point.near(place)]))
  for road in roads {
    reach = road.kind.half_width + kind.half_width + 60
    (box, center) = (Bounds.around(road.points), road.center())
    for i, pose in poses {
      if marks[i] or box.is_apart_from(spots[i], reach) { continue }
      marks[i] = follows(center, pose, F64(reach))
    }
  }

  marks
}

// A line that carries on from a road's end doesn't follow that road.
fn follows(road: Track, pose: Pose, reach: F64) -> Bool {
  nearest = road.approach(pose.place)
  nearest.gap < reach
    and 5.0 < nearest.along < road.length() - 5.0
    and road.pose_at(nearest.along).heading.cross(pose.heading).abs() < merging_sine
}

// The share of a piece, from 0 to 1, that lies along these roads. Its two ends are left out.
pub fn share_alongside(roads: [Road], piece: Road) -> F64 {
  line = piece.center()
  marks = alongside(roads, line.between(20.0, line.length() - 20.0), piece.kind)
  F64(marks.count(mark => mark)) / F64(marks.size)
}
