// Sees that a line can be driven from end to end. Merging and dropping pieces can leave a gap in
// it, and a join can turn out to be a bridge. A short link road mends either.
import ./mat { Bounds, Point }
import ./network { Network, road_of, ways_of }
import ./roads { Road }
import ./splicing
import ./survey
import ./track { Track }

// Trimming, merging or swerving may each take a street this far from its line.
const leeway = 530.0

// Together they may take it this far, and no further.
const furthest = 1000.0

// This length leaves room for a junction at each end of a link.
const best_length = 450.0
const longest = 1300.0

// Roads that a car can drive between.
data District { roads: List<Road>, centers: List<Track>, boxes: List<Bounds> }

// Returns how many links it built, or none if one of the lines can't be mended.
pub fn link_up(edit roads: List<Road>, lines: [Road]) -> Int? {
  var built = 0, all = districts(roads)
  for line in lines {
    loop {
      gaps = all.map(district => district.gaps_along(line))
      main = try best_of(gaps)
      stray = stray_from(gaps, main) else {
        if gaps[main].any(gap => gap > furthest) { return none }
        break
      }

      // Each link leaves fewer districts, so this ends.
      roads = try linked(roads, all[main], all[stray], line, all.size)
      all = districts(roads)
      built += 1
    }
  }

  built
}

fn districts(roads: [Road]) -> List<District> {
  network = Network(roads)
  var is_seen = List.filled(roads.size, false), all = List<District>()
  for first in 0..roads.size {
    var waiting: List<Size> = [first], found = List<Road>()
    while waiting.pop() is some(number) {
      if is_seen[number] { continue }
      is_seen[number] = true
      found.push(roads[number])
      for way in ways_of(number) {
        exits = network.junctions[network.ways[way].to].exits
        waiting.append(exits.filter(exit => network.allows(way, exit)).map(road_of))
      }
    }

    if found.is_empty() { continue }
    centers = found.map(road => road.center())
    all.push(District {
      centers,
      boxes: found.map(road => Bounds.around(road.points)),
      roads: found,
    })
  }

  all
}

// How far off the district is, from each place along a line. To save time, a gap that's within the
// leeway is rounded up to that, and one that's beyond `furthest` may be given as infinite.
fn District.gaps_along(self, line: Road) -> List<F64> {
  (box, sight) = (Bounds.around(line.points), furthest.to_int_clamped(0, mat.width))
  nearby = List.filled_by(@roads.size, i => i).filter(i => not @boxes[i].is_apart_from(box, sight))
  line.points.map(point => {
    spot = Bounds.around([point])
    var gap = F64.infinity()
    for i in nearby {
      if @boxes[i].is_apart_from(spot, sight) { continue }
      gap = min(gap, @centers[i].approach(point.vector()).gap)
      if gap <= leeway { return leeway }
    }

    gap
  })
}

// `gaps` has a row for each district, with its distance from each place on a line. The best
// district is the one that follows most of the line.
fn best_of(gaps: [List<F64>]) -> Size? {
  counts = gaps.map(row => row.count(gap => gap <= leeway))
  counts.find(try counts.max())
}

// Of the districts that have a part of the line which the main one misses, the one that comes
// nearest to it.
fn stray_from(gaps: [List<F64>], main: Size) -> Size? {
  var strays = List<(Size, F64)>()
  for number, row in gaps {
    for i, gap in row {
      if gaps[main][i] > leeway and gaps.all(other => gap <= other[i]) and gap < gaps[main][i] {
        strays.push((number, gaps[main][i]))
      }
    }
  }

  (try strays.min_by(stray => stray.1)).0
}

// The roads with the tidiest link that leaves fewer than `count` districts.
fn linked(roads: [Road], one: District, other: District, line: Road, count: Size) -> List<Road>? {
  path = line.center()
  (starts, ends) = (footholds(roads, one, path), footholds(roads, other, path))
  var choices = List<(F64, Point, Point)>()
  for from in starts {
    for to in ends {
      length = from.point.vector().distance_to(to.point.vector())
      if length > longest { continue }
      wanted = if from.is_dead_end or to.is_dead_end { 0.0 } else { best_length }
      choices.push(((length - wanted).abs() + from.cost + to.cost, from.point, to.point))
    }
  }

  for (_, from, to) in choices.sorted_by(choice => choice.0) {
    link = Road.along(line.kind, Track([from.vector(), to.vector()]).spaced(100.0)) else continue
    mended = with_link(roads, link) else continue
    if districts(mended).size < count { return mended }
  }

  none
}

// A point where a link could join a district, and how untidy that would be.
data Foothold { point: Point, cost: F64, is_dead_end: Bool = false }

fn footholds(roads: [Road], district: District, line: Track) -> List<Foothold> {
  var all = List<Foothold>()
  for road in district.roads {
    for point in road.points {
      detour = line.approach(point.vector()).gap
      if detour > furthest { continue }
      if road.ends_at(point) {
        // A fifth arm would do away with a bridge.
        arms = survey.ends_at(roads, point)
        if arms != 4 {
          all.push(Foothold { point, cost: detour, is_dead_end: arms == 1 })
        }
      } else {
        room = road.ends().map(end => end.vector().distance_to(point.vector())).min() else 0.0
        all.push(Foothold { point, cost: detour + 300.0 + 2.0 * max(best_length - room, 0.0) })
      }
    }
  }

  all
}

// Returns none if the link would cut across a road.
pub fn with_link(roads: [Road], link: Road) -> List<Road>? {
  var mended: List<Road> = roads
  for end in link.ends() {
    splicing.split(edit mended, try mended.find_where(road => road.points.has(end)), end)
  }

  if survey.first_hit(mended, link) is not none { return none }
  mended.push(link)
  splicing.merge_all(edit mended)
  mended
}
