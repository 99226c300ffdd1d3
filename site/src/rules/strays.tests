import ./asphalt
import ./greenery
import ./helpers {
  Scribble, Scribbles, after_scribble, at, road, road_at, scribbled, square, through,
}
import ./lots { Lot }
import ./pen
import ./roads { Road, RoadKind }
import ./sample
import ./tapping
import ./town { Town }
import ./track { Track }

fn schools_on(all: [Lot]) -> List<Landmark> {
  all.map(lot => Landmark { kind: :school, house: lot.house })
}

fn schools_at(roads: [Road], places: [Vector]) -> List<Landmark> {
  schools_on(Town(roads).lots.filter(lot => places.any(place => lot.has(place))))
}

fn rubbed_at(roads: [Road], place: Vector) -> List<Road> {
  pen.erase(roads, Set.of([road_at(roads, place) else panic("there's no road there")]))
}

// Every building is on its own lot alone, and cars stop beside it.
fn expect_sound(town: Town) {
  for lot in town.lots {
    place = lot.house.place
    walls =
      List.filled_by(12, n => place + Vector.at_angle(F64(n) * 0.524) * (building_radius - 1.0))
    neighbors = town.lots.filter(other => other.house.place.distance_to(place) < 1300.0)
    for spot in walls + lot.corners.map(corner => corner.vector().toward(place, 0.02)) {
      expect lot.has(spot) and neighbors.count(other => other.has(spot)) == 1
    }

    way = town.network.ways[lot.address.way]
    street = way.track.pose_at(lot.address.along)
    expect street.heading.turned_right().dot(place - street.place) > 0.0
    expect street.beside(F64(way.kind.half_width)).distance_to(place) < 450.0
  }
}

test "a lane that shuffles a village's houses moves neither of two landmarks" {
  wanted = schools_at(sample.villages, [at(1211, 7870), at(1228, 7541)])
  roads = pen.draw(sample.villages, through([(1900, 5600), (1900, 6450)]), :lane).roads
  expect wanted.size == 2
    and not Town(roads).lots.any(lot => wanted.any(it => it.house == lot.house))
  town = Town(roads, wanted)
  expect town.landmarks() == wanted
  expect_sound(town)
}

test "a landmark stands alone once its block is opened, until a fourth tap" {
  wanted =
    schools_at(sample.villages, [at(8823, 8363)]).map(it => Landmark { ..it, kind: :hospital })
  town = Town(rubbed_at(sample.villages, at(10_000, 6700)), wanted)
  expect town.lots.size == 121 and town.landmarks() == wanted
  expect_sound(town)
  expect tapping.after_tap(wanted, town.lots[120]).is_empty()
}

// It's a lane's length from each corner, and faces up.
const school = Landmark { kind: :school, house: Pose { place: at(3000, 2315), heading: at(0, -1) } }

test "a landmark goes if a road is drawn over it, and not if the road just misses it" {
  (x, stays) = each((3000, false), (3239, false), (3240, true), (3300, true))
  town = Town(square(:lane) + [road(:lane, [(x, 2000), (x, 3500)])], [school])
  expect town.landmarks().has(school) == stays
  expect_sound(town)
}

test "a landmark goes if its street is rubbed out, or becomes a highway" {
  top: List<Road> = each([], square(:highway)[..1])
  expect Town(top + square(:lane)[1..], [school]).landmarks().is_empty()
}

test "a lot stretches to a street that's up to 440 from the building" {
  (y, stays) = each((1777, true), (1776, false))
  expect Town([road(:lane, [(2000, y), (4000, y)])], [school]).landmarks().has(school) == stays
}

test "a landmark on a corner uses the street that it faces, or else the other" {
  (front, side) =
    (road(:lane, [(2000, 2000), (3300, 2000)]), road(:lane, [(3300, 2000), (3300, 4000)]))
  (roads, street) = each(([side, front][..], front), ([side][..], side))
  town = Town(roads, [school])
  expect town.landmarks() == [school] and roads[town.lots[0].address.way / 2] == street
  expect_sound(town)
}

test "a landmark outlasts an avenue that joins its lane from straight across" {
  roads = pen.draw(square(:lane), through([(3000, 500), (3000, 2000)]), :avenue).roads
  town = Town(roads, [school])
  expect town.landmarks() == [school]
  expect_sound(town)
}

test "a school keeps its way to an avenue, though that passes nearer to two other schools" {
  var wanted = schools_at(sample.villages, [at(11_362, 4488)])
  roads = pen.draw(sample.villages, through([(10_500, 4000), (11_700, 6400)]), :avenue).roads
  for place in [at(11_354, 4848), at(11_047, 4289)] {
    wanted += schools_on(Town(roads, wanted).lots.filter(lot => lot.has(place)))
  }

  town = Town(rubbed_at(roads, at(11_731, 4130)), wanted)
  expect wanted.size == 3 and wanted.all(it => town.landmarks().has(it))
  expect_sound(town)
}

test "a landmark that's far back goes if another stands in its only way to the street" {
  (x, stays) = each((3150, false), (3250, true))
  ahead = Landmark { ..school, house: Pose { ..school.house, place: at(x, 2030) } }
  town = Town([road(:lane, [(2000, 1777), (4000, 1777)])], [school, ahead])
  expect town.landmarks() == if stays { [school, ahead] } else { [ahead] }
  expect_sound(town)
}

test "a lot that's no longer in a block stops at the edge of the mat" {
  by_the_edge = Landmark { ..school, house: Pose { place: at(300, 300), heading: at(3, 4).unit() } }
  town = Town([road(:lane, [(89, 852), (889, 252)])], [by_the_edge])
  expect town.landmarks() == [by_the_edge]
  expect_sound(town)
}

test "landmarks that were saved on top of each other, or off the mat, aren't built" {
  far_off = Landmark { ..school, house: Pose { place: Vector(1e300, -1e300), heading: Vector {} } }
  expect Town(square(:lane), [school, school, far_off]).lots == Town(square(:lane)).lots
}

test "any house could stay as a landmark, with its streets repaved or its block opened" (
  scribbles: Scribbles,
  kind: RoadKind,
) {
  roads = scribbled(scribbles)
  first = Town(roads)
  wanted = schools_on(first.lots)
  ground = Ground(first.network)
  sites = first.lots.map(lot => plots.for_house(lot.house, lot.address).site())
  for it in wanted {
    expect find(it, sites.filter(site => site.place != it.house.place), first.network, ground)
      is not none
  }

  if kind == :highway { return }
  town = Town(roads.map(it => if it.kind == :highway { it } else { Road { ..it, kind } }), wanted)
  expect_sound(town)
  for it in wanted { expect town.landmarks().has(it) or has_no_room(it, town) }
}

// This is a tape measure, and shares nothing with the search for a plot. A landmark has no room if
// asphalt is on it, or if no path could run straight from its door to the curb of a street.
fn has_no_room(landmark: Landmark, town: Town) -> Bool {
  (place, patches) = (landmark.house.place, asphalt.patches(town.network))
  if patches.any(patch => patch.gap_to(place) < 150.0) { return true }
  var depth = 150.0
  while depth < 400.0
      and patches.all(it => it.gap_to(place + landmark.house.heading * depth) > 0.0) {
    depth += 5.0
  }

  curb = place + landmark.house.heading * depth
  not town.network.roads.any(it => {
    center = Track(it.line())
    it.kind != :highway
      and center.approach(curb).gap < F64(it.kind.half_width)
      and center.approach(place).gap > F64(it.kind.half_width) + depth - 10.0
  })
}

type Along = Int where 0 <= it <= 1200
type Depth = Int where 151 <= it <= 439

// Where a school stands beside a straight street, measured from the curb, and how it's turned.
data Stand { along: Along, depth: Depth, radians: u8 }
type Huddle = List<Stand> where it.size <= 12

test "however landmarks huddle by a street, each stays if no other is within 250 of its way there" (
  stands: Huddle,
  kind: RoadKind,
) {
  if kind == :highway { return }
  curb = 4000 + kind.half_width

  // Each is slid along the street until it has just as much room as a house.
  var wanted = List<Landmark>()
  for stand in stands {
    var place = at(3000 + stand.along, curb + stand.depth)
    while wanted.any(it => it.house.place.distance_to(place) < 320.0) { place += at(5, 0) }
    wanted.push(Landmark {
      kind: :school,
      house: Pose { place, heading: Vector.at_angle(F64(stand.radians)) },
    })
  }

  roads = [road(kind, [(1000, 4000), (13_000, 4000)])]
  town = Town(roads, wanted)
  expect_sound(town)
  expect Town(roads, town.landmarks()).landmarks() == town.landmarks()
  places = wanted.map(it => it.house.place)
  for i, place in places {
    gaps =
      places.map(it => it.distance_to(it.nearest_on_segment(place, Vector(place.x, F64(curb)))))
    if gaps.count(gap => gap < 250.0) == 1 { expect town.landmarks().has(wanted[i]) }
  }
}

type More = List<(Scribble, u8)> where 1 <= it.size <= 3

test "through any strokes and taps, a landmark stays put for as long as it has room" (
  scribbles: Scribbles,
  more: More,
) {
  roads = scribbled(scribbles)
  var town = Town(roads, schools_on(Town(roads).lots.chunks(3).map(it => it[0])))
  for (scribble, pick) in more {
    wanted = town.landmarks()
    town = Town(after_scribble(town.network.roads, scribble, scribbles.area), wanted)
    expect town.landmarks().all(it => wanted.has(it))
    for it in wanted { expect town.landmarks().has(it) or has_no_room(it, town) }
    expect_sound(town)

    // The page saves only those that are left, and builds the town again.
    left = town.landmarks()
    town = Town(town.network.roads, left)
    expect town.landmarks() == left

    plants = greenery.plant(town)
    for (point, radius) in plants.trees.map(it => (it.point, 130.0))
        + plants.ponds.map(it => (it, 290.0)) {
      expect town.landmarks().all(it => it.house.place.distance_to(point.vector()) > radius + 149.0)
    }

    lot = copy (town.lots.get(Int(pick) % max(town.lots.size, 1)) else continue)
    if lot.landmark == :hospital { continue }
    others = town.lots.map(it => if it == lot { Lot { ..it, landmark: none } } else { it })
    town = Town(town.network.roads, tapping.after_tap(town.landmarks(), lot))
    expect town.lots.map(it => if it.house == lot.house {
      Lot { ..it, landmark: none }
    } else {
      it
    }) == others
  }
}
