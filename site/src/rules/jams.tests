// Crowded roads: queues clear, and cars don't pile up.
import ./cars { Car }
import ./helpers { Scribbles, Strokes, at, oval, road_at, scribbled, sketched, through }
import ./pen
import ./roads { Road, RoadKind }
import ./sample
import ./town { Town }
import ./traffic { Traffic, filled, places, run, with_one_stop }
import ./vector { Vector }

test "even at rush hour, every car gets somewhere" {
  var traffic = filled(Town(sample.villages), 800.0), arrived = Set<Int>()
  run(edit traffic, 5)
  for _ in 0..240 {
    run(edit traffic, 1)
    for car in traffic.fleet {
      if car.is_parked() { arrived.add(car.id) }
    }
  }

  expect arrived.size == traffic.fleet.size
}

// On average from the second minute on, the shares of the cars that are queuing, and that are
// heading for a road that the sample doesn't have.
data Shares { queuing: F64, on_new_roads: F64 }

fn shares_in(roads: [Road], spacing: F64, minutes: Int) -> Shares {
  new_roads = pen.added(sample.villages, roads)
  var traffic = filled(Town(roads), spacing), queuing = 0, users = 0, all = 0
  run(edit traffic, 60)
  for _ in 60..60 * minutes {
    run(edit traffic, 1)
    queuing += traffic.fleet.count(car => car.is_queuing)
    users += traffic.fleet.count(car => car.roads_ahead().any(it => new_roads.has(it)))
    all += traffic.fleet.size
  }

  Shares { queuing: F64(queuing) / F64(all), on_new_roads: F64(users) / F64(all) }
}

test "an avenue that joins the sample's close to a roundabout doesn't jam the town" {
  set_time_limit(120s)
  (from, to, spacing) =
    each(((5000, 7000), (5000, 8650), 800.0), ((6500, 8200), (8200, 5400), 1800.0))
  roads = pen.draw(sample.villages, through([from, to]), :avenue).roads
  expect 0.0 < shares_in(roads, spacing, minutes: 10).queuing <= 1.0 / 3.0
}

type Percent = Int where 0 <= it <= 100
type Degrees = Int where 0 <= it < 360
type SideLength = Int where 700 <= it <= 2000

test "wherever it joins, a side road that few cars use doesn't jam the sample at rush hour" (
  street: u8,
  along: Percent,
  bearing: Degrees,
  length: SideLength,
  kind: RoadKind,
) {
  set_time_limit(120s)
  center = sample.villages[Int(street) % sample.villages.size].center()
  mouth = center.place_at(center.length() * F64(along) / 100.0)
  tip = mouth + Vector.at_angle(F64(bearing).to_radians()) * F64(length)
  roads = pen.draw(sample.villages, [tip, mouth], kind).roads catch _ { return }
  shares = shares_in(roads, 800.0, minutes: 4)
  if shares.on_new_roads < 0.05 { expect 0.0 < shares.queuing <= 1.0 / 3.0 }
}

data Jam {
  longest_wait: Int = 0,  // The most seconds that any car stands still.
  biggest_pile: Int = 0,  // The most cars that are ever on one spot.
  had_a_ring: Bool = false,
}

// Whether some queues wait for each other in a ring. A queue that waits for no other can clear.
fn has_a_ring(fleet: [Car]) -> Bool {
  var stuck = fleet.filter(car => car.is_queuing and car.waited > 3.0)
  for _ in fleet {
    stuck = stuck.filter(car => stuck.any(it => car.legs.first() == it.way))
  }

  not stuck.is_empty()
}

fn rush_hour(roads: [Road], seconds: Int) -> Jam { jam_in(filled(Town(roads), 800.0), seconds) }

fn jam_in(take traffic: Traffic, seconds: Int) -> Jam {
  var jam = Jam {}, waits = List.filled(traffic.fleet.size, 0)
  for _ in 0..seconds {
    before = traffic.fleet.map(car => car.address())
    run(edit traffic, 1)
    jam.had_a_ring = jam.had_a_ring or has_a_ring(traffic.fleet)
    driving = traffic.fleet.filter(car => not car.is_parked())
    for i, car in traffic.fleet {
      waits[i] = if car.address() == before[i] { waits[i] + 1 } else { 0 }
      pile = driving.count(it => it.way == car.way and (it.along - car.along).abs() < 60.0)
      jam.longest_wait = max(jam.longest_wait, waits[i])
      jam.biggest_pile = max(jam.biggest_pile, pile)
    }
  }

  jam
}

test "cars don't pile up on one spot at a bottleneck, and none is left there" {
  jam = rush_hour(
    sketched([
      (:lane, [(4500, 4000), (1500, 2500), (1000, 7000)]),
      (:highway, [(3000, 7000), (1000, 2500), (7500, 2000), (7500, 5000)]),
      (:lane, [(2000, 2500), (2500, 4500)]),
      (:highway, [(3000, 6000), (4500, 7000), (2000, 7000)]),
    ]),
    240,
  )
  expect jam.biggest_pile <= 5
  expect jam.longest_wait < 60
}

test "a car that's parked beside a queue isn't left there" {
  jam = rush_hour(
    sketched([
      (:lane, [(1500, 5500), (7000, 3000), (2000, 4000)]),
      (:avenue, [(8000, 4500), (8000, 1000), (6000, 5000)]),
      (:highway, [(7500, 3000), (6500, 6000)]),
      (:avenue, [(1500, 5500), (2500, 1500), (7000, 6500)]),
    ]),
    240,
  )
  expect jam.longest_wait < 60
}

// Each town is given plenty of stops, all at its one dead end, so every car goes up and down a spur
// that can't hold them all.
test "in a ring of queues, cars pile up, but leave in the order that they came" {
  small: Strokes = [(:highway, [(10_000, 4100), (14_395, 9600), (7800, 9600), (10_000, 5200)])]
  large: Strokes = [
    (:highway, [(7702, 6212), (8840, 4997), (11_008, 9664), (8064, 6214), (12_091, 4256)]),
    (:lane, [(12_469, 4059), (11_136, 4070), (10_136, 6251)]),
    (
      :highway,
      [(8873, 9364), (9752, 5291), (12_213, 9714), (6516, 6510), (11_255, 7189), (10_218, 6317)],
    ),
  ]

  jam = jam_in(with_one_stop(filled(Town(sketched(each(small, large))), 800.0)), 180)
  expect jam.had_a_ring and jam.longest_wait < 60
}

// Cars that merge may overlap, but only a few at a time.
test "in any town at rush hour, only a ring of queues makes a pile, and every car gets to move" (
  scribbles: Scribbles,
) {
  set_time_limit(120s)
  jam = rush_hour(scribbled(scribbles), 180)
  expect jam.biggest_pile <= 10 or jam.had_a_ring
  expect jam.longest_wait < 150
}

// A highway oval, with one short lane off it.
fn racetrack() -> List<Road> {
  ring = pen.draw([], oval(at(7200, 5200), 5500.0, 3300.0, 100), :highway).roads
  pen.draw(ring, through([(7200, 1900), (7200, 800)]), :lane).roads
}

// The most cars that are within 60 of one spot. A circle that holds the most can be slid until two
// of them are on its rim, or it's centered on one.
fn biggest_huddle(traffic: Traffic) -> Int {
  all = places(traffic)
  var spots = copy all
  for a in all {
    for b in all.filter(it => it != a and it.distance_to(a) <= 120.0) {
      aside = (3600.0 - (b - a).dot(b - a) / 4.0).abs().sqrt()
      spots.push(a.toward(b, 0.5) + (b - a).unit().turned_right() * aside)
    }
  }

  spots.map(spot => all.count(place => place.distance_to(spot) < 60.001)).max() else 0
}

test "at rush hour, cars use the whole of a racetrack, and don't pile up in its pit lane" {
  set_time_limit(120s)
  town = Town(racetrack())
  pit_lane = road_at(town.network.roads, Vector(7200.0, 1000.0)) else panic("there's no lane")
  expect town.network.count(:roundabout) == 1 and town.lots.is_empty()

  var traffic = filled(town, 800.0, seed: each(1..=4))
  expect traffic.fleet.size == 37
  for quarter_seconds in 0..4 * 180 {
    for _ in 0..5 { traffic.advance(0.05) }
    expect biggest_huddle(traffic) <= 4
    if quarter_seconds >= 4 * 60 { expect 2 * traffic.demand()[pit_lane] < 37 }
  }
}
