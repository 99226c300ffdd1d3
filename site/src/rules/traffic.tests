// Driving and stopping. jams.tests has crowded roads, and roadworks.tests has roads that change.
import ./helpers { Scribbles, crossroads, road, scribbled, sketched }
import ./landmarks { Landmark }
import ./vector { Vector }

// The page's own traffic has the seed 1.
pub fn filled(town: Town, spacing: F64, seed: Int = 1) -> Traffic {
  var traffic = Traffic { ..Traffic(town), rng: random.new(seed) }
  traffic.fill(spacing)
  traffic
}

// The traffic has plenty of stops, but they're all in the place of its first.
pub fn with_one_stop(traffic: Traffic) -> Traffic {
  Traffic { ..traffic, stops: List.filled(100, traffic.stops[0]) }
}

pub fn run(edit traffic: Traffic, seconds: Int) {
  for _ in 0..20 * seconds { traffic.advance(0.05) }
}

pub fn places(traffic: Traffic) -> List<Vector> {
  traffic.fleet.map(car => traffic.pose_of(car).place)
}

// The number of cars that ever go from the east-west road to the north-south one, or back.
fn cars_that_turn(town: Town) -> Int {
  var traffic = filled(town, 1000.0), across = Set<Int>(), down = Set<Int>()
  for _ in 0..200 {
    run(edit traffic, 1)
    for i, place in places(traffic) {
      if (place.x - 4000.0).abs() > 500.0 { across.add(i) }
      if (place.y - 4000.0).abs() > 500.0 { down.add(i) }
    }
  }

  traffic.fleet.count(car => across.has(car.id) and down.has(car.id))
}

test "every car turns at a crossing sooner or later, and none ever does at a bridge" {
  expect cars_that_turn(Town(crossroads(:avenue, :lane))) == 12
  expect cars_that_turn(Town(crossroads(:highway, :lane))) == 0
  expect cars_that_turn(Town(crossroads(:highway, :highway))) == 0
}

test "the number of cars follows the length of the roads" {
  expect filled(Town([]), 1000.0).fleet.is_empty()
  var traffic = filled(Town(crossroads(:lane, :lane)), 1000.0)
  expect traffic.fleet.size == 12
  traffic.fill(5000.0)
  expect traffic.fleet.size == 3
}

test "spare cars all leave, but only once they've parked" {
  var traffic = filled(Town(crossroads(:lane, :lane)), 1000.0)
  run(edit traffic, 1)
  for _ in 0..1200 {
    before = copy traffic.fleet
    traffic.retire_spare_cars(3000.0)
    expect before.all(car => car.is_parked() or traffic.fleet.has(car))
    traffic.advance(0.05)
  }

  expect traffic.fleet.size == 4
}

test "a way costs its driving time, its junction and its queue" {
  network = Town(crossroads(:lane, :highway)).network
  queuing = Car {
    id: 0,
    way: 0,
    along: 0.0,
    goal: Address { way: 0, along: 0.0 },
    is_queuing: true,
  }

  expect trips.costs(network, trips.queues([queuing]))
    == [6950, 7250, 6250, 7250, 1875, 2875, 1875, 2875]
}

test "cars drive round a ring that has no stops" {
  ring = road(:highway, [(2000, 1000), (4000, 1000), (4000, 3000), (1000, 1000), (2000, 1000)])
  var traffic = filled(Town([ring]), 9000.0)
  run(edit traffic, 2)
  expect traffic.fleet[0].speed > 400.0
}

test "cars call at a landmark that stands alone, for just as long as it's there" {
  lane = [road(:lane, [(1000, 4000), (9000, 4000)])]
  house = Pose { place: Vector(8000.0, 4315.0), heading: Vector(0.0, -1.0) }
  (with_school, without) = (Town(lane, [Landmark { kind: :school, house }]), Town(lane))
  var traffic = filled(without, 800.0)
  for (town, is_there) in [(with_school, true), (without, false)] {
    traffic.call_at(town)

    // The trips that are under way end first.
    run(edit traffic, 60)
    var has_called = false
    for _ in 0..300 {
      run(edit traffic, 1)
      has_called = has_called
        or traffic.fleet.any(
          car => car.is_parked() and car.goal == Address { way: 0, along: 7000.0 }
        )
    }

    expect has_called == is_there
  }
}

test "in any town, cars keep to the roads and never jump" (scribbles: Scribbles) {
  town = Town(scribbled(scribbles))
  var traffic = filled(town, 3000.0)
  for _ in 0..120 {
    before = places(traffic)
    traffic.advance(0.05)
    for i, place in places(traffic) { expect place.distance_to(before[i]) < 300.0 }
  }

  for place in places(traffic) {
    expect town.network.ways.any(way => way.track.approach(place).gap < 340.0)
  }
}

test "a car doesn't hop across a road that folds back on itself" {
  doubling_back = [(0, 0), (0, 2200), (0, 1100), (0, 5500), (0, 0)]
  var traffic = filled(Town(sketched([(:highway, doubling_back)])), 3000.0)
  for _ in 0..120 {
    before = places(traffic)
    traffic.advance(0.05)
    for i, place in places(traffic) { expect place.distance_to(before[i]) < 300.0 }
  }
}
