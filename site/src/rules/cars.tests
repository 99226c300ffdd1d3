import ./helpers { crossroads }
import ./mat { Point }
import ./roads { Road, RoadKind }
import ./routes { Router }

test "a car is raised as it drives over a bridge, and not as it drives under one" {
  router = Router(Network(crossroads(:highway, :lane)))
  (way, next, is_on_top) = each((0, 3, true), (4, 7, false))
  var car = Car {
    id: 0,
    way,
    along: 2000.0,
    legs: [next],
    goal: Address { way: next, along: 2000.0 },
  }

  var heights = List<Bool>()
  for distance in [0.0, 900.0, 200.0, 900.0] {
    car.drive(distance, router.network, Steering(router))
    heights.push(car.is_raised(router.network))
  }

  expect heights == [false, is_on_top, is_on_top, false]
  expect (car.way, car.along) == (next, 1000.0)
}

type Shift = Int where -100 <= it <= 100
type Wiggles = List<(Shift, Shift)> where it.size <= 8

// The narrowest hop, from one side of a lane to the other, would be 90.
test "however a road bends or folds, a car that inches along it never hops" (
  wiggles: Wiggles,
  kind: RoadKind,
  is_at_the_curb: Bool,
) {
  var points: List<Point> = [Point { x: 3000, y: 4000 }, Point { x: 4000, y: 4000 }]
  for (across, down) in wiggles {
    last = points[points.size - 1]
    points.push(Point { x: last.x + across, y: last.y + down })
  }

  points.push(Point { x: 6000, y: 4000 })
  router = Router(Network([Road { kind, points }]))
  lines = Steering(router)
  var car = Car {
    id: 0,
    way: 0,
    along: 900.0,
    goal: Address { way: 0, along: lines.spans[0].stop_line },
    pulled_over: if is_at_the_curb { 1.0 } else { 0.0 },
  }

  while car.along < car.goal.along {
    before = car.pose(router.network, lines).place
    car.drive(4.0, router.network, lines)
    expect car.pose(router.network, lines).place.distance_to(before) < 40.0
  }
}
