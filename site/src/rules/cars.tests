import ./helpers { crossroads }
import ./routes { Router }

test "a car is raised as it drives over a bridge, and not as it drives under one" {
  router = Router(Network(crossroads(:highway, :lane)))
  (way, next, is_on_top) = each((0, 3, true), (4, 7, false))
  var car = Car {
    id: 0,
    way,
    along: 2000.0,
    legs: [next],
    goal: Address { way: next, along: 2000.0 },
  }

  var heights = List<Bool>()
  for distance in [0.0, 900.0, 200.0, 900.0] {
    car.drive(distance, router.network, Steering(router))
    heights.push(car.is_raised(router.network))
  }

  expect heights == [false, is_on_top, is_on_top, false]
  expect (car.way, car.along) == (next, 1000.0)
}
