import ./helpers { crossroads }

test "a car from the west goes south of a roundabout's island, and never over it" {
  router = Router(Network(crossroads(:avenue, :avenue)))
  steering = Steering(router)
  expect steering.through(0, 3).points.all(place => place.y > 4000.0)
  for onto in [1, 3, 5, 7] {
    expect steering.through(0, onto).approach(Vector(4000.0, 4000.0)).gap > 170.0
  }
}

test "a right turn is shorter than going straight on, and ends on the right of the new road" {
  steering = Steering(Router(Network(crossroads(:lane, :lane))))
  expect steering.through(0, 7).length() < steering.through(0, 3).length()
  expect steering.through(0, 7).end().place.distance_to(Vector(3955.0, 4160.0)) < 0.001
}
