import ./helpers { crossroads, road, sketched }

test "a car from the west goes south of a roundabout's island, and never over it" {
  router = Router(Network(crossroads(:avenue, :avenue)))
  steering = Steering(router)
  expect steering.through(0, 3).points.all(place => place.y > 4000.0)
  for onto in [1, 3, 5, 7] {
    expect steering.through(0, onto).approach(Vector(4000.0, 4000.0)).gap > 170.0
  }
}

test "a right turn is shorter than going straight on, and ends on the right of the new road" {
  steering = Steering(Router(Network(crossroads(:lane, :lane))))
  expect steering.through(0, 7).length() < steering.through(0, 3).length()
  expect steering.through(0, 7).end().place.distance_to(Vector(3955.0, 4160.0)) < 0.001
}

test "no turn cuts across the grass, where curved roads meet at a sharp angle" {
  tangle = sketched([
    (:highway, [(2200, 5500), (0, 2200)]),
    (:highway, [(5500, 3300), (2200, 1100)]),
    (:highway, [(5500, 2200), (0, 2200)]),
    (:avenue, [(4400, 5500), (3300, 5500), (1100, 2200), (1974, 4405)]),
    (:highway, [(0, 2200), (2200, 2200), (2200, 5500), (2200, 3300), (4400, 3300)]),
  ])

  router = Router(Network(tangle))
  for _, path in Steering(router).turns {
    for place in path.points {
      expect router.network.ways.any(way => way.track.approach(place).gap < 340.0)
    }
  }
}

test "a car steers round a road that bends on a bridge, and doesn't hop across it" {
  ends = [(1000, 4000), (7000, 4000), (6000, 2000), (6000, 6000)]
  router = Router(Network(ends.map(end => road(:highway, [end, (4000, 4000)]))))
  expect router.network.count(:bridge) == 1
  steering = Steering(router)
  for turn, path in steering.turns {
    stop = driving_pose(router.network.ways[turn.from], steering.spans[turn.from].stop_line)
    expect path.start().place.distance_to(stop.place) < 0.001
  }
}
