import ./helpers { crossroads, road }

fn even_costs(router: Router) -> List<Cost> { List<Cost>.filled(router.network.ways.size, 10) }

test "a route turns at a crossing, but there's none from a bridge to the road below" {
  level = Router(Network(crossroads(:lane, :lane)))
  expect level.quickest(even_costs(level), 0, 5) == some([5])

  bridged = Router(Network(crossroads(:highway, :lane)))
  expect bridged.quickest(even_costs(bridged), 0, 5) is none
  expect bridged.reachable(0) == [true, true, true, true, false, false, false, false]
}

test "a car gets back to its own way by turning at the dead ends" {
  router = Router(Network([road(:lane, [(1000, 1000), (3000, 1000)])]))
  expect router.quickest(even_costs(router), 0, 0) == some([1, 0])
}

test "of two roads between the same junctions, the one that costs less is taken" {
  router = Router(Network([
    road(:lane, [(1000, 4000), (2000, 4000)]),
    road(:lane, [(2000, 4000), (6000, 4000)]),
    road(:lane, [(2000, 4000), (4000, 1000), (6000, 4000)]),
    road(:lane, [(6000, 4000), (7000, 4000)]),
  ]))

  expect router.quickest([1, 1, 5, 5, 6, 1, 1, 1], 0, 6) == some([2, 6])
  expect router.quickest([1, 1, 7, 1, 6, 6, 1, 1], 0, 6) == some([4, 6])
}
