import ./helpers { Scribbles, crossroads, road, scribbled }

fn turns(network: Network, from: Size) -> List<Size> {
  var allowed = List<Size>()
  for onto in 0..network.ways.size {
    if network.allows(from, onto) { allowed.push(onto) }
  }

  allowed
}

test "a junction lists its arms clockwise from east" {
  middle = Network(crossroads(:avenue, :lane)).junctions[1]
  expect middle.arms.map(arm => arm.bearing) == [0, 90, 180, 270]
  expect middle.exits == [3, 7, 1, 5]
}

test "a car can take any other road at a crossing, and can also turn back at a roundabout" {
  expect turns(Network(crossroads(:lane, :lane)), 0) == [3, 5, 7]
  expect turns(Network(crossroads(:avenue, :avenue)), 0) == [1, 3, 5, 7]
}

test "a car can only go straight on at a bridge, whether it's above or below" {
  network = Network(crossroads(:highway, each(RoadKind.all)))
  expect (network.count(:bridge), network.count(:dead_end)) == (1, 4)
  expect turns(network, 0) == [3] and turns(network, 4) == [7]
}

test "the wider road is the one on top" {
  expect Network(crossroads(:highway, :lane)).junctions[1].is_raised(0)
  expect Network(crossroads(:lane, :highway)).junctions[1].is_raised(1)
  expect not Network(crossroads(:lane, :highway)).junctions[1].is_raised(2)
}

test "a car turns back at a dead end, and keeps going round a ring" {
  expect turns(Network(crossroads(:lane, :lane)), 1) == [0]
  ring = road(:lane, [(1000, 1000), (3000, 1000), (3000, 3000), (1000, 1000)])
  expect turns(Network([ring]), 0) == [0]
}

test "a deck reaches past the road below it" {
  network = Network(crossroads(:highway, :avenue))
  expect network.mouth(5).is_near(190.0, 0.001)
  expect network.deck_length(1) == 340.0 and network.deck_length(5) is none
}

test "in any town, a turn joins two ends at one point and on one level" (scribbles: Scribbles) {
  network = Network(scribbled(scribbles))
  for from, way in network.ways {
    expect not turns(network, from).is_empty()
    for onto in turns(network, from) {
      expect way.track.points.last() == network.ways[onto].track.points.first()
      expect (network.deck_length(way_back(from)) is none) == (network.deck_length(onto) is none)
    }
  }
}

test "a junction is the same with the rest of the town taken away" (scribbles: Scribbles) {
  network = Network(scribbled(scribbles))
  for junction in network.junctions {
    alone = Network(network.roads.filter(it => it.ends_at(junction.point)).reversed())
    expect alone.junctions.any(it => it.point == junction.point and it.kind == junction.kind)
  }
}
