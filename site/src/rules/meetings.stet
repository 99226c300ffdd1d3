// The rules about junctions, said of the roads themselves. They follow from Network's claims, and
// none of this runs.
import ./cars { is_fair_move }
import ./junctions { Arm }
import ./mat { Point }
import ./network { Junction, Network, arm_at, end_of, start_of, way_back, ways_from }
import ./roads { Road }

// One arm for each end of a road that's at the point.
spec fn arms_at(roads: [Road], point: Point) -> [Arm] {
  roads.flat_map(road => arms_of(road, point))
}

spec fn arms_of(road: Road, point: Point) -> [Arm] {
  (if road.start() == point { [arm_at(road, false)] } else { [] })
    + (if road.end() == point { [arm_at(road, true)] } else { [] })
}

// A junction's kind depends only on the roads that end at its point.
pub proof fn only_its_roads_decide(network: Network, number: Size) {
  require number < network.junctions.size

  spec junction = network.junctions[number]
  claim every arms: List<Arm> {
    if is_permutation(arms, arms_at(network.roads, junction.point)) {
      junction.kind == junctions.kind_of(arms)
    }
  } by {
    junctions.order_is_ignored(junction.arms, arms)
  }

  exits_make_arms(network, number, network.roads.size)
  permutation_map(junction.exits, ways_from(network.ways, number), way => first_arm(network, way))
  prove junction.arms == junction.exits.map(way => first_arm(network, way))
}

spec fn first_arm(network: Network, way: Int) -> Arm {
  network.ways.get(way)?.first_arm else Arm { kind: :lane, bearing: 0 }
}

spec fn arms_before(network: Network, number: Int, way_count: Int) -> [Arm] {
  range_list(0, way_count)
    .filter(way => network.ways.get(way)?.from == number)
    .map(way => first_arm(network, way))
}

proof fn one_more_way(network: Network, number: Size, way: Size) {
  require way < network.ways.size

  claim arms_before(network, number, way + 1)
    == arms_before(network, number, way)
      + if network.ways[way].from == number { [network.ways[way].first_arm] } else { [] }
}

proof fn exits_make_arms(network: Network, number: Size, road_count: Size) {
  require number < network.junctions.size, road_count <= network.roads.size

  spec point = network.junctions[number].point
  claim arms_before(network, number, 2 * road_count) == arms_at(network.roads[..road_count], point)

  if road_count == 0 { return }
  last = road_count - 1
  exits_make_arms(network, number, last)
  one_more_way(network, number, 2 * last)
  one_more_way(network, number, 2 * last + 1)
  prove (network.ways[2 * last].from == number) == (network.roads[last].start() == point)
  prove (network.ways[2 * last + 1].from == number) == (network.roads[last].end() == point)
}

// A car only changes roads at a point where both of them end, and it stays on its level there.
pub proof fn cars_never_jump(network: Network, from: Size, to: Size) {
  require from != to, from < network.ways.size, is_fair_move(network, from, to)

  claim end_of(network.roads, from) is some(point) and start_of(network.roads, to) == point
  claim network.starts_raised(way_back(from)) == network.starts_raised(to)

  (back, number) = (way_back(from), network.ways[from].to)
  junction = network.junctions[number]
  prove network.ways[back].from == number
    and network.ways[back].first_arm == network.ways[from].last_arm
  has_its_exit(network, back)
  has_its_exit(network, to)
  if junction.kind == :bridge
      and junction.exits.find(back) is some(arrival)
      and junction.exits.find(to) is some(exit) {
    straight_on_skips_an_arm(junction, arrival, exit)
  }
}

proof fn has_its_exit(network: Network, way: Size) {
  require way < network.ways.size

  spec junction = network.junctions[network.ways[way].from]
  claim junction.exits.find(way) is some(arm)
    and arm < junction.arms.size
    and junction.arms[arm] == network.ways[way].first_arm

  prove range_list(0, network.ways.size)[way] == way
  prove ways_from(network.ways, network.ways[way].from).has(way)
}

proof fn straight_on_skips_an_arm(junction: Junction, from: Size, to: Size) {
  spec arms = junction.arms

  require junction.kind == :bridge, from < arms.size, to < arms.size
  require junctions.is_straight_on(arms, arms[from], arms[to])

  claim to == (from + 2) % 4

  prove arms == [arms[0], arms[1], arms[2], arms[3]]
  prove arms[0].bearing < arms[1].bearing < arms[2].bearing < arms[3].bearing
}
