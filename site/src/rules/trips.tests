import ./helpers { Scribbles, scribbled }
import ./sample

// The goals of 300 trips that all start in one place.
fn goals_from(way: Size, town: Town) -> List<Address> {
  router = Router(town.network)
  lines = Steering(router)
  (from, all) = (Address { way, along: lines.spans[way].entry }, stops(town, lines))
  var rng = random.new(1)
  List.filled_by(300, _ => next_goal(from, all, router, lines, edit rng))
}

// One house may be the goal of 15% of the trips, and a few houses can share an address.
test "in any town, trips end in many places, which can all be reached" (
  scribbles: Scribbles,
  pick: u8,
) {
  town = Town(scribbled(scribbles))
  if town.network.ways.is_empty() { return }
  way = Int(pick) % town.network.ways.size
  (goals, can_reach) = (goals_from(way, town), Router(town.network).reachable(way))
  for goal in goals {
    expect can_reach[goal.way] and goals.count(it => it == goal) < goals.size / 2
  }
}

test "in a town with plenty of houses, every trip ends at a house or a dead end" {
  town = Town(sample.villages)
  all = stops(town, Steering(Router(town.network)))
  expect goals_from(each(0, 9, 21), town).all(goal => all.has(goal))
}
