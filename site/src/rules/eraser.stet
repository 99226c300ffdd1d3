// Which stretches a rub of the eraser takes.
import ./network { Junction, Network, road_of, way_back, way_forward }
import ./roads
import ./track { Approach, Track }
import ./vector { Vector }

// The eraser touches a road whose edge is this close.
const slack = 80.0

// A quick sweep can jump right over a road between two events, so it's followed in steps of this.
const step = 50.0

// `outside` has the stretches that were rubbed outside any junction. `tapped` is the one that the
// eraser was put down on, for as long as it stays in a junction's reach.
pub type Rub { outside: Set<Size> = Set<Size>(), tapped: Size? }

// The eraser has just been put down.
pub fn Rub.at(place: Vector, network: Network) -> Rub {
  target = target_at(place, network)
  var rub = Rub { tapped: target.stretch }
  rub.pass(target)
  rub
}

pub fn Rub.sweep(edit self, from: Vector, to: Vector, network: Network) {
  for place in Track([from, to]).spaced(step)[1..] { @pass(target_at(place, network)) }
}

fn Rub.pass(edit self, target: Target) {
  if target.is_in_junction { return }
  @tapped = none
  if target.stretch is some(number) { @outside.add(number) }
}

// The numbers of the roads that go if the eraser is lifted now.
pub fn Rub.stretches(self) -> Set<Size> {
  if @tapped is some(number) { Set.of([number]) } else { @outside }
}

// The stretch that's under the eraser, and whether that's in a junction's reach.
data Target { stretch: Size?, is_in_junction: Bool }

// How the eraser lies beside a way that it touches.
data Touch { way: Size, along: F64, to_center: F64, to_edge: F64 }

fn target_at(place: Vector, network: Network) -> Target {
  touches = touches_at(place, network)
  nearest = touches.min_by(it => it.to_edge) else return target_off_the_roads(place, network)
  decks = touches.filter(it => is_on_deck(place, it.way, network))
  if decks.is_empty() and not touches.any(it => is_in_reach(it, touches, network)) {
    return Target { stretch: road_of(nearest.way), is_in_junction: false }
  }

  // Here a wide road can cover all of a narrow one, so it's their center lines that count.
  top = decks.min_by(it => it.to_center) else touches.min_by(it => it.to_center) else nearest
  Target { stretch: road_of(top.way), is_in_junction: not is_middle_of_a_link(top, network) }
}

// Part of a roundabout's ring is far from all its roads.
fn target_off_the_roads(place: Vector, network: Network) -> Target {
  for junction in network.junctions {
    if junction.point.vector().distance_to(place) > F64(junction.radius) { continue }
    exit = junction.exits.min_by(it => network.ways[it].track.approach(place).gap)
    return Target { stretch: exit.map(road_of), is_in_junction: true }
  }

  Target { stretch: none, is_in_junction: false }
}

fn touches_at(place: Vector, network: Network) -> List<Touch> {
  var touches = List<Touch>()
  for road in 0..network.roads.size {
    number = way_forward(road)
    way = network.ways[number]
    Approach { along, gap } = way.track.approach(place)
    touch = Touch { way: number, along, to_center: gap, to_edge: gap - F64(way.kind.half_width) }
    if touch.to_edge > slack { continue }
    touches.extend([
      touch,
      Touch { ..touch, way: way_back(number), along: way.track.length() - along },
    ])
  }

  touches
}

// A deck has parapets and a square end. Its road may curl back beside it, and that doesn't count.
fn is_on_deck(place: Vector, number: Size, network: Network) -> Bool {
  (way, length) = (network.ways[number], network.deck_length(number) else return false)
  nearest = way.track.between(0.0, length + 1.0).approach(place)
  nearest.along <= length and nearest.gap <= F64(way.kind.half_width + roads.sidewalk)
}

// Whether a touch is in reach of the junction that its way starts at. Roads that part at a sharp
// angle still overlap a long way from that.
fn is_in_reach(touch: Touch, all: [Touch], network: Network) -> Bool {
  junction = network.junctions[network.ways[touch.way].from]
  reach = max(junction.reach(), network.deck_length(touch.way) else 0.0)
  overlaps = all.any(it => junction.exits.has(it.way) and road_of(it.way) != road_of(touch.way))
  is_shared(junction) and (touch.along <= reach or overlaps)
}

// A short stretch may be all in reach of its two junctions, so its middle is left out of them.
fn is_middle_of_a_link(touch: Touch, network: Network) -> Bool {
  way = network.ways[touch.way]
  (touch.along - way.track.length() / 2.0).abs() < step
    and [way.from, way.to].all(end => is_shared(network.junctions[end]))
}

// A dead end has just one stretch, and so has the point where a ring closes.
fn is_shared(junction: Junction) -> Bool { Set.of(junction.exits.map(road_of)).size >= 2 }
