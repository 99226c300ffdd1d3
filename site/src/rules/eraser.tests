import ./helpers { Scribbles, crossroads, road, rubbed_along, scribbled, sketched }
import ./network { road_of, way_back }
import ./roads { RoadKind }

// How far to the right of a road's middle the eraser runs, in hundredths of the way to its edge.
type Aside = Int where -100 <= it <= 100

// Whether a place is well away from every junction, and from every road but one. The furthest reach
// is 490 along a highway, whose edge is 190 further out.
fn is_in_the_clear(place: Vector, own: Size, network: Network) -> Bool {
  network.junctions.all(it => it.point.vector().distance_to(place) > 680.0)
    and decks_of(network).all(((_, deck)) => deck.approach(place).gap > 300.0)
    and every number, way in network.ways {
      road_of(number) == own or way.track.approach(place).gap > F64(way.kind.half_width) + 100.0
    }
}

test "in any town, a sweep from one stretch to the next takes both, and no other that meets them" (
  scribbles: Scribbles,
  aside: Aside,
  pick: u8,
) {
  network = Network(scribbled(scribbles))
  junction = network.junctions.get(Int(pick) % max(network.junctions.size, 1)) else return
  for i, from in junction.exits {
    for onto in junction.exits[..i] {
      [back, on] = [from, onto].map(number => {
        way = network.ways[number]
        way.track.between(0.0, way.track.length() / 2.0)
          .shifted(F64(way.kind.half_width * aside) / 100.0).points
      }) else panic("there are two ways")

      (rubbed, own) = (rubbed_along(network, back.reversed() + on), [from, onto].map(road_of))
      ends = [(own[0], back[back.size - 1]), (own[1], on[on.size - 1])]
      clear = ends.filter(((number, end)) => is_in_the_clear(end, number, network))
      expect clear.all(((number, _)) => rubbed.has(number))

      // A rub that never leaves the junction is as good as a tap.
      if clear.is_empty() and rubbed.size == 1 { continue }

      // The middle of a stretch isn't part of any junction.
      for exit in junction.exits.filter(
        it => rubbed.has(road_of(it)) and not own.has(road_of(it))
      ) {
        way = network.ways[exit]
        middle = way.track.place_at(way.track.length() / 2.0)
        expect Track(back.reversed() + on).approach(middle).gap < F64(way.kind.half_width) + 100.0
      }
    }
  }
}

// Each way that starts on a bridge, with the part of it that's drawn as a deck.
fn decks_of(network: Network) -> List<(Size, Track)> {
  var decks = List<(Size, Track)>()
  for number, way in network.ways {
    decks.push((number, way.track.between(0.0, network.deck_length(number) else continue)))
  }

  decks
}

test "in any town, a rub that stays on a bridge's deck takes only its upper road" (
  scribbles: Scribbles,
  from: Aside,
  to: Aside,
) {
  network = Network(scribbled(scribbles))
  for (way, center) in decks_of(network) {
    edge = F64(network.ways[way].kind.half_width + roads.sidewalk - 15) / 100.0
    trail = [
      center.pose_at(center.length() * 0.1).beside(edge * F64(from)),
      center.pose_at(center.length() * 0.2).beside(edge * F64(to)),
      center.pose_at(center.length() * 0.4).beside(edge * F64(to)),
    ]

    for length in 1..=3 {
      rubbed = rubbed_along(network, trail[..length])
      expect not rubbed.is_empty()
      for number in rubbed {
        expect network.starts_raised(2 * number) or network.starts_raised(way_back(2 * number))
      }
    }
  }
}

test "where a highway bridges itself, no tap on the deck takes the end that runs underneath" {
  network = Network(sketched([
    (:highway, [(1000, 4000), (8000, 4000), (8000, 1000), (5000, 1000), (5000, 7000)]),
  ]))
  expect network.count(:bridge) == 1
  uppers = decks_of(network).map(((way, _)) => road_of(way))
  for (_, center) in decks_of(network) {
    for place in center.between(5.0, 300.0)
        .shifted(each(-200.0, -100.0, 100.0, 200.0))
        .spaced(20.0) {
      expect Rub.at(place, network).stretches().keys() is [number] and uppers.has(number)
    }
  }
}

test "in any town, a tap on a junction takes one stretch, and each stretch can be rubbed out alone" (
  scribbles: Scribbles,
  bearing: u8,
  out: Aside,
) {
  network = Network(scribbled(scribbles))
  for junction in network.junctions {
    offset = Vector.at_angle(F64(bearing)) * (F64(junction.radius * out) / 101.0)
    expect Rub.at(junction.point.vector() + offset, network).stretches().size == 1
  }

  // A stretch that's hidden, under a deck or exactly on another, has to wait until that has gone.
  centers = network.roads.map(it => Track(it.line()))
  decks = decks_of(network)
  for number, center in centers {
    places = List.filled_by(21, i => center.place_at(center.length() * F64(i) / 20.0))
    middle = places[10]
    is_hidden = centers.count(it => it.approach(middle).gap < 2.0) > 1
      or decks.any(((way, deck)) => road_of(way) != number and deck.approach(middle).gap <= 230.0)
    expect is_hidden or places.any(it => Rub.at(it, network).stretches() == Set<Size>.of([number]))
  }
}

test "a sweep along a street takes a stretch that's all within its two roundabouts" {
  xs = [1000, 4000, 4400, 8000]
  street = List.filled_by(3, i => road(:highway, [(xs[i], 4000), (xs[i + 1], 4000)]))
  sides = [road(:lane, [(4000, 1000), (4000, 4000)]), road(:lane, [(4400, 7000), (4400, 4000)])]
  network = Network(street + sides)
  y = each(3850.0, 4000.0, 4150.0)
  expect rubbed_along(network, [Vector(2000.0, y), Vector(6000.0, y)]) == Set<Size>.of([0, 1, 2])
  expect rubbed_along(network, [Vector(4000.0, y), Vector(4400.0, y)]) == Set<Size>.of([1])
}

test "a sweep that starts in a junction, ends in one or only cuts across one spares its other roads" {
  network = Network(crossroads(each(RoadKind.all), each(RoadKind.all)))
  (middle, west) = (Vector(4000.0, each(3950.0, 4000.0, 4050.0)), Vector(2000.0, 4000.0))
  for trail in [[middle, west], [west, middle]] {
    expect rubbed_along(network, trail) == Set<Size>.of([0])
  }

  expect rubbed_along(network, [Vector(3000.0, 3000.0), Vector(5000.0, 5000.0)]).is_empty()
}
