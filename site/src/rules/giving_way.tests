import ./helpers { crossroads, road }
import ./network { Address }
import ./roads { RoadKind }
import ./routes { Router }

fn car(way: Size, along: F64, next: Size) -> Car {
  Car { id: way, way, along, legs: [next], goal: Address { way: next, along: 2000.0 } }
}

fn room_of_first(across: RoadKind, fleet: [Car]) -> F64 {
  router = Router(Network(crossroads(across, :lane)))
  room_ahead(fleet, router.network, Steering(router))[0].round()
}

test "a car keeps its distance from the one in front, unless that's parked" {
  expect room_of_first(:lane, [car(0, 1000.0, 3), car(0, 1500.0, 3)]) == 305.0
  expect room_of_first(:lane, [car(0, 1000.0, 3), Car { ..car(0, 1500.0, 3), rest: 1.0 }])
    == F64.infinity()
  expect room_of_first(:highway, [car(0, 2900.0, 3), car(3, 300.0, 2)]) == 205.0
}

test "a car stops at the line for one that's crossing its path, but not for one going past" {
  expect room_of_first(:lane, [car(0, 2700.0, 3), car(4, 2900.0, 7)]) == 139.0
  expect room_of_first(:lane, [car(0, 2700.0, 3), car(2, 2900.0, 1)]) == F64.infinity()
}

test "a car that has waited gets its turn, and one that has waited too long pushes in" {
  (late, waiting) = (car(0, 2700.0, 3), Car { ..car(4, 2839.0, 7), waited: 2.0 })
  expect room_of_first(:lane, [late, waiting]) == 139.0
  expect room_of_first(:lane, [Car { ..late, waited: 7.0 }, car(4, 2900.0, 7)]) == F64.infinity()
}

// Each other car is put at every tenth of its turn. The tape measure is finer than a turn's points.
test "at any junction, a car gives way to one that's in its path, and never to one that's clear" {
  router = Router(Network(crossroads(each(RoadKind.lane, RoadKind.avenue), :avenue)))
  lines = Steering(router)
  turns = router.turns.filter(turn => turn.from % 2 == 0)
  own = each(turns)
  waiting = car(own.from, lines.spans[own.from].stop_line - 100.0, own.onto)
  path = copy lines.through(own.from, own.onto)
  for turn in turns.filter(it => it.from != own.from) {
    theirs = lines.through(turn.from, turn.onto)
    ahead = List.filled_by(100, i => theirs.length() * F64(i + 1) / 100.0)
    for i in 0..100 by 10 {
      other = car(turn.from, lines.spans[turn.from].stop_line + ahead[i], turn.onto)
      stops = room_ahead([waiting, other], router.network, lines)[0] < 100.0
      if ahead[i..].all(it => path.approach(theirs.place_at(it)).gap > 80.0) { expect not stops }
      if path.between(0.0, 200.0).approach(theirs.place_at(ahead[i])).gap < 50.0 { expect stops }
    }
  }
}

test "however long it has waited, a car stays out of a full road that's going to clear" {
  router = Router(Network(crossroads(each(RoadKind.all), :lane)))
  lines = Steering(router)
  turn = each(router.turns)
  last_in_line = Car {
    id: 99,
    way: turn.onto,
    along: lines.spans[turn.onto].entry,
    goal: Address { way: turn.onto, along: 2000.0 },
    is_queuing: true,
  }

  waiting = Car {
    ..car(turn.from, lines.spans[turn.from].stop_line - 300.0, turn.onto),
    waited: each(0.0, 7.0, 1000.0),
  }

  room = room_ahead([waiting, last_in_line], router.network, lines)[0]
  expect waiting.along + room < waiting.turn_end(lines) - 150.0
}

test "a ring of full roads doesn't lock" {
  corners = [(2000, 2000), (2500, 2000), (2500, 2500), (2000, 2500), (2000, 2000)]
  router = Router(Network(List.filled_by(4, i => road(:lane, corners[i..i + 2]))))
  lines = Steering(router)
  var fleet = List<Car>()
  for way in 0..8 by 2 {
    var along = lines.spans[way].entry
    while along < lines.spans[way].stop_line + lines.through(way, (way + 2) % 8).length() {
      fleet.push(Car { ..car(way, along, (way + 2) % 8), id: fleet.size, is_queuing: true })
      along += headway / 2.0
    }
  }

  expect room_ahead(fleet, router.network, lines).all(room => room == 0.0)
  impatient = fleet.map(it => Car { ..it, waited: 7.0 })
  expect room_ahead(impatient, router.network, lines).any(room => room > headway)
}
