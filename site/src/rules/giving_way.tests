import ./helpers { crossroads }
import ./lots { Address }
import ./roads { RoadKind }
import ./routes { Router }

fn car(way: Size, along: F64, next: Size) -> Car {
  Car { id: way, way, along, legs: [next], goal: Address { way: next, along: 2000.0 } }
}

fn room_of_first(across: RoadKind, fleet: [Car]) -> F64 {
  router = Router(Network(crossroads(across, :lane)))
  room_ahead(fleet, router.network, Steering(router))[0].round()
}

test "a car keeps its distance from the one in front, unless that's parked" {
  expect room_of_first(:lane, [car(0, 1000.0, 3), car(0, 1500.0, 3)]) == 305.0
  expect room_of_first(:lane, [car(0, 1000.0, 3), Car { ..car(0, 1500.0, 3), rest: 1.0 }])
    == F64.infinity()
  expect room_of_first(:highway, [car(0, 2900.0, 3), car(3, 300.0, 2)]) == 205.0
}

test "a car stops at the line for one that's crossing its path, but not for one going past" {
  expect room_of_first(:lane, [car(0, 2700.0, 3), car(4, 2900.0, 7)]) == 139.0
  expect room_of_first(:lane, [car(0, 2700.0, 3), car(2, 2900.0, 1)]) == F64.infinity()
}

test "a car that has waited gets its turn, and one that has waited too long pushes in" {
  (late, waiting) = (car(0, 2700.0, 3), Car { ..car(4, 2839.0, 7), waited: 2.0 })
  expect room_of_first(:lane, [late, waiting]) == 139.0
  expect room_of_first(:lane, [Car { ..late, waited: 7.0 }, car(4, 2900.0, 7)]) == F64.infinity()
}
