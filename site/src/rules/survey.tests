import ./helpers { road }

const high_street = road(:lane, [(1000, 2000), (6000, 2000)])

test "a piece hits a road where it crosses or touches it, but not end to end" {
  crossing = first_hit([high_street], road(:lane, [(3030, 1050), (3030, 3050)]))
  expect crossing == Hit { before: 10, road: 0, place: Vector(3030.0, 2000.0) }
  expect first_hit([high_street], road(:lane, [(3000, 1000), (3000, 2000)])) is not none
  expect first_hit([high_street], road(:lane, [(3000, 1000), (3000, 1999)])) is none
  expect first_hit([high_street], road(:lane, [(6000, 1000), (6000, 2000)])) is none
}

test "a noose crosses itself, and a ring doesn't" {
  expect crosses_itself(road(:lane, [(1000, 2000), (4000, 2000), (3000, 1000), (3000, 4000)]))
  expect not crosses_itself(road(:lane, [(1000, 2000), (4000, 2000), (3000, 1000), (1000, 2000)]))
}

test "a piece lies along a road only if it's both close and parallel" {
  expect share_alongside([high_street], road(:lane, [(2000, 2100), (4000, 2150)])) == 1.0
  expect share_alongside([high_street], road(:lane, [(2000, 2400), (4000, 2400)])) == 0.0
  expect share_alongside([high_street], road(:lane, [(2000, 1900), (2000, 2100)])) == 0.0
  expect share_alongside([high_street], road(:lane, [(6000, 2000), (7000, 2000)])) == 0.0
}
