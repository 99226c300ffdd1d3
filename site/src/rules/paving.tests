import ./helpers { Strokes, last_is_one_street, sketched }
import ./network { Network }

test "a tight zigzag, or a short stroke there and back, becomes a street" {
  expect last_is_one_street([(:lane, List.filled_by(30, i => (2000 + i % 2 * 400, 2000 + i * 60)))])
  expect last_is_one_street([(:highway, [(2000, 2000), (2500, 2000), (2000, 2000)])])
}

test "a stroke that grazes a bend isn't left with a gap there" {
  expect last_is_one_street([
    (:highway, [(5500, 2200), (4400, 3300), (4400, 2200)]),
    (:avenue, [(0, 0), (6600, 4400)]),
  ])
}

test "a piece that swerves across itself is still built" {
  expect last_is_one_street([
    (:highway, [(3300, 5500), (3300, 1100), (1100, 2200), (2200, 4400), (5500, 2200)]),
    (:highway, [(3300, 2200), (4400, 2200), (7700, 2200)]),
    (:avenue, [(7700, 3300), (1100, 0)]),
    (:lane, [(3300, 2200), (7700, 1100)]),
    (:highway, [(5500, 2200), (4400, 0), (4400, 4400), (7700, 3300)]),
  ])
}

test "laying doesn't go round in circles in a tangle of highways" {
  expect last_is_one_street([
    (:highway, [(1100, 4400), (0, 1100), (5500, 5500), (1100, 5500), (4400, 1100), (4400, 0)]),
    (:avenue, [(2200, 3300), (7700, 0), (3300, 4400), (0, 1100)]),
    (:highway, [(6600, 3300), (2200, 0), (3300, 4400), (7700, 4400), (6600, 0), (3300, 1100)]),
    (:highway, [(0, 3300), (2200, 3300), (5500, 0), (0, 1100)]),
  ])
}

test "laying gets past a hit that's within a unit of a junction" {
  expect last_is_one_street([
    (:highway, [(3300, 1100), (2200, 5500), (3300, 1100), (3300, 0)]),
    (:avenue, [(2200, 4400), (2200, 0), (1100, 0), (3300, 5500), (1100, 4400), (0, 0)]),
  ])
}

test "a stroke that makes 180 crossings is built to its end" {
  var all: Strokes = []
  for column in 0..18 {
    all.push((:lane, [(1500 + 650 * column, 0), (1500 + 650 * column, 9600)]))
  }

  snake = List.filled_by(20, i => ((i + 1) / 2 % 2 * 14_400, 1200 + i / 2 * 800))
  all.push((:lane, snake))
  expect Network(sketched(all)).count(:crossing) == 180
}

test "a stroke that two junctions pull back and forth gets past them" {
  expect last_is_one_street([
    (:avenue, [(12_204, 9600), (8900, 6300), (8900, 9600)]),
    (:lane, [(11_101, 9600), (8900, 6589), (14_400, 7491), (8900, 9706)]),
    (:avenue, [(14_400, 9600), (14_400, 6300), (6700, 7400)]),
  ])

  expect last_is_one_street([
    (:lane, [(6660, 1981), (4334, 1188), (3066, 1044), (2145, 5368), (6555, 3587)]),
    (:avenue, [(-2, -212), (7872, 2218), (3569, 3192)]),
    (:lane, [(1245, 2136), (7827, 1221), (2333, -129), (270, 800), (4656, 3401), (5731, 965)]),
    (:avenue, [(6337, -180), (6484, 875), (1330, -195), (7955, 2179)]),
    (:lane, [(4681, 1165), (2133, 4335)]),
    (:lane, [(4617, 1058), (2447, 3254), (1967, 249), (2028, 3329), (5227, 178)]),
    (:lane, [(1322, 5613), (5550, 4211), (-154, 2483), (-239, -36)]),
  ])
}
