import ./asphalt
import ./helpers { road }
import ./roads { Road }
import ./sample

test "trees and ponds keep off the roads and the houses" {
  town = Town(sample.villages)
  (plants, patches) = (plant(town), asphalt.patches(town.network))
  expect plants.trees.size > 50 and not plants.ponds.is_empty()
  for (point, radius) in plants.trees.map(it => (it.point, 130.0))
      + plants.ponds.map(it => (it, 290.0)) {
    expect patches.all(patch => patch.gap_to(point.vector()) > radius)
    expect town.lots.all(lot => lot.house.place.distance_to(point.vector()) > radius + 150.0)
  }
}

fn ring(left: Int, top: Int, side: Int) -> Road {
  (right, bottom) = (left + side, top + side)
  road(:lane, [(left, top), (right, top), (right, bottom), (left, bottom), (left, top)])
}

test "a ring road round a village doesn't dig a second pond on top of the village's" {
  expect plant(Town([ring(3000, 3000, 3000), ring(2000, 2000, 5000)])).ponds.size == 1
}

type Shift = Int where -600 <= it <= 600

test "however blocks lie inside each other, no two ponds overlap" (across: Shift, down: Shift) {
  rings = [ring(5000 + across, 3000 + down, 3000), ring(4000, 2000, 5000), ring(1000, 500, 8600)]
  ponds = plant(Town(rings)).ponds.map(pond => pond.vector())
  expect not ponds.is_empty()
  for i, pond in ponds {
    expect ponds[..i].all(other => other.distance_to(pond) > 2.0 * pond_radius)
  }
}
