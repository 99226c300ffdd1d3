// Plants trees and digs ponds wherever there's room. A place always gets the same tree, so that a
// new road only changes the ones that are in its way.
import random
import ./blocks { Block }
import ./ground { Ground }
import ./lot_sizes { house_radius }
import ./mat { Point }
import ./town { Town }
import ./vector { Vector }

pub data Tree { key point: Point, variety: Int }
pub data Greenery { trees: List<Tree>, ponds: List<Point> }

const tree_radius = 130.0
const pond_radius = 290.0
const spacing = 320

data Seed { place: Vector, luck: F64, variety: Int }

pub fn plant(town: Town) -> Greenery {
  ground = Ground(town.network)
  open = seeds().filter(seed => ground.has_room(seed.place, tree_radius + 70.0))
  ponds = town.blocks.filter_map(
    block => pond_among(open.filter(seed => is_own_ground(seed.place, block, town)), town, ground)
  )
  growing = open.filter(seed => {
    seed.luck < density(town, seed.place)
      and gap_to_houses(town, seed.place) > house_radius + tree_radius
      and ponds.all(pond => pond.vector().distance_to(seed.place) > pond_radius + tree_radius)
  })

  Greenery {
    trees: growing.map(seed => Tree { point: Point.near(seed.place), variety: seed.variety }),
    ponds,
  }
}

fn seeds() -> List<Seed> {
  var rng = random.new(7), all = List<Seed>()
  for y in spacing..mat.height - 200 by spacing {
    for x in spacing..mat.width - 200 by spacing {
      place = Vector(F64(x + rng.between(-90, 90)), F64(y + rng.between(-90, 90)))
      all.push(Seed { place, luck: rng.float(), variety: rng.below(3) })
    }
  }

  all
}

// Gardens and parks are leafy all over, and open country has a copse here and there.
fn density(town: Town, place: Vector) -> F64 {
  if town.blocks.any(block => block.has(place)) { return 0.42 }
  wave = (place.x / 950.0 + 1.0).sin() + (place.y / 720.0 + place.x / 2300.0).sin()
  if wave > 1.45 { 0.7 } else { 0.03 }
}

// A block's outline may go round other blocks, whose ground isn't its own.
fn is_own_ground(place: Vector, block: Block, town: Town) -> Bool {
  block.has(place) and town.blocks.all(it => not it.has(place) or it.area() >= block.area())
}

// A block's pond goes in its middle, if there's a park there beyond the back fences.
fn pond_among(inside: [Seed], town: Town, ground: Ground) -> Point? {
  roomy = inside.filter(
    seed => ground.has_room(seed.place, 600.0)
      and gap_to_houses(town, seed.place) > pond_radius + 430.0
  )
  var middle = Vector {}
  for seed in roomy { middle += seed.place / F64(roomy.size) }
  Point.near((try roomy.min_by(seed => seed.place.distance_to(middle))).place)
}

fn gap_to_houses(town: Town, place: Vector) -> F64 {
  var gap = F64.infinity()
  for lot in town.lots { gap = min(gap, lot.house.place.distance_to(place)) }
  gap
}
