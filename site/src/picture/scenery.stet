// Draws everything that lies flat on the mat.
import ../rules/greenery { Greenery }
import ../rules/lots { Lot }
import ../rules/mat { Bounds, Point }
import ../rules/town { Town }
import ../rules/vector { Vector }
import ./paths
import ./sight
import ./streets { Bridges, Streets }

// The town as it's printed, without cars.
pub view StillTown(town: Town, plants: Greenery, area: Bounds = mat.whole) {
  <Scenery town={town} plants={plants} area={area}/>
  <Bridges network={town.network} area={area}/>
}

// Whatever is well outside `area` is left out.
pub view Scenery(town: Town, plants: Greenery, area: Bounds = mat.whole) {
  live shown = town.lots.filter(lot => sight.reaches([Point.near(lot.house.place)], area))

  <rect class="grass" width={mat.width} height={mat.height} rx="220"/>
  <rect class="stitches" x="90" y="90" width={mat.width - 180} height={mat.height - 180} rx="150"/>
  for number, block in town.blocks.filter(it => not area.is_apart_from(it.bounds, 0)) key number {
    <path class="block" d={paths.line(block.outline)}/>
  }
  for lot in @shown key Point.near(lot.house.place) {
    if lot.landmark is some(kind) {
      <path class="lot yard-{kind.name}" d={paths.polygon(lot.corners)}/>
      <path class="driveway" d={paths.line([lot.house.place, curb_of(town, lot)])}/>
    } else {
      <path class="lot lawn-{whim(lot) % 3}" d={paths.polygon(lot.corners)}/>
    }
  }
  for pond in plants.ponds.filter(it => sight.reaches([it], area)) key pond {
    <use class="pond" href="#pond" x={pond.x} y={pond.y}/>
  }
  <Streets network={town.network} area={area}/>
  for lot in @shown key Point.near(lot.house.place) {
    <g class="house paint-{whim(lot) % 5}" transform={paths.placement(lot.house)}>
      if lot.landmark is some(kind) {
        <use href="#landmark-{kind.name}"/>
      } else {
        <use href="#house-{design(town, lot)}"/>
      }
    </g>
  }
  for tree in plants.trees.filter(it => sight.reaches([it.point], area)) {
    <use class="tree" href="#tree-{tree.variety}" x={tree.point.x} y={tree.point.y}/>
  }
}

// A landmark's driveway isn't part of its sticker, since its street can change while it stays put.
fn curb_of(town: Town, lot: Lot) -> Vector {
  way = town.network.ways[lot.address.way]
  way.track.pose_at(lot.address.along).beside(F64(way.kind.half_width))
}

// A number that looks random, and stays the same for as long as the house stays where it is.
fn whim(lot: Lot) -> Int {
  point = Point.near(lot.house.place)
  (point.x * point.x * 31 + point.y * point.y * 17 + point.x * point.y) % 10_007
}

// The last design is a shop, which only opens on an avenue.
fn design(town: Town, lot: Lot) -> Int {
  is_on_avenue = town.network.ways[lot.address.way].kind == :avenue
  whim(lot) / 15 % 3 + if is_on_avenue { 1 } else { 0 }
}
