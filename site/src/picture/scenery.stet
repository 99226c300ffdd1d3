// Draws everything that lies flat on the mat.
import ../rules/greenery { Greenery }
import ../rules/lots { Lot }
import ../rules/mat { Bounds, Point }
import ../rules/town { Town }
import ./paths
import ./streets { Streets }

// The houses and trees that are well outside `area` are left out.
pub view Scenery(town: Town, plants: Greenery, area: Bounds = mat.whole) {
  live shown = town.lots.filter(lot => reaches(Point.near(lot.house.place), area))

  <rect class="grass" width={mat.width} height={mat.height} rx="220"/>
  <rect class="stitches" x="90" y="90" width={mat.width - 180} height={mat.height - 180} rx="150"/>
  for number, block in town.blocks key number {
    <path class="block" d={paths.line(block.outline)}/>
  }
  for lot in @shown key Point.near(lot.house.place) {
    <path class="lot lawn-{whim(lot) % 3}" d={paths.polygon(lot.corners)}/>
  }
  for pond in plants.ponds key pond { <use class="pond" href="#pond" x={pond.x} y={pond.y}/> }
  <Streets network={town.network}/>
  for lot in @shown key Point.near(lot.house.place) {
    <g class="house paint-{whim(lot) % 5}" transform={paths.placement(lot.house)}>
      <use href="#house-{design(town, lot)}"/>
    </g>
  }
  for tree in plants.trees {
    if not reaches(tree.point, area) { continue }
    <use class="tree" href="#tree-{tree.variety}" x={tree.point.x} y={tree.point.y}/>
  }
}

fn reaches(point: Point, area: Bounds) -> Bool {
  not area.is_apart_from(Bounds.around([point]), 600)
}

// A number that looks random, and stays the same for as long as the house stays where it is.
fn whim(lot: Lot) -> Int {
  point = Point.near(lot.house.place)
  (point.x * point.x * 31 + point.y * point.y * 17 + point.x * point.y) % 10_007
}

// The last design is a shop, which only opens on an avenue.
fn design(town: Town, lot: Lot) -> Int {
  is_on_avenue = town.network.ways[lot.address.way].kind == :avenue
  whim(lot) / 15 % 3 + if is_on_avenue { 1 } else { 0 }
}
