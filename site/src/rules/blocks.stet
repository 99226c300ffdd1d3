// Finds the pieces of ground that roads enclose.
import ./mat { Bounds, Point }
import ./network { Network, way_back }
import ./shapes
import ./vector { Vector }

pub data Block { outline: List<Vector>, bounds: Bounds }

pub fn Block.has(self, place: Vector) -> Bool {
  @bounds.has(Point.near(place)) and shapes.contains(@outline, place)
}

pub fn Block.area(self) -> F64 { shapes.signed_area(@outline) }

// A walk that always takes the sharpest right turn goes clockwise round a block, or else
// counterclockwise round the outside of a town.
pub fn enclosed_by(network: Network) -> List<Block> {
  var is_walked = List.filled(network.ways.size, false), blocks = List<Block>()
  for first in 0..network.ways.size {
    var outline = List<Vector>(), way = first
    while not is_walked[way] {
      is_walked[way] = true
      outline.extend(network.ways[way].track.points[1..])
      way = sharpest_right(network, way)
    }

    if shapes.signed_area(outline) > 0.0 {
      blocks.push(Block { bounds: Bounds.around(outline.map(Point.near)), outline })
    }
  }

  blocks
}

fn sharpest_right(network: Network, way: Size) -> Size {
  exits = network.junctions[network.ways[way].to].exits
  arrival = exits.find(way_back(way)) else panic("a junction has lost one of its roads")
  exits[(arrival + exits.size - 1) % exits.size]
}
