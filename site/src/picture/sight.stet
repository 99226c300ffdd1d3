// What can show in one part of the mat. A hundred sheets can't each afford to draw the whole town.
import ../rules/mat { Bounds, Point }
import ../rules/network { Junction, Network, road_of }

// Nothing is drawn further than this from a road's center line, or from a house, a tree or a pond.
const reach = 600

// `roads` has the roads' numbers.
pub data Part { roads: List<Size>, junctions: List<Junction> }

pub fn reaches(points: [Point], area: Bounds) -> Bool {
  not area.is_apart_from(Bounds.around(points), reach)
}

// A junction goes with its roads, since its zebras or its bridge can lie a long way along them.
pub fn part_of(network: Network, area: Bounds) -> Part {
  is_shown = network.roads.map(road => reaches(road.points, area))
  var roads = List<Size>()
  for number, shows in is_shown {
    if shows { roads.push(number) }
  }

  Part {
    roads,
    junctions: network.junctions.filter(it => it.exits.any(exit => is_shown[road_of(exit)])),
  }
}
