// Draws roads a layer at a time, so that their asphalt runs together where they meet.
import ../rules/mat { Bounds }
import ../rules/network { Junction, Network, way_back, way_forward }
import ../rules/roads { RoadKind, sidewalk }
import ../rules/track { Track }
import ./paths
import ./sight

// The roads that are well outside `area` are left out. The rest are drawn whole, so that their
// dashes fall in the same places on every sheet.
pub view Streets(network: Network, area: Bounds) {
  live shown = sight.part_of(network, area)

  <g class="sidewalks"><Surface network={network} shown={@shown} margin={sidewalk}/></g>
  <g class="asphalt"><Surface network={network} shown={@shown} margin={0}/></g>
  for number in @shown.roads {
    if marked_part(network, way_forward(number)) is some(part) {
      <Markings line={part} kind={network.roads[number].kind}/>
    }
  }
  for junction in @shown.junctions key junction.point {
    if junction.kind == :roundabout { <Island junction={junction}/> }
    if junction.kind == :crossing { <path class="zebra" d={zebras(network, junction)}/> }
  }
}

view Surface(network: Network, shown: sight.Part, margin: Int) {
  for number in shown.roads {
    road = network.roads[number]
    <path d={paths.line(road.line())} stroke-width={2 * (road.kind.half_width + margin)}/>
  }
  for junction in shown.junctions key junction.point {
    <circle cx={junction.point.x} cy={junction.point.y} r={junction.paved_radius() + margin}/>
  }
}

view Markings(line: Track, kind: RoadKind) {
  <path class="marking {kind.name}-line" d={paths.line(line.points)}/>
  if kind == :highway {
    edge = F64(kind.half_width - 28)
    <path
      class="marking"
      d={paths.line(line.shifted(edge).points) + paths.line(line.shifted(-edge).points)}
    />
  }
}

view Island(junction: Junction) {
  live radius = junction.radius - 160

  <g class="roundabout" transform="translate({junction.point.x} {junction.point.y})">
    <circle class="island" r={@radius}/>
    <circle class="flowers" r={@radius / 2} stroke-width={@radius / 4} pathLength="6"/>
  </g>
}

// These are drawn apart from the streets, so that cars can pass between the two.
pub view Bridges(network: Network, area: Bounds = mat.whole) {
  for junction in sight.part_of(network, area).junctions key junction.point {
    if deck(network, junction) is some((line, kind)) {
      (center, width) = (paths.line(line.points), 2 * kind.half_width)
      <g class="bridge">
        <path class="bridge-shadow" d={center} stroke-width={width + 4 * sidewalk}/>
        <path class="parapet" d={center} stroke-width={width + 2 * sidewalk}/>
        <path class="posts" d={center} stroke-width={width + 2 * sidewalk}/>
        <path class="deck" d={center} stroke-width={width - 20}/>
        <Markings line={line} kind={kind}/>
      </g>
    }
  }
}

fn deck(network: Network, junction: Junction) -> (Track, RoadKind)? {
  [one, other] =
    junction.exits.filter(exit => network.deck_length(exit) is not none) else return none
  back = network.ways[one].track.between(0.0, try network.deck_length(one))
  on = network.ways[other].track.between(0.0, try network.deck_length(other))
  (Track(back.points.reversed() + on.points[1..]), network.ways[one].kind)
}

fn marked_part(network: Network, way: Size) -> Track? {
  center = network.ways[way].track
  (from, to) = (unmarked(network, way), center.length() - unmarked(network, way_back(way)))
  if to - from < 100.0 { none } else { center.between(from, to) }
}

// How much of a way's start has no lines painted on it.
fn unmarked(network: Network, way: Size) -> F64 {
  match network.junctions[network.ways[way].from].kind {
    :bridge | :bend => 0.0
    :crossing => network.mouth(way) + 190.0
    :roundabout | :dead_end => network.mouth(way) + 30.0
  }
}

// Each is one thick dashed line across the road.
fn zebras(network: Network, junction: Junction) -> Text {
  var stripes = ""
  for exit in junction.exits {
    way = network.ways[exit]
    along = network.mouth(exit) + 85.0
    if along > way.track.length() * 0.4 { continue }
    (middle, reach) = (way.track.pose_at(along), F64(way.kind.half_width - 12))
    stripes += paths.line([middle.beside(-reach), middle.beside(reach)])
  }

  stripes
}
