// An index of the asphalt, for finding what's near a place without looking at every road.
import ./asphalt { Patch }
import ./mat { Bounds, Point }
import ./network { Network }
import ./vector { Vector }

const cell_size = 300
const columns = mat.width / cell_size + 1
const rows = mat.height / cell_size + 1

// Each cell lists the patches whose edges come within this distance of it.
const sight = 600

pub type Ground { patches: List<Patch>, cells: List<List<Size>> }

pub fn Ground.new(network: Network) -> Ground {
  patches = asphalt.patches(network)
  var cells = List.filled(columns * rows, List<Size>())
  for number, patch in patches {
    (bounds, reach) = (Bounds.around([patch.from, patch.to]), patch.radius + sight)
    for row in cell_of(bounds.top - reach, rows)..=cell_of(bounds.bottom + reach, rows) {
      for column in cell_of(bounds.left - reach, columns)..=cell_of(bounds.right + reach, columns) {
        cells[row * columns + column].push(number)
      }
    }
  }

  Ground { patches, cells }
}

fn cell_of(coordinate: Int, count: Int) -> Int { (coordinate / cell_size).clamp(0, count - 1) }

fn cell_at(place: Vector) -> Int {
  point = Point.near(place)
  cell_of(point.y, rows) * columns + cell_of(point.x, columns)
}

// The patches that are in sight, nearest first.
pub fn Ground.near(self, place: Vector) -> List<Patch> {
  @cells[cell_at(place)].map(number => @patches[number]).sorted_by(patch => patch.gap_to(place))
}

pub fn Ground.has_room(self, place: Vector, radius: F64) -> Bool {
  require radius <= F64(sight)

  @cells[cell_at(place)].all(number => @patches[number].gap_to(place) >= radius)
}
