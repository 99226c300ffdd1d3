// Which stretches a rub of the eraser takes.
import ./network { Network }
import ./pen
import ./track { Track }
import ./vector { Vector }

pub type Rub { touched: Set<Size> = Set<Size>() }

// The eraser has just been put down.
pub fn Rub.at(place: Vector, network: Network) -> Rub {
  var rub = Rub {}
  rub.sweep(place, place, network)
  rub
}

// A quick sweep can jump right over a road between two events.
pub fn Rub.sweep(edit self, from: Vector, to: Vector, network: Network) {
  for place in Track([from, to]).spaced(150.0) {
    if pen.road_at(network.roads, place) is some(number) { @touched.add(number) }
  }
}

// The numbers of the roads that go if the eraser is lifted now.
pub fn Rub.stretches(self) -> Set<Size> { @touched }
