import ./helpers { Scribbles, at, scribbled }
import ./sample
import ./town { Town }

fn lot_at(town: Town, x: Int, y: Int) -> Lot {
  town.lots.first_where(lot => lot.has(at(x, y))) else panic("there's no lot there")
}

fn tapped(town: Town, lot: Lot) -> Town {
  Town(town.network.roads, after_tap(town.landmarks(), lot))
}

// The lots as they'd be if one had another building, and nothing else changed.
fn with_building(town: Town, lot: Lot, kind: LandmarkKind?) -> List<Lot> {
  town.lots.map(it => if it == lot { Lot { ..it, landmark: kind } } else { it })
}

test "taps make a school, a fire station, a hospital and then the house that was there" {
  first = Town(sample.villages)
  var town = copy first
  kinds: List<LandmarkKind?> = [:school, :fire_station, :hospital, none]
  for kind in kinds {
    town = tapped(town, lot_at(town, 8823, 8363))
    expect town.lots == with_building(first, lot_at(first, 8823, 8363), kind)
  }
}

test "in any town, a tap changes only its own building" (scribbles: Scribbles, picks: [u8; 3]) {
  var town = Town(scribbled(scribbles))
  if town.lots.is_empty() { return }
  for pick in picks {
    lot = copy town.lots[Int(pick) % town.lots.size]
    wanted = with_building(town, lot, next(lot.landmark))
    town = tapped(town, lot)
    expect town.lots == wanted
  }
}
