// What a tap with the Landmark tool does to the landmarks that are saved.
import ./landmarks { Landmark, LandmarkKind }
import ./lots { Lot }

// What a tap makes of a building. None is an ordinary house.
table next(kind: LandmarkKind?) -> LandmarkKind? {
  none                => :school
  some(:school)       => :fire_station
  some(:fire_station) => :hospital
  some(:hospital)     => none
}

// The landmarks after a tap on one lot.
pub fn after_tap(before: [Landmark], lot: Lot) -> List<Landmark> {
  // No other landmark comes, goes or changes.
  claim every it in before { it.house == lot.house or is_among(it, result) }
  claim every it in result { identical(it.house, lot.house) or is_among(it, before) }

  // A house becomes a school, then a fire station, then a hospital, and then there's no landmark.
  claim match lot.landmark {
    none => is_among(Landmark { kind: :school, house: lot.house }, result)
    some(:school) => is_among(Landmark { kind: :fire_station, house: lot.house }, result)
    some(:fire_station) => is_among(Landmark { kind: :hospital, house: lot.house }, result)
    some(:hospital) => every it in result { it.house != lot.house }
  }

  var after: List<Landmark> = before
  kind = next(lot.landmark) else return after.filter(it => it.house != lot.house)
  tapped = Landmark { kind, house: lot.house }
  match after.find_where(it => it.house == lot.house) {
    some(number) => after[number] = tapped
    none => after.push(tapped)
  }

  after
}

spec fn is_among(landmark: Landmark, all: [Landmark]) -> Bool {
  any it in all { identical(it, landmark) }
}
