// Schools, fire stations and hospitals. Houses follow from the roads, but these are saved with
// them.
import json { Json }
import ./lots { Lot }
import ./track { Pose }

pub table LandmarkKind | noun: Str      | plural: Str {
  school               | "school"       | "schools"
  fire_station         | "fire station" | "fire stations"
  hospital             | "hospital"     | "hospitals"
}

pub LandmarkKind is Json

// `house` is exactly where the house that it replaced stood, and the way that it faced.
pub data Landmark { kind: LandmarkKind, house: Pose }
pub Landmark is Json

// What a tap makes of a building. None is an ordinary house.
table next(kind: LandmarkKind?) -> LandmarkKind? {
  none                => :school
  some(:school)       => :fire_station
  some(:fire_station) => :hospital
  some(:hospital)     => none
}

// The landmarks after a tap on one lot.
pub fn after_tap(before: [Landmark], lot: Lot) -> List<Landmark> {
  // No other landmark comes, goes or changes.
  claim every it in before { it.house == lot.house or is_among(it, result) }
  claim every it in result { identical(it.house, lot.house) or is_among(it, before) }

  // A house becomes a school, then a fire station, then a hospital, and then there's no landmark.
  claim match lot.landmark {
    none => is_among(Landmark { kind: :school, house: lot.house }, result)
    some(:school) => is_among(Landmark { kind: :fire_station, house: lot.house }, result)
    some(:fire_station) => is_among(Landmark { kind: :hospital, house: lot.house }, result)
    some(:hospital) => every it in result { it.house != lot.house }
  }

  var after: List<Landmark> = before
  kind = next(lot.landmark) else return after.filter(it => it.house != lot.house)
  tapped = Landmark { kind, house: lot.house }
  match after.find_where(it => it.house == lot.house) {
    some(number) => after[number] = tapped
    none => after.push(tapped)
  }

  after
}

pub spec fn is_among(landmark: Landmark, all: [Landmark]) -> Bool {
  any it in all { identical(it, landmark) }
}

// If the lot has a landmark, it's one of these, in exactly its place and facing exactly its way.
pub spec fn is_as_wanted(lot: Lot, wanted: [Landmark]) -> Bool {
  kind = lot.landmark else return true
  any it in wanted {
    it.kind == kind and (it.house == lot.house or identical(it.house, lot.house))
  }
}
