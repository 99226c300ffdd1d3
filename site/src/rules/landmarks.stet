// Schools, fire stations and hospitals. Houses follow from the roads, but these are saved with
// them.
import json { Json }
import ./lots { Lot }
import ./track { Pose }

pub table LandmarkKind | noun: Str      | plural: Str {
  school               | "school"       | "schools"
  fire_station         | "fire station" | "fire stations"
  hospital             | "hospital"     | "hospitals"
}

pub LandmarkKind is Json

// `house` is exactly where the house that it replaced stood, and the way that it faced.
pub data Landmark { kind: LandmarkKind, house: Pose }
pub Landmark is Json

// What a tap makes of a building. None is an ordinary house.
table next(kind: LandmarkKind?) -> LandmarkKind? {
  none                => :school
  some(:school)       => :fire_station
  some(:fire_station) => :hospital
  some(:hospital)     => none
}

// The landmarks after a tap on one lot.
pub fn after_tap(before: [Landmark], lot: Lot) -> List<Landmark> {
  var after: List<Landmark> = before
  kind = next(lot.landmark) else return after.filter(it => it.house != lot.house)
  tapped = Landmark { kind, house: lot.house }
  match after.find_where(it => it.house == lot.house) {
    some(number) => after[number] = tapped
    none => after.push(tapped)
  }

  after
}
