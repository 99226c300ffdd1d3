// Schools, fire stations and hospitals. Houses follow from the roads, but these are saved with
// them.
import json { Json }
import ./track { Pose }

pub table LandmarkKind | noun: Str      | plural: Str {
  school               | "school"       | "schools"
  fire_station         | "fire station" | "fire stations"
  hospital             | "hospital"     | "hospitals"
}

pub LandmarkKind is Json

// `house` is exactly where the house that it replaced stood, and the way that it faced.
pub data Landmark { kind: LandmarkKind, house: Pose }
pub Landmark is Json
