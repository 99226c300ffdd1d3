// The sentences that tell someone what a change did to the town, and why a junction is what it is.
import ./junctions { JunctionKind }
import ./landmarks { Landmark, LandmarkKind }
import ./network { Junction, Network }
import ./pen { Drawn, Refusal }
import ./roads { RoadKind }
import ./survey
import ./tidying
import ./town { Town }

pub table of_refusal(refusal: Refusal) -> Str {
  :too_short     => "That's too short for a road. Try a longer stroke."
  :already_there => "There's a road there already."
  :partly_traced => "That's only part of a stretch. Trace the whole stretch to change its kind."
  :too_tangled   => "That's too tangled to make one street. Try it in shorter strokes."
}

pub fn of_stroke(kind: RoadKind, drawn: Drawn, before: Town, after: Town) -> Text {
  gained = counted([
    (after.network.count(:crossing) - before.network.count(:crossing), "crossing", "crossings"),
    (
      after.network.count(:roundabout) - before.network.count(:roundabout),
      "roundabout",
      "roundabouts",
    ),
    (after.network.count(:bridge) - before.network.count(:bridge), "bridge", "bridges"),
    (after.lots.size - before.lots.size, "house", "houses"),
  ])

  mended = counted([
    (drawn.trimmed, "overshoot trimmed", "overshoots trimmed"),
    (drawn.joined, "near miss joined", "near misses joined"),
    (drawn.repaved, "stretch repaved", "stretches repaved"),
    (drawn.linked, "link road added", "link roads added"),
  ])

  var sentences: List<Text> = [
    if gained.is_empty() { "New {kind.name}." } else { "New {kind.name}, adding {gained}." },
  ]
  sentences += of_losses(before, after)
  if not mended.is_empty() { sentences.push("{mended}.") }
  if after.lots.is_empty() { sentences.push(of_no_houses(after.network)) }
  sentences.join(" ")
}

fn of_no_houses(network: Network) -> Str {
  if network.has_a_loop_of_streets() {
    "Houses need a bigger loop of lanes or avenues."
  } else {
    "Close a loop of lanes or avenues, and houses move in."
  }
}

pub fn of_rubbing(stretches: Int, before: Town, after: Town) -> Text {
  rubbed = "Rubbed out {stretches.with_noun("stretch", "stretches")} of road."
  ([rubbed] + of_losses(before, after)).join(" ")
}

// What a stroke or a rub has cost the town. It can take landmarks away, and never adds one.
fn of_losses(before: Town, after: Town) -> List<Text> {
  gone = missing(before.landmarks(), after.landmarks())
  told(gone, "gone, since a landmark needs room beside a lane or an avenue")
    + of_lost_turns(before.network, after.network)
}

// Any change to the town but a stroke or a rub. A tap's only news is of its landmark.
pub table Change | headline: Str? {
  tap            | none
  blank_mat      | "A blank mat. Undo brings the old town back."
  undo           | "Undone."
  redo           | "Redone."
  other_tab      | "The town was changed in another tab."
}

pub fn of_change(change: Change, before: [Landmark], after: [Landmark]) -> Text {
  var sentences = of_landmarks(before, after)
  if change.headline is some(headline) { sentences.insert(0, headline) }
  sentences.join(" ")
}

fn of_landmarks(before: [Landmark], after: [Landmark]) -> List<Text> {
  (gone, come) = (missing(before, after), missing(after, before))
  if gone is [was] and come is [now] and was.house == now.house {
    return ["The {was.kind.noun} is now a {now.kind.noun}."]
  }

  told(gone, "gone") + told(come, "come to town")
}

fn missing(all: [Landmark], from: [Landmark]) -> List<Landmark> {
  all.filter(it => not from.has(it))
}

// A sentence about what some landmarks have done, unless there are none.
fn told(all: [Landmark], what: Str) -> List<Text> {
  if all.is_empty() { return [] }
  if all is [one] { return ["A {one.kind.noun} has {what}."] }
  listed = counted(
    LandmarkKind.all.map(kind => (all.count(it => it.kind == kind), kind.noun, kind.plural))
  )
  ["{listed} have {what}."]
}

// A sentence about the crossings and roundabouts that have become bridges, if any have.
fn of_lost_turns(before: Network, after: Network) -> List<Text> {
  bridges = after.junctions.filter(it => it.kind == :bridge)
  lost = bridges.filter_map(it => kind_before(it, before, after)).filter(kind => kind != :bridge)
  if lost.is_empty() { return [] }
  if lost is [kind] {
    return ["A {kind.name} became a bridge, where cars can't turn any more."]
  }

  listed = counted([
    (lost.count(kind => kind == :crossing), "crossing", "crossings"),
    (lost.count(kind => kind == :roundabout), "roundabout", "roundabouts"),
  ])

  ["{listed} became bridges, where cars can't turn any more."]
}

// What a junction used to be, if three or more roads met there. Tidying may have moved it a little.
fn kind_before(junction: Junction, before: Network, after: Network) -> JunctionKind? {
  place = junction.point.vector()
  origins = before.junctions.filter(was => {
    was.arms.size >= 3
      and was.point.vector().distance_to(place) < tidying.shortest_link
      and (was.point == junction.point or survey.ends_at(after.roads, was.point) < 3)
  })

  origins.min_by(was => was.point.vector().distance_to(place))?.kind
}

// A list such as "2 crossings, 1 bridge and 9 houses", which leaves out what there's none of.
fn counted(things: [(Int, Str, Str)]) -> Text {
  var phrases = List<Text>()
  for (count, one, many) in things {
    if count > 0 { phrases.push(count.with_noun(one, many)) }
  }

  last = phrases.pop() else return ""
  if phrases.is_empty() { last } else { phrases.join(", ") + " and " + last }
}

pub fn of_junction(junction: Junction) -> Str {
  has_highway = junction.arms.any(arm => arm.kind == :highway)
  avenues = junction.arms.count(arm => arm.kind == :avenue)
  match junction.kind {
    :dead_end => "A dead end, with room to turn round."
    :bend => "A bend, where one road runs on into another."
    :crossing => "A crossing, because these roads are quiet and meet at wide angles."
    :bridge if has_highway =>
      "A bridge, because a road goes right across a highway. Cars can't turn here."
    :bridge => "A bridge, because two roads cross at a sharp angle. Cars can't turn here."
    :roundabout if has_highway => "A roundabout, because a road joins a highway here."
    :roundabout if junction.arms.size >= 5 => "A roundabout, because five or more roads meet here."
    :roundabout if avenues >= 3 => "A roundabout, because avenues meet here."
    :roundabout => "A roundabout, because a road joins at a sharp angle."
  }
}

expect counted([(2, "cat", "cats"), (-1, "ox", "oxen"), (1, "dog", "dogs"), (3, "hen", "hens")])
  == "2 cats, 1 dog and 3 hens"
