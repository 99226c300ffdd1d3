// The town's roads and landmarks, which the browser keeps, and every way of changing them.
import json { Json }
import storage
import extra/undo
import ./kept_steps
import ./rules/greenery
import ./rules/landmarks { Landmark }
import ./rules/news
import ./rules/pen
import ./rules/roads { Road, RoadKind }
import ./rules/sample
import ./rules/tapping
import ./rules/town { Town }
import ./rules/vector { Vector }

pub data Plan { roads: List<Road>, landmarks: List<Landmark> = [] }
pub Plan is Json

const sample_hint = "It's a long way round between these villages. Draw them a shortcut!"
const blank_hint = "Pick a pen, and drag across the mat to draw a road."
const no_lot_hint = "To make a landmark, tap a house or a shop."

// The towns are frozen so that the history is cheap to copy.
type History = undo.History<Frozen<Plan>>

live saved =
  storage.slot("town", Plan { roads: sample.villages }, on.outside_change: forget_history())

var history = history_before(@saved.value)
var latest_news: Text? = none

// The landmarks that the news has told of. Another tab's change doesn't say what was there before.
var known_landmarks = copy @saved.value.landmarks

// The numbers of the roads that the last change added, if it was a stroke.
pub var newest = Set<Size>()

pub live built = Town(@saved.value.roads, @saved.value.landmarks)
pub live plants = greenery.plant(@built)
pub live is_blank = @saved.value.roads.is_empty()
pub live can_undo = @history.can_undo()
pub live can_redo = @history.can_redo()

pub live notice = @latest_news
  else if @saved.value.roads == sample.villages { sample_hint } else { blank_hint }

fn history_before(latest: Plan) -> History {
  var restored = History.new(max_steps: 200)
  for town in kept_steps.before(latest).reversed() { restored.record(Frozen.of(town)) }
  restored
}

// What Undo would bring back, newest first, for as many steps as are kept.
fn earlier_towns() -> List<Plan> {
  var rest = copy @history, town = Frozen.of(@saved.value), towns = List<Plan>()
  while towns.size < kept_steps.most and rest.undo(edit town) { towns.push(town.value) }
  towns
}

// Otherwise Undo would wipe out what was drawn in the other tab.
fn forget_history() {
  @history.clear()
  kept_steps.leave_to_another_tab()
  @newest.clear()
  report("The town was changed in another tab.")
}

pub fn announce(text: Str) { @latest_news = text }

// Announces a change, along with any landmarks that came or went in it.
fn report(text: Str) {
  announce((text + news.of_landmarks(@known_landmarks, @saved.value.landmarks)).trim())
  @known_landmarks = @saved.value.landmarks
}

// The town has first claim on the browser's room, and the steps get what's left.
fn save(town: Plan) {
  kept_steps.remove()
  @saved.set(town)
  kept_steps.keep(town, earlier_towns())
  @newest.clear()
}

fn change_to(town: Plan) {
  if town == @saved.value { return }
  @history.record(Frozen.of(@saved.value))
  save(town)
}

// A landmark that's left with no lot is dropped in the same step, so that only Undo brings it back.
fn change_roads(roads: List<Road>) {
  change_to(Plan { ..@saved.value, roads })
  left = @built.landmarks()
  if left.size < @saved.value.landmarks.size { save(Plan { roads, landmarks: left }) }
  @known_landmarks = left
}

pub fn draw(stroke: [Vector], kind: RoadKind) {
  drawn = pen.draw(@saved.value.roads, stroke, kind) catch refusal {
    announce(news.of_refusal(refusal))
    return
  }

  before = copy @built
  change_roads(drawn.roads)
  @newest = pen.added(before.network.roads, drawn.roads)
  announce(news.of_stroke(kind, drawn, before, @built))
}

pub fn erase(numbers: Set<Size>) {
  before = copy @built
  change_roads(pen.erase(@saved.value.roads, numbers))
  announce(news.of_rubbing(numbers.size, before, @built))
}

pub fn tap_lot(place: Vector) {
  lot = @built.lots.first_where(it => it.has(place)) else return announce(no_lot_hint)
  tapped = tapping.after_tap(@built.landmarks(), lot)
  change_to(Plan { ..@saved.value, landmarks: tapped })
  report("")
}

pub fn clear() {
  change_to(Plan { roads: [] })
  report("A blank mat. Undo brings the old town back.")
}

pub fn show_sample() {
  change_to(Plan { roads: sample.villages })
  @latest_news = none
}

pub fn step_back() {
  var town = Frozen.of(@saved.value)
  if not @history.undo(edit town) { return }
  save(town.value)
  report("Undone.")
}

pub fn step_forward() {
  var town = Frozen.of(@saved.value)
  if not @history.redo(edit town) { return }
  save(town.value)
  report("Redone.")
}
