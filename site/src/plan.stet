// The town's roads and landmarks, which the browser keeps, and every way of changing them.
import json { Json }
import storage
import extra/undo
import ./kept_steps
import ./rules/greenery
import ./rules/landmarks { Landmark }
import ./rules/news { Change }
import ./rules/pen
import ./rules/roads { Road, RoadKind }
import ./rules/sample
import ./rules/tapping
import ./rules/town { Town }
import ./rules/vector { Vector }

pub data Plan { roads: List<Road>, landmarks: List<Landmark> = [] }
pub Plan is Json

const sample_hint = "It's a long way round between these villages. Draw them a shortcut!"
const blank_hint = "Pick a pen, and drag across the mat to draw a road."
const no_lot_hint = "To make a landmark, tap a house or a shop."

// A plan, and the town that's built from it.
data Scene { plan: Plan, town: Town }

fn Scene.new(take plan: Plan) -> Scene { Scene { town: Town(plan.roads, plan.landmarks), plan } }

// The plans are frozen so that the history is cheap to copy.
type History = undo.History<Frozen<Plan>>

live saved =
  storage.slot("town", Plan { roads: sample.villages }, on.outside_change: follow_another_tab())

// This follows what's saved, but isn't a live value. A change needs the old scene and the new one
// side by side, to tell of it, and each town should only be built once.
var shown = Scene(@saved.value)

var history = history_before(@saved.value)
var latest_news: Text? = none

// The numbers of the roads that the last change added, if it was a stroke.
pub var newest = Set<Size>()

pub live built = @shown.town
pub live plants = greenery.plant(@built)
pub live is_blank = @shown.plan.roads.is_empty()
pub live can_undo = @history.can_undo()
pub live can_redo = @history.can_redo()

pub live notice = @latest_news
  else if @shown.plan.roads == sample.villages { sample_hint } else { blank_hint }

fn history_before(latest: Plan) -> History {
  var restored = History.new(max_steps: 200)
  for plan in kept_steps.before(latest).reversed() { restored.record(Frozen.of(plan)) }
  restored
}

// What Undo would bring back, newest first, for as many steps as are kept.
fn earlier_plans() -> List<Plan> {
  var rest = copy @history, plan = Frozen.of(@shown.plan), plans = List<Plan>()
  while plans.size < kept_steps.most and rest.undo(edit plan) { plans.push(plan.value) }
  plans
}

pub fn announce(text: Str) { @latest_news = text }

// Tells of a change that's about to be shown, and returns its scene.
fn announced(change: Change, take next: Plan) -> Scene {
  announce(news.of_change(change, @shown.plan.landmarks, next.landmarks))
  Scene(next)
}

// A landmark that's left with no lot is dropped in the same step, so that only Undo brings it back.
fn with_roads(roads: List<Road>) -> Scene {
  next = Scene(Plan { roads, landmarks: @shown.plan.landmarks })
  left = next.town.landmarks()
  if left.size < next.plan.landmarks.size { Scene(Plan { roads, landmarks: left }) } else { next }
}

fn show(take next: Scene) {
  @shown = next
  @newest.clear()
}

// The town has first claim on the browser's room, and the steps get what's left.
fn show_and_save(take next: Scene) {
  show(next)
  kept_steps.remove()
  @saved.set(@shown.plan)
  kept_steps.keep(@shown.plan, earlier_plans())
}

// Makes a change that can be undone.
fn change_to(take next: Scene) {
  if next.plan == @shown.plan { return }
  @history.record(Frozen.of(@shown.plan))
  show_and_save(next)
}

// The history goes, since Undo would wipe out what was drawn in the other tab.
fn follow_another_tab() {
  @history.clear()
  kept_steps.leave_to_another_tab()
  show(announced(:other_tab, @saved.value))
}

pub fn draw(stroke: [Vector], kind: RoadKind) {
  drawn = pen.draw(@shown.plan.roads, stroke, kind) catch refusal {
    announce(news.of_refusal(refusal))
    return
  }

  added = pen.added(@shown.plan.roads, drawn.roads)
  next = with_roads(drawn.roads)
  announce(news.of_stroke(kind, drawn, @shown.town, next.town))
  change_to(next)
  @newest = added
}

pub fn erase(numbers: Set<Size>) {
  next = with_roads(pen.erase(@shown.plan.roads, numbers))
  announce(news.of_rubbing(numbers.size, @shown.town, next.town))
  change_to(next)
}

pub fn tap_lot(place: Vector) {
  lot = @shown.town.lots.first_where(it => it.has(place)) else return announce(no_lot_hint)
  landmarks = tapping.after_tap(@shown.town.landmarks(), lot)
  change_to(announced(:tap, Plan { ..@shown.plan, landmarks }))
}

pub fn clear() { change_to(announced(:blank_mat, Plan { roads: [] })) }

pub fn show_sample() {
  @latest_news = none
  change_to(Scene(Plan { roads: sample.villages }))
}

pub fn step_back() {
  var plan = Frozen.of(@shown.plan)
  if @history.undo(edit plan) { show_and_save(announced(:undo, plan.value)) }
}

pub fn step_forward() {
  var plan = Frozen.of(@shown.plan)
  if @history.redo(edit plan) { show_and_save(announced(:redo, plan.value)) }
}
