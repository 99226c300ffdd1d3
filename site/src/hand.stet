// The tool that's in hand, and the gesture that it's in the middle of.
import extra/gestures
import ./camera
import ./plan
import ./rules/eraser { Rub }
import ./rules/mat { Point }
import ./rules/news
import ./rules/roads { RoadKind }
import ./rules/vector { Vector }

pub table Tool | label: Str | paves: RoadKind? {
  lane         | "Lane"     | :lane
  avenue       | "Avenue"   | :avenue
  highway      | "Highway"  | :highway
  landmark     | "Landmark" | none
  eraser       | "Eraser"   | none
  mover        | "Move"     | none
}

pub var tool = Tool.lane

// Where the tool has been since it was put down. It's empty while the tool is lifted.
pub var trail = List<Vector>()

// It's none unless the eraser is down.
var rub: Rub? = none

// The numbers of the roads that will go when the eraser is lifted.
pub live rubbed = @rub?.stretches() else Set<Size>()

// Where the keyboard has moved the tool to. It's none while a pointer is in use.
pub var nib: Vector? = none

var pointers = gestures.Pointers.new()

pub fn pick(choice: Tool) {
  abandon()
  @tool = choice
}

pub fn abandon() {
  @trail.clear()
  @rub = none
}

// The roads are numbered afresh at every change, such as an undo or another tab's stroke.
task abandon_if_overtaken {
  restart on plan.built.network.roads

  abandon()
}

fn reach(place: Vector) {
  if @tool == :eraser {
    var longer = @rub else Rub.at(place, plan.built.network)
    if @trail.last() is some(from) { longer.sweep(from, place, plan.built.network) }
    @rub = longer
  }

  @trail.push(place)
}

// What a gesture does, whether it's by pointer or by keyboard. `path` is empty if the tool was
// never put down, or has been dropped. `tap` is where the gesture ended, if it went nowhere.
fn use_tool(path: [Vector], tap: Vector?) {
  if tap is not none and @tool == :landmark and path.first() is some(place) {
    plan.tap_lot(place)
  } else if not @rubbed.is_empty() {
    plan.erase(@rubbed)
  } else if tap is some(place) {
    explain(place)
  } else if @tool.paves is some(kind) and not path.is_empty() {
    plan.draw(path, kind)
  }
}

fn finish(tap: Vector?) {
  use_tool(@trail, tap)
  abandon()
}

fn explain(place: Vector) {
  nearby =
    plan.built.network.junctions.filter(it => it.point.vector().distance_to(place) < it.reach())
  match nearby.min_by(it => it.point.vector().distance_to(place)) {
    some(junction) => plan.announce(news.of_junction(junction))
    none => plan.announce("Drag a pen to draw a road, or tap a junction to learn why it's there.")
  }
}

// A second finger turns a stroke into a pinch, and the middle button always moves the mat.
pub fn press(event: PointerEvent) {
  if event.button > 1 { return }
  @pointers.press(event)
  @nib = none
  abandon()
  if @pointers.count() == 1 and event.button == 0 and @tool != :mover {
    reach(camera.place_under(event))
  }
}

pub fn move(event: PointerEvent) {
  motion = @pointers.move(event) else return
  if @trail.is_empty() {
    camera.follow(motion, camera.frame_of(event))
  } else {
    reach(camera.place_under(event))
  }
}

pub fn lift(event: PointerEvent) {
  is_tap = @pointers.lift(event)
  finish(if is_tap { camera.place_under(event) } else { none })
}

pub fn cancel(event: PointerEvent) {
  @pointers.cancel(event)
  abandon()
}

const nib_step = 200.0

pub fn press_key(event: KeyEvent) {
  here = @nib else camera.middle()
  match event.key {
    "ArrowLeft" => move_nib(here + Vector(-nib_step, 0.0))
    "ArrowRight" => move_nib(here + Vector(nib_step, 0.0))
    "ArrowUp" => move_nib(here + Vector(0.0, -nib_step))
    "ArrowDown" => move_nib(here + Vector(0.0, nib_step))
    "Enter" | " " if not event.repeat => lower_or_lift(here)
    else => return
  }

  event.prevent_default()
}

fn move_nib(to: Vector) {
  place = Point.near(to).vector()
  show_nib(place)
  if not @trail.is_empty() { reach(place) }
}

fn show_nib(place: Vector) {
  @nib = place
  camera.bring_into_view(place)
}

// Landmark has nothing to drag, so one press both lowers and lifts it.
fn lower_or_lift(place: Vector) {
  show_nib(place)
  if @tool == :landmark {
    use_tool([place], place)
  } else if @trail.is_empty() {
    reach(place)
  } else {
    finish(if @trail.size == 1 { place } else { none })
  }
}
