// The mat on the floor, and everything that happens on it.
import page
import extra/gestures { Motion }
import extra/zoomable/buttons
import ./camera
import ./driving
import ./hand
import ./picture/motors { Cars, Demand }
import ./picture/paths
import ./picture/scenery { Scenery }
import ./picture/streets { Bridges }
import ./plan
import ./rules/mat
import ./rules/vector { Vector }

// What moves has an <svg> of its own, so that the town isn't painted again at every frame.
pub view Stage() {
  <div class="stage">
    <svg viewBox={camera.view_box} aria-hidden="true">
      <rect class="mat-shadow" y="50" width={mat.width} height={mat.height} rx="220"/>
      <Scenery town={plan.built} plants={plan.plants}/>
    </svg>
    <svg
      id="mat"
      class="holding-{hand.tool.name}"
      viewBox={camera.view_box}
      role="application"
      tabindex="0"
      aria-label="Play mat"
      on.keydown={hand.press_key(event)}
      on.pointerdown={hand.press(event)}
      on.pointermove={hand.move(event)}
      on.pointerup={hand.lift(event)}
      on.pointercancel={hand.cancel(event)}
      on.wheel.prevent={camera.follow(
        gestures.wheel(event, always_zooms: true),
        camera.frame_of(event),
      )}
    >
      if driving.shows_routes {
        <Demand
          all={driving.flow.router.network.roads}
          counts={driving.demand}
          car_count={driving.flow.fleet.size}
        />
      }
      <Cars flow={driving.flow} raised={false}/>
      <Bridges network={plan.built.network}/>
      <Cars flow={driving.flow} raised={true}/>
      <Gesture/>
    </svg>
    if plan.is_blank and hand.trail.is_empty() { <p class="invitation">"Scribble a road here"</p> }
    <buttons.Buttons
      can_zoom_in={camera.can_zoom_in}
      can_zoom_out={camera.can_zoom_out}
      on.zoom={zoom_by(value)}
    />
  </div>
}

fn zoom_by(scale: F64) {
  frame = page.rect("#mat") else return
  camera.follow(
    Motion { x: frame.width / 2.0, y: frame.height / 2.0, scale },
    Vector(frame.width, frame.height),
  )
}

view Gesture() {
  if hand.nib is some(place) { <circle class="nib" cx={place.x} cy={place.y} r="210"/> }
  if hand.tool.paves is some(kind) and hand.trail.size > 1 {
    <path class="wet-road" d={paths.line(hand.trail)} stroke-width={2 * kind.half_width}/>
    <path class="wet-line" d={paths.line(hand.trail)}/>
  }
  for number in hand.rubbed {
    road = plan.built.network.roads.get(number) else continue
    <path class="rubbed" d={paths.line(road.line())} stroke-width={2 * road.kind.half_width + 80}/>
  }
}
