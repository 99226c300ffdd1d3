// The traffic that's on the mat, and its settings.
import ./plan
import ./rules/traffic { Traffic }

// `spacing` is how much road there is for each car.
pub table Level | label: Str  | spacing: F64 {
  quiet         | "Quiet"     | 4500.0
  busy          | "Busy"      | 1800.0
  rush          | "Rush hour" | 800.0
}

pub var level = Level.busy
pub var is_paused = Window.matches_media("(prefers-reduced-motion: reduce)")
pub var shows_routes = false
pub var flow = Traffic(plan.built)

pub live queuing = @flow.fleet.count(car => car.is_queuing)
pub live takers = @flow.fleet.count(car => car.roads_ahead().any(road => plan.newest.has(road)))
pub live demand = @flow.demand()

pub fn toggle_pause() { @is_paused = not @is_paused }
pub fn toggle_routes() { @shows_routes = not @shows_routes }

pub fn set_level(choice: Level) {
  @level = choice
  @flow.fill(choice.spacing)
}

// A landmark that comes or goes can change the stops, and leave the roads as they were.
task follow_the_town {
  restart on plan.built.network.roads, plan.built.lots

  if plan.built.network.roads == @flow.router.network.roads {
    @flow.call_at(plan.built)
  } else {
    @flow = @flow.moved_to(plan.built)
  }

  @flow.top_up(@level.spacing)
}

task drive {
  run while not @is_paused and not plan.is_blank

  var last_frame = await Window.next_frame()
  loop {
    now = await Window.next_frame()

    // A hidden tab gets no frames, so a long gap counts as a short one.
    @flow.advance(min(now - last_frame, 50.0) / 1000.0)
    @flow.retire_spare_cars(@level.spacing)
    last_frame = now
  }
}
