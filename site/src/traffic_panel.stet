// The controls and the figures for the cars.
import icons { Icon }
import ./driving { Level }
import ./plan

pub view TrafficPanel() {
  <section>
    <div class="row">
      <h2>"Traffic"</h2>
      <button class="small end" on.click={driving.toggle_pause()}>
        if driving.is_paused {
          <Icon name={icons.play}/>"Drive"
        } else {
          <Icon name={icons.pause}/>"Pause"
        }
      </button>
    </div>
    <div class="segmented" role="group" aria-label="How much traffic">
      for level in Level.all {
        <button aria-pressed={driving.level == level} on.click={driving.set_level(level)}>
          {level.label}
        </button>
      }
    </div>
    <dl class="figures" id="car-counts">
      <div><dt>"Cars"</dt><dd>{driving.flow.fleet.size}</dd></div>
      <div><dt>"Queuing"</dt><dd>{driving.queuing}</dd></div>
      if not plan.newest.is_empty() {
        <div class="takers">
          <dt>"Heading for your newest road"</dt>
          <dd>"{driving.takers} of {driving.flow.fleet.size}"</dd>
        </div>
      }
    </dl>
    <label>
      <input
        type="checkbox"
        role="switch"
        checked={driving.shows_routes}
        on.change={driving.toggle_routes()}
      />
      "Show popular routes"
    </label>
  </section>
}
