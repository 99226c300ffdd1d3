// Draws the cars, and the routes that they've chosen.
import ../rules/roads { Road }
import ../rules/traffic { Traffic }
import ./paths

// Draws just the cars that are on a bridge, or just those that aren't.
pub view Cars(flow: Traffic, raised: Bool) {
  for car in flow.fleet {
    if car.is_raised(flow.router.network) != raised { continue }
    <use
      class="car color-{car.id % 6}"
      href={if car.id % 7 == 3 { "#van" } else { "#car" }}
      transform={paths.placement(flow.pose_of(car))}
    />
  }
}

// Each road glows by the share of all the cars that mean to use it.
pub view Demand(all: [Road], counts: [Int], car_count: Int) {
  for number, count in counts key number {
    if count == 0 { continue }
    percent = min(200 * count / max(car_count, 1), 100)
    <path
      class="demand"
      d={paths.line(all[number].line())}
      stroke-width={24 + 3 * percent / 2}
      stroke="hsl({52 - percent / 2} 100% 55%)"
    />
  }
}
