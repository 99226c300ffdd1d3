// The eraser on the page: what turns pink, and what goes.
import test_tabs { BrowserTab, css }
import ./helpers {
  attributes, begin_stroke, blank_mat, census, holding, mat_target, notice, road_count, stroke,
}
import ./picture/paths
import ./rules/helpers as towns { at, road_at }
import ./rules/pen
import ./rules/sample

with test_tabs

// Sweeps the eraser over the sample, and expects just the stretches under `wanted` to turn pink
// and to go. Nothing else may turn pink on the way.
fn expect_rubs_out(tab: BrowserTab, sweep: [(Int, Int)], wanted: [(Int, Int)]) {
  numbers = Set.of(wanted.filter_map(((x, y)) => road_at(sample.villages, at(x, y))))
  lines = numbers.keys().map(it => some(paths.line(sample.villages[it].line())))
  for i, (x, y) in sweep {
    tab.point_at(mat_target, F64(x), F64(y))
    if i == 0 { tab.pointer_down() }
    expect attributes(tab, ".rubbed", "d").all(it => lines.has(it))
  }

  expect tab.count(css(".rubbed")) == wanted.size
  tab.pointer_up()
  expect notice(tab) == "Rubbed out {wanted.size.with_noun("stretch", "stretches")} of road."
  expect Set.of(attributes(tab, ".asphalt path", "d"))
    == Set.of(pen.erase(sample.villages, numbers).map(it => some(paths.line(it.line()))))
}

test "a tap on a bridge's deck takes the upper road, and one beside it takes the lower" {
  set_time_limit(120s)
  tab = holding("Eraser")
  expect_rubs_out(tab, [(11_665, 6680)], [(10_000, 6700)])
  tab.click("Undo")
  expect_rubs_out(tab, [(11_680, 6000)], [(11_680, 6000)])
}

test "a sweep over a bridge, or under it, takes only the road that it follows" {
  set_time_limit(120s)
  tab = holding("Eraser")
  expect_rubs_out(tab, [(11_000, 6640), (12_400, 6760)], [(11_000, 6700), (12_400, 6800)])
  tab.click("Undo")
  expect_rubs_out(
    tab,
    [(11_680, 6000), (11_660, 6771), (11_580, 7400)],
    [(11_680, 6000), (11_580, 7400)],
  )
}

test "a sweep through a crossing, slow or quick, spares the avenue, and one across that takes it" {
  set_time_limit(120s)
  tab = holding("Eraser")
  steps = each(1, 45)
  sweep = List.filled_by(steps + 1, i => (1500 + 2700 * i / steps, 2838 - 218 * i / steps))
  expect_rubs_out(tab, sweep, [(1500, 2838), (4200, 2620)])
  expect census(tab) == "120 8 2 1"
  tab.click("Undo")
  expect_rubs_out(tab, [(2300, 4000), (3200, 4000)], [(2780, 4000)])
}

test "a press on a crossing that's dragged off onto the grass takes nothing" {
  tab = blank_mat()
  stroke(tab, "Lane", [(2000, 4000), (8000, 4000)])
  stroke(tab, "Lane", [(5000, 1000), (5000, 7000)])
  news = notice(tab)
  tab.click("Eraser")
  begin_stroke(tab, [(5000, 4000)])
  expect tab.count(css(".rubbed")) == 1
  tab.point_at(mat_target, 6000.0, 5000.0)
  expect tab.count(css(".rubbed")) == 0
  tab.pointer_up()
  expect road_count(tab) == 4 and notice(tab) == news
}
