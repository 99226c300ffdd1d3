import test_tabs { BrowserTab, css, open_blank_tab, open_tab, wait }
import ./helpers { blank_mat, census, holding, numbers_in, press_on_mat, school_mat, stroke }

with test_tabs

fn figures(tab: BrowserTab) -> List<Text> { tab.texts(css("#car-counts dd")) }

test "a road gets as many cars as the traffic level asks for, and they go when it does" {
  tab = blank_mat()
  stroke(tab, "Lane", [(2000, 4000), (12_200, 4000)])
  for (level, count) in [("Busy", 6), ("Rush hour", 13), ("Quiet", 3)] {
    tab.click(level)
    expect tab.count(css(".car")) == count and figures(tab)[0] == "{count}"
  }

  tab.click("Undo")
  expect tab.count(css(".car")) == 0 and figures(tab) == ["0", "0"]
}

test "twelve long lanes get at most 180 cars, and thirteen Undos bring the sample back" {
  set_time_limit(120s)
  tab = holding("Lane")
  tab.click("Blank mat")
  for y in 700..=8400 by 700 { stroke(tab, "Lane", [(700, y), (13_700, y)]) }
  for (level, count) in [("Rush hour", 180), ("Busy", 87), ("Quiet", 35)] {
    tab.click(level)
    expect tab.count(css(".car")) == count and figures(tab)[0] == "{count}"
  }

  for _ in 0..13 { tab.click("Undo") }
  expect census(tab) == "131 11 2 1" and tab.is_disabled("Undo")
}

test "a lone car drives on the right, never queues, and stands still during a pause" {
  tab = blank_mat()
  tab.click("Quiet")
  stroke(tab, "Lane", [(2000, 4000), (6000, 4000)])
  wait(1s)
  [x, y, degrees] = numbers_in(tab, ".car", "transform") else panic("the car has no pose")
  expect (degrees == 0.0) == (y > 4000.0) and figures(tab) == ["1", "0", "1 of 1"]

  tab.click("Pause")
  paused = numbers_in(tab, ".car", "transform")
  wait(1s)
  expect numbers_in(tab, ".car", "transform") == paused
  tab.click("Drive")
  wait(500ms)
  expect (numbers_in(tab, ".car", "transform")[0] - x).abs() > 100.0
}

test "the sample's shortcut draws some of its cars, and a road to nowhere draws none" {
  tab = open_tab("/")
  wait(1s)
  tab.click("Pause")
  stroke(tab, "Lane", [(6500, 1000), (8000, 1000)])
  expect figures(tab)[2] == "0 of {tab.count(css(".car"))}"

  stroke(tab, "Avenue", [(5300, 2600), (9200, 3100)])
  (figure, _) = figures(tab)[2].cut(' ')
  expect figure.to_int() is some(count) and 0 < count < tab.count(css(".car"))
}

// A car heads for the furthest of three places, and both of these choose one beyond the gap.
test "every car that has to cross a gap is counted as heading for the road that fills it" {
  tab = blank_mat()
  tab.click("Quiet")
  tab.click("Pause")
  stroke(tab, "Lane", [(1000, 4000), (5000, 4000)])
  stroke(tab, "Lane", [(5900, 4000), (9900, 4000)])
  stroke(tab, "Avenue", [(5000, 4000), (5900, 4000)])
  expect figures(tab)[2] == "0 of 2"
  tab.click("Drive")
  wait(1s)
  expect figures(tab)[2] == "2 of 2"
}

test "only a road that a car means to use glows" {
  tab = blank_mat()
  stroke(tab, "Lane", [(2000, 4000), (6000, 4000)])
  road = tab.attribute(css(".asphalt path"), "d")
  wait(1s)
  tab.click("Pause")
  stroke(tab, "Lane", [(2000, 7000), (6000, 7000)])
  expect tab.count(css(".demand")) == 0
  tab.click("Show popular routes")
  expect tab.attribute(css(".demand"), "d") == road

  tab.click("Drive")
  wait(1s)
  for nth in [1, 2] {
    line = tab.attribute(css(".asphalt path:nth-child({nth})"), "d") else panic("a road is missing")
    expect tab.count(css(".demand[d='{line}']")) == 1
  }
}

test "the cars wait to be started, for someone who prefers less motion" {
  tab = open_blank_tab()
  tab.set_reduced_motion(true)
  tab.visit("/")
  expect tab.is_visible("Drive")
}

test "only the highway's cars are drawn above its bridge" {
  tab = blank_mat()
  tab.click("Rush hour")
  stroke(tab, "Highway", [(3000, 4000), (5000, 4000)])
  stroke(tab, "Lane", [(4000, 3000), (4000, 5000)])
  var seen_on_top = 0
  for _ in 0..20 {
    wait(200ms)
    seen_on_top += tab.count(css(".bridge ~ .car"))
    expect tab.count(css(`.bridge ~ .car[transform$="90)"]`)) == 0
  }

  expect seen_on_top > 0
}

test "at rush hour some of the cars are queuing, but not most" {
  tab = open_tab("/")
  tab.set_frame_rate(20)
  tab.click("Rush hour")
  wait(6s)
  expect figures(tab)[1].to_int() is some(count) and 0 < count < tab.count(css(".car")) / 2
}

// Where each car is and which way it faces, in the order that they're drawn.
fn placements(tab: BrowserTab) -> List<Text?> {
  List.filled_by(
    tab.count(css(".car")),
    i => tab.attribute(css(":nth-child({i + 1} of .car)"), "transform"),
  )
}

test "at rush hour, a lane in the far corner moves no car, and nor do Undo and Redo" {
  set_time_limit(120s)
  tab = open_tab("/")
  tab.set_frame_rate(20)
  tab.click("Rush hour")
  wait(5s)
  tab.click("Pause")
  before = placements(tab)
  expect before.size == 93

  stroke(tab, "Lane", [(300, 300), (1500, 300)])
  drawn = placements(tab)
  expect drawn.size > 93 and before.all(car => drawn.has(car))

  // The new cars went to the emptiest of the old roads, so they have to stay too.
  for button in ["Undo", "Redo"] {
    tab.click(button)
    expect placements(tab) == drawn
  }

  // Without the lane they're spare, so two cars leave when their trips end.
  tab.click("Undo")
  tab.click("Drive")
  expect drawn.size == 95 and test_tabs.becomes_true(20s, () => figures(tab)[0] == "93")
}

fn cars_at_the_school(tab: BrowserTab) -> List<Text> {
  placements(tab)
    .filter_map(it => it)
    .filter(it => it.starts_with("translate(7000 ") or it.starts_with("translate(6999 "))
}

test "a car parks at a landmark that Undo has brought back" {
  set_time_limit(120s)
  tab = school_mat()
  press_on_mat(tab, ["l", "down", "down", "enter", "enter", "enter"])
  expect census(tab) == "0 0 0 0"
  tab.reload()
  tab.set_frame_rate(20)
  for button in ["Rush hour", "Undo"] { tab.click(button) }
  expect test_tabs.becomes_true(120s, () => {
    stood = cars_at_the_school(tab)
    wait(500ms)
    cars_at_the_school(tab).any(car => stood.has(car) and car.ends_with("rotate(0)"))
  })
}
