import test_tabs { css, open_tab }
import ./helpers {
  are_near, attributes, blank_mat, census, corners_of, notice, numbers_in, road_count, stroke,
  town_of,
}
import ./rules/helpers as towns { circle }
import ./rules/shapes
import ./rules/vector { Vector }

with test_tabs

const across = [(2000, 4000), (12_000, 4000)]
const down = [(5000, 1000), (5000, 8000)]

test "the sample town is drawn, and counted" {
  tab = open_tab("/")
  expect (tab.count(css(".bridge")), tab.count(css(".roundabout"))) == (1, 2)
  expect census(tab) == "{tab.count(css(".house"))} 11 2 1"
  expect tab.count(css(".lot")) == tab.count(css(".house")) and tab.is_disabled("Undo")
}

test "a stroke becomes a road of the pen's width, just where it was drawn" {
  tab = blank_mat()
  expect tab.is_visible("Scribble a road here")
  stroke(tab, "Avenue", across)
  road = numbers_in(tab, ".asphalt path", "d")
  expect are_near(road[..2] + road[road.size - 2..], [2000, 4000, 12_000, 4000])
  expect tab.attribute(css(".asphalt path"), "stroke-width") == "270"
  expect notice(tab) == "New avenue. Close a loop of lanes or avenues, and houses move in."
  expect not tab.is_visible("Scribble a road here")
}

test "each kind of junction is built, reported and explained" {
  tab = blank_mat()
  stroke(tab, "Avenue", across)
  stroke(tab, "Lane", [(3500, 1000), (3500, 4350)])
  expect notice(tab).starts_with("New lane, adding 1 crossing. 1 overshoot trimmed.")
  stroke(tab, "Avenue", [(7000, 1000), (7000, 3650)])
  expect notice(tab).starts_with("New avenue, adding 1 roundabout. 1 near miss joined.")
  stroke(tab, "Highway", [(10_000, 1000), (10_000, 8000)])
  expect census(tab) == "0 1 1 1"
  expect are_near(numbers_in(tab, ".roundabout", "transform"), [7000, 4000])
  expect are_near(numbers_in(tab, ".deck", "d")[..2], [10_000, 4340])

  stroke(tab, "Lane", [(7000, 4000)])
  expect notice(tab) == "A roundabout, because avenues meet here." and census(tab) == "0 1 1 1"
}

test "houses move into a loop, and leave when it's rubbed out" {
  tab = blank_mat()
  stroke(tab, "Lane", [(3000, 2000), (6000, 2000), (6000, 5000), (3000, 5000), (3000, 2300)])
  houses = tab.count(css(".house"))
  expect 16 <= houses <= 24
    and notice(tab) == "New lane, adding {houses} houses. 1 near miss joined."
  stroke(tab, "Eraser", [(7000, 3000), (5000, 3000)])
  expect census(tab) == "0 0 0 0" and notice(tab) == "Rubbed out 1 stretch of road."
}

test "a refused stroke says why, and isn't a step to undo" {
  tab = blank_mat()
  stroke(tab, "Lane", across)
  stroke(tab, "Lane", across)
  expect notice(tab) == "There's a road there already."
  stroke(tab, "Lane", [(2000, 2000), (2200, 2000)])
  expect notice(tab) == "That's too short for a road. Try a longer stroke."
  tab.click("Undo")
  expect road_count(tab) == 0
}

test "undo brings back a town that was cleared, and a reload keeps what's showing" {
  tab = blank_mat()
  stroke(tab, "Lane", across)
  tab.click("Undo")
  tab.click("Undo")
  expect census(tab).ends_with(" 11 2 1")
  tab.click("Redo")
  tab.click("Redo")
  tab.reload()
  expect road_count(tab) == 1
}

test "everything fits on a phone" {
  tab = blank_mat()
  tab.resize(360, 740)
  expect not tab.overflows_horizontally(css("html"))
    and not tab.overflows_horizontally(css("aside"))
}

test "a saved town that can't be read gives the sample, and one that's merely odd is shown" {
  tab = open_tab("/")
  tab.store(:local, "town", `{"roads":[{"kind":"lane","points":[{"x":-5,"y":0}]}]}`)
  tab.reload()
  expect census(tab).ends_with(" 11 2 1")

  tab.store(
    :local,
    "town",
    `{"roads":[{"kind":"lane","points":[{"x":0,"y":0},{"x":0,"y":0}]},{"kind":"lane","points":[{"x":0,"y":0},{"x":1,"y":0}]}]}`,
  )
  test_tabs.wait(2s)
  expect road_count(tab) == 2
}

test "a double click on Blank mat leaves it blank, and the sample can be had again" {
  tab = open_tab("/")
  tab.double_click("Blank mat")
  expect road_count(tab) == 0
  tab.click("Sample town")
  expect census(tab).ends_with(" 11 2 1")
}

test "drawing goes on when the browser has no room to save" {
  tab = blank_mat()
  tab.set_storage_full(true)
  stroke(tab, "Lane", across)
  stroke(tab, "Lane", down)
  expect census(tab) == "0 1 0 0"
}

test "a small block is drawn as four lots that fill it, each with its house" {
  tab = blank_mat()
  corners = [(3000, 2000), (4200, 2000), (4200, 3200), (3000, 3200), (3000, 2000)]
  for side in 0..4 { stroke(tab, "Lane", corners[side..side + 2]) }
  expect census(tab) == "4 0 0 0"

  var area = 0.0
  for nth in 1..=4 {
    fence =
      numbers_in(tab, ":nth-child({nth} of .lot)", "d").chunks(2).map(it => Vector(it[0], it[1]))
    house = numbers_in(tab, ":nth-child({nth} of .house)", "transform")
    expect shapes.contains(fence, Vector(house[0], house[1]))
    area += shapes.signed_area(fence).abs()
  }

  // Half a lane, and a hair more, comes off each side.
  expect are_near([area.sqrt()], [1004])
}

test "the news says when a roundabout becomes a bridge, and not when a bridge is simply built" {
  tab = blank_mat()
  stroke(tab, "Highway", [(2000, 4800), (12_000, 4800)])
  stroke(tab, "Lane", [(7200, 2000), (7200, 4800)])
  expect census(tab) == "0 0 1 0"
  stroke(tab, "Lane", [(7200, 4800), (7200, 7600)])
  expect census(tab) == "0 0 0 1"
  expect notice(tab).starts_with(
    "New lane, adding 1 bridge. A roundabout became a bridge, where cars can't turn any more."
  )

  for _ in 0..2 { tab.click("Undo") }
  stroke(tab, "Lane", [(7200, 2000), (7200, 7600)])
  expect census(tab) == "0 0 0 1"
  expect notice(tab)
    == "New lane, adding 1 bridge. Close a loop of lanes or avenues, and houses move in."
}

test "the news says when the eraser leaves a bridge where there was a roundabout" {
  tab = blank_mat()
  stroke(tab, "Highway", across)
  stroke(tab, "Lane", down)
  stroke(tab, "Lane", [(7500, 1500), (5000, 4000)])
  expect census(tab) == "0 0 1 0"
  stroke(tab, "Eraser", [(6500, 2500)])
  expect notice(tab)
    == "Rubbed out 1 stretch of road. A roundabout became a bridge, where cars can't turn any more."
}

test "tracing too little of a stretch with another pen says to trace all of it" {
  tab = blank_mat()
  stroke(tab, "Lane", [(2000, 4800), (12_000, 4800)])
  town = tab.stored(:local, "town")
  stroke(tab, "Avenue", [(2000, 4800), (5000, 4800)])
  expect notice(tab) == "That's only part of a stretch. Trace the whole stretch to change its kind."
  stroke(tab, "Lane", [(2000, 4800), (5000, 4800)])
  expect notice(tab) == "There's a road there already." and tab.stored(:local, "town") == town
}

test "a lane that's traced 300 past the end of an avenue's stretch repaves it, with no stub" {
  set_time_limit(120s)
  tab = open_tab("/")
  tab.click("Pause")
  avenues = css(".stage .asphalt path[stroke-width='270']")
  (lines, avenue_count) = (attributes(tab, ".asphalt path", "d"), tab.count(avenues))
  stroke(tab, "Lane", [(2740, 2728), (2700, 600)])
  expect notice(tab) == "New lane. 1 stretch repaved."
  expect attributes(tab, ".asphalt path", "d").all(it => lines.has(it)) and road_count(tab) == 24
  expect tab.count(avenues) == avenue_count - 1
  expect tab.attribute(css(".stage .asphalt path[d^='M2700 900'][d$='L2740 2728']"), "stroke-width")
    == "180"
  tab.click("Undo")
  expect tab.count(avenues) == avenue_count
}

test "a highway that's traced past both its ends becomes an avenue, and then a lane" {
  set_time_limit(120s)
  tab = town_of([
    (:lane, [(4000, 2000), (4000, 7000)]),
    (:lane, [(9000, 2000), (9000, 7000)]),
    (:highway, [(4000, 4500), (9000, 4500)]),
  ])

  for (tool, width, news) in [
    ("Avenue", "270", "1 stretch repaved."),
    ("Avenue", "270", "There's a road there already."),
    ("Lane", "180", "1 stretch repaved."),
  ] {
    stroke(tab, tool, [(3600, 4500), (9400, 4500)])
    expect notice(tab).contains(news) and road_count(tab) == 5
    traced = css(".stage .asphalt path[d^='M4000 4500'][d$='L9000 4500']")
    expect tab.attribute(traced, "stroke-width") == width
  }
}

test "the news says that houses need a bigger loop, when the one that's closed is too small" {
  set_time_limit(120s)
  (radius, news) = each(
    (300.0, "New lane. Houses need a bigger loop of lanes or avenues."),
    (400.0, "New lane, adding 1 house."),
  )
  tab = blank_mat()
  stroke(tab, "Lane", corners_of(circle(radius, 36)))
  expect notice(tab).replace(" 1 near miss joined.", "") == news
  expect census(tab) == if radius == 300.0 { "0 0 0 0" } else { "1 0 0 0" }
}

test "README.md's example goes from a first visit, through a shortcut, to four printed sheets" {
  set_time_limit(120s)
  tab = open_tab("/")
  expect notice(tab) == "It's a long way round between these villages. Draw them a shortcut!"
  test_tabs.wait(1s)
  stroke(tab, "Avenue", [(5300, 2600), (9200, 3100)])
  expect notice(tab) == "New avenue, adding 43 houses. 2 near misses joined."
  expect tab.texts(css(".takers dt")) == ["Heading for your newest road"]
  expect not tab.texts(css(".takers dd"))[0].starts_with("0 ")

  tab.click("Print")
  expect tab.texts(css("#printed-size"))[0]
    .starts_with("The mat will be 51 × 34 cm, with avenues 10 mm wide.")
  expect tab.is_enabled("Print these")
  tab.set_printing(true)
  expect tab.texts(css(".paper b")) == ["A1", "A2", "B1", "B2"]
}
