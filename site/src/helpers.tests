// Steps and questions for the page tests, in the mat's own units.
import json
import test_tabs { BrowserTab, css, open_blank_tab, open_tab }
import ./rules/helpers { Strokes, four_sheets_long, sketched }
import ./rules/mat { Point }
import ./rules/vector { Vector }

pub const mat_target = css("#mat")

pub fn blank_mat() -> BrowserTab {
  tab = open_tab("/")
  tab.click("Blank mat")
  tab
}

// Leaves the pointer down at the last corner.
pub fn begin_stroke(tab: BrowserTab, corners: [(Int, Int)]) {
  for i, (x, y) in corners {
    tab.point_at(mat_target, F64(x), F64(y))
    if i == 0 { tab.pointer_down() }
  }
}

pub fn stroke(tab: BrowserTab, tool: Str, corners: [(Int, Int)]) {
  tab.click(tool)
  begin_stroke(tab, corners)
  tab.pointer_up()
}

// A line, as the corners of a stroke.
pub fn corners_of(line: [Vector]) -> List<(Int, Int)> {
  line.map(Point.near).map(point => (point.x, point.y))
}

pub fn tap(tab: BrowserTab, x: Int, y: Int, times: Int = 1) {
  tab.point_at(mat_target, F64(x), F64(y))
  for _ in 0..times {
    tab.pointer_down()
    tab.pointer_up()
  }
}

pub fn press_all(tab: BrowserTab, keys: [Str]) {
  for key in keys { tab.press(key) }
}

pub fn press_on_mat(tab: BrowserTab, keys: [Str]) {
  tab.focus(mat_target)
  press_all(tab, keys)
}

// A first visit, with the cars paused and a tool in hand.
pub fn holding(tool: Str) -> BrowserTab {
  tab = open_tab("/")
  tab.click("Pause")
  tab.click(tool)
  tab
}

// One attribute of each of these parts of the town on the screen. `part` is named twice, since the
// simulated browser would otherwise count the siblings of every element, which is slow.
pub fn attributes(tab: BrowserTab, part: Str, name: Str) -> List<Text?> {
  List.filled_by(
    tab.count(css(".stage {part}")),
    i => tab.attribute(css(".stage {part}:nth-child({i + 1} of {part})"), name),
  )
}

// The kind, place and heading of each landmark in a picture, such as "school translate(…)
// rotate(…)".
pub fn landmarks_in(tab: BrowserTab, picture: Str = ".stage") -> List<Text> {
  var found = List<Text>()
  for kind in ["school", "fire_station", "hospital"] {
    house = ".house:has([href='#landmark-{kind}'])"
    for nth in 1..=tab.count(css("{picture} {house}")) {
      pose = tab.attribute(css("{picture} .house:nth-child({nth} of {house})"), "transform")
      found.push("{kind} {pose else "nowhere"}")
    }
  }

  found
}

pub fn notice(tab: BrowserTab) -> Text { tab.texts(css("#notice"))[0] }
pub fn road_count(tab: BrowserTab) -> Int { tab.count(css(".stage .asphalt path")) }

// The numbers of houses, crossings, roundabouts and bridges.
pub fn census(tab: BrowserTab) -> Text { tab.texts(css("#census dd")).join(" ") }

// The numbers in an attribute such as a path or a transform.
pub fn numbers_in(tab: BrowserTab, selector: Str, name: Str) -> List<F64> {
  var text = tab.attribute(css(selector), name) else panic("the attribute is missing")
  for mark in ["M", "L", "Z", "(", ")"] { text = text.replace(mark, " ") }
  text.split(' ').list().filter_map(word => word.to_float())
}

// A pixel is about 15 units wide.
pub fn are_near(found: [F64], wanted: [Int]) -> Bool {
  found.size == wanted.size and every i in 0..found.size { found[i].is_near(F64(wanted[i]), 20.0) }
}

// Opens the page with this as its saved town.
pub fn open_saved(town: Str) -> BrowserTab {
  tab = open_blank_tab()
  tab.store(:local, "town", town)
  tab.visit("/")
  tab
}

// What's saved for a town of straight strokes, with no pointer's rounding in it.
pub fn as_saved(strokes: Strokes) -> Text { `{"roads":` + json.encode(sketched(strokes)) + "}" }

pub fn town_of(strokes: Strokes) -> BrowserTab {
  tab = open_saved(as_saved(strokes))
  tab.click("Pause")
  tab
}

pub fn one_lane() -> BrowserTab { town_of([(:lane, four_sheets_long)]) }

// A lane through the middle of the mat, with a school beside it.
const lane_with_school =
  `{"roads":[{"kind":"lane","points":[{"x":4000,"y":4800},{"x":7400,"y":4800}]}],`
    + `"landmarks":[{"kind":"school","house":{"place":{"x":7000.25,"y":5115},"heading":{"x":-0.0,"y":-1}}}]}`

pub fn school_mat() -> BrowserTab { open_saved(lane_with_school) }

pub fn open_print(tab: BrowserTab, size: Str) {
  tab.click("Print")
  tab.click(size)
}

// A length on paper, to the nearest tenth of a millimeter.
pub fn mm(pixels: F64) -> F64 { (pixels / 96.0 * 254.0).round() / 10.0 }

pub fn summary(tab: BrowserTab) -> Text { tab.texts(css("#chosen"))[0] }

// The names of the sheets that would be printed, in order.
pub fn printed(tab: BrowserTab) -> Text {
  tab.set_printing(true)
  names = tab.texts(css(".play-page .name")).join(" ")
  tab.set_printing(false)
  names
}

pub fn drag_sheets(tab: BrowserTab, from: Str, to: Str) {
  tab.hover(from)
  tab.pointer_down()
  tab.hover(to)
  tab.pointer_up()
}
