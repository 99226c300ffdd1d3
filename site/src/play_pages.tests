import test_tabs { BoundingBox, BrowserTab, css, open_tab }
import ./helpers {
  blank_mat, drag_sheets, holding, landmarks_in, mm, numbers_in, one_lane, open_print, printed,
  stroke, summary, tap, town_of,
}
import ./rules/helpers as towns { four_sheets_long }

with test_tabs

fn on(sheet: Str, part: Str) -> Text { "[data-sheet={sheet}] {part}" }

// The part of the mat that a sheet shows, and then how many millimeters that takes.
fn picture(tab: BrowserTab, sheet: Str) -> List<F64> {
  ["viewBox", "width", "height"].flat_map(name => numbers_in(tab, on(sheet, ".picture"), name))
}

test "a lane prints on the sheets that it runs through" {
  tab = blank_mat()
  stroke(tab, "Lane", four_sheets_long)
  open_print(tab, "Toy cars")
  expect printed(tab) == "G3 G4 G5 G6" and summary(tab) == "Chosen: 4 sheets, 96 × 16 cm."
  expect tab.has_text(css("#printed-size"), "45 mm wide")
  tab.click("Game pieces")
  expect printed(tab) == "E2 E3 E4" and summary(tab) == "Chosen: 3 sheets, 72 × 16 cm."
}

test "a page has its sheet at full size, with flaps, names and no cars" {
  tab = one_lane()
  open_print(tab, "Toy cars")
  tab.set_printing(true)
  page = tab.bounding_box(css("[data-sheet=G4]"))
  expect (mm(page.width), mm(page.height)) == (259.0, 188.0)
  expect numbers_in(tab, "[data-sheet=G4]", "viewBox") == [-4.5, -7.0, 259.0, 188.0]
  expect picture(tab, "G4") == [2880.0, 3840.0, 1000.0, 680.0, 250.0, 170.0]

  // A turning circle is 60 units wider than its lane, so this lane is 45 mm wide.
  circle = tab.bounding_box(css(on("G3", ".asphalt circle:first-of-type")))
  top = tab.bounding_box(css("[data-sheet=G3]")).y
  expect (mm(circle.height), mm(circle.y + circle.height / 2.0 - top) - 7.0) == (60.0, 80.0)
  expect tab.attribute(css(on("G4", ".asphalt path")), "stroke-width") == "180"

  expect tab.texts(css(on("G4", "text:not(.legend)")))
    == ["G4", "Toy cars, 240 × 160 mm", "← G3 · ↑ F4 · ↓ H4 · → G5"]
  expect tab.count(css(".stage .car")) > 0 and tab.count(css(".play-page .car")) == 0
  expect not tab.is_visible("Print these") and not tab.is_visible(css(".stage"))
}

test "the marks are in line with the own part's edges, and nothing is written on the picture" {
  tab = town_of([(:lane, [(12_200, 9000), (13_800, 9000)]), (:lane, [(500, 500), (1100, 500)])])
  open_print(tab, "Game pieces")
  tab.set_printing(true)
  (sheet, width, height, right, bottom) = each(
    ("A1", 250.0, 170.0, "arrows", "arrows"),
    ("J9", 250.0, 160.0, "arrows", "cut"),
    ("J10", 240.0, 160.0, "cut", "cut"),
  )
  expect picture(tab, sheet)[4..] == [width, height]
  for (mark, is_upright, line) in [
    ("cut.left", true, 0.0),
    ("cut.top", false, 0.0),
    ("{right}.right", true, 240.0),
    ("{bottom}.bottom", false, 160.0),
  ] {
    points = numbers_in(tab, on(sheet, ".{mark}"), "d").chunks(2).map(it => (it[0], it[1]))
    for (x, y) in [points[0], points[points.size / 2]] {
      expect (if is_upright { x } else { y }) == line
    }

    expect points.all(((x, y)) => x < 0.0 or y < 0.0 or x > width or y > height)
  }

  (page, pixels) = (tab.bounding_box(css("[data-sheet={sheet}]")), 96.0 / 25.4)
  drawn = BoundingBox {
    x: page.x + 4.5 * pixels,
    y: page.y + 7.0 * pixels,
    width: width * pixels,
    height: height * pixels,
  }

  expect not tab.bounding_boxes(css(on(sheet, "text"))).any(box => box.overlaps(drawn))
}

test "a flap has the asphalt that's at the top of the next sheet" {
  tab = town_of([(:lane, [(2400, 4760), (5200, 4760)])])
  open_print(tab, "Game pieces")
  expect printed(tab) == "E2 E3 E4 F2 F3 F4"
  expect (picture(tab, "E3")[..4], picture(tab, "F3")[..2])
    == ([2880.0, 3840.0, 1500.0, 1020.0], [2880.0, 4800.0])
  for sheet in ["E3", "F3"] {
    expect numbers_in(tab, on(sheet, ".asphalt path"), "d")
      == numbers_in(tab, ".stage .asphalt path", "d")
  }
}

test "each of the four sheets under a bridge draws the same whole bridge" {
  tab = town_of([(:highway, [(5000, 4800), (9400, 4800)]), (:lane, [(7200, 3300), (7200, 6300)])])
  open_print(tab, "Game pieces")
  expect printed(tab) == "D5 D6 E4 E5 E6 E7 F4 F5 F6 F7 G5 G6"
  for sheet in ["E5", "E6", "F5", "F6"] {
    expect tab.count(css(on(sheet, ".picture > .bridge:last-child"))) == 1
    for part in [".deck", ".posts", ".bridge .highway-line"] {
      expect numbers_in(tab, on(sheet, part), "d") == numbers_in(tab, ".stage {part}", "d")
    }
  }
}

test "with too many sheets or none, printing is off and the only page says what to do" {
  tab = open_tab("/")
  tab.click("Pause")
  open_print(tab, "Game pieces")
  expect summary(tab) == "Chosen: 78 sheets, 240 × 160 cm." and tab.is_enabled("Print these")
  expect tab.count(css(".play-page")) == 78 and tab.count(css("#refusal")) == 0

  tab.click("Toy cars")
  sentence = tab.texts(css("#refusal"))
  expect sentence[0].contains("choose fewer") and tab.is_disabled("Print these")
  tab.set_printing(true)
  expect tab.texts(css("dialog")) == sentence
  tab.set_printing(false)

  tab.click("Close")
  tab.click("Blank mat")
  open_print(tab, "Game pieces")
  expect tab.has_text(css("#refusal"), "draw a road or tap a sheet")
  expect tab.is_disabled("Print these") and printed(tab) == ""
}

test "the grass can be left white on these pages too" {
  tab = one_lane()
  open_print(tab, "Toy cars")
  expect tab.count(css(".saves-ink .play-page .grass")) == 0
  tab.click("Leave the grass white, to save ink")
  expect tab.count(css(".saves-ink .play-page .grass")) == 4
}

test "a hospital that stands alone is among the town's sheets, and is printed at every size" {
  set_time_limit(120s)
  tab = holding("Landmark")
  tap(tab, 8823, 8363, times: 3)
  stroke(tab, "Eraser", [(10_000, 6700)])
  hospital = landmarks_in(tab)
  expect hospital.size == 1

  open_print(tab, "Toy cars")
  expect ["M10", "N10"].all(sheet => tab.attribute(sheet, "aria-pressed") == "true")
  drag_sheets(tab, "M9", "N10")
  expect printed(tab) == "M9 M10 N9 N10"
  tab.set_printing(true)
  for sheet in ["M9", "M10", "N9", "N10"] {
    expect landmarks_in(tab, on(sheet, "")) == hospital
    expect numbers_in(tab, on(sheet, ".yard-hospital"), "d")
      == numbers_in(tab, ".stage .yard-hospital", "d")
  }

  tab.set_printing(false)
  for (size, sheet) in [("Game pieces", "I7"), ("Wide roads", "R13")] {
    tab.click(size)
    drag_sheets(tab, "A1", "A2")
    tab.click(sheet)
    tab.set_printing(true)
    expect landmarks_in(tab, on(sheet, "")) == hospital
    tab.set_printing(false)
  }

  tab.click("4 sheets")
  tab.set_printing(true)
  expect landmarks_in(tab, ".paper:nth-child(4)") == hospital
}
