import test_tabs { BrowserTab, css, open_blank_tab, open_tab }
import ./helpers {
  blank_mat, corners_of, drag_sheets, one_lane, open_print, press_all, printed, stroke, summary,
}
import ./rules/helpers as towns { circle }

with test_tabs

const grid = css("#grid")

fn lit_count(tab: BrowserTab) -> Int { tab.count(css("#grid [aria-pressed=true]")) }

test "a tap adds or drops a sheet, until Just the town" {
  tab = one_lane()
  open_print(tab, "Toy cars")
  expect tab.count(css("#grid button")) == 225 and lit_count(tab) == 4
  tab.click("G6")
  tab.click("F3")
  expect printed(tab) == "F3 G3 G4 G5"
  expect summary(tab) == "Chosen: 4 sheets, 72 × 32 cm. 1 of the town's sheets is left out."
  expect ["F3", "G6"].map(name => tab.attribute(name, "aria-pressed") == "true") == [true, false]

  tab.click("Game pieces")
  expect printed(tab) == "E2 E3 E4"
  tab.click("Toy cars")
  expect printed(tab) == "F3 G3 G4 G5"
  tab.click("Just the town")
  expect printed(tab) == "G3 G4 G5 G6"
}

test "a drag round a ring chooses its park too" {
  set_time_limit(120s)
  tab = blank_mat()
  tab.click("Pause")
  stroke(tab, "Lane", corners_of(circle(3600.0, 60)))
  open_print(tab, "Game pieces")
  expect summary(tab) == "Chosen: 36 sheets, 144 × 128 cm."
  for name in ["D5", "D6", "E5", "E6", "F5", "F6", "G5", "G6"] {
    expect tab.attribute(name, "aria-pressed") == "false"
  }

  drag_sheets(tab, "I8", "B3")
  expect summary(tab) == "Chosen: 48 sheets, 144 × 128 cm." and lit_count(tab) == 48
}

test "a drag picks one village out of a town that's too big, and 4 sheets are as they were" {
  tab = open_tab("/")
  tab.click("Pause")
  open_print(tab, "Toy cars")
  expect tab.is_disabled("Print these")
  drag_sheets(tab, "K1", "N4")
  expect summary(tab).starts_with("Chosen: 16 sheets, 96 × 64 cm.")
    and tab.is_enabled("Print these")
  expect printed(tab) == "K1 K2 K3 K4 L1 L2 L3 L4 M1 M2 M3 M4 N1 N2 N3 N4"

  tab.click("4 sheets")
  tab.set_printing(true)
  expect tab.texts(css(".paper b")) == ["A1", "A2", "B1", "B2"] and tab.count(css(".pages")) == 0
}

test "100 sheets can be printed, and 101 can't" {
  set_time_limit(120s)
  tab = open_tab("/")
  tab.click("Pause")
  open_print(tab, "Wide roads")
  drag_sheets(tab, "A1", "J10")
  expect tab.count(css(".play-page")) == 100 and tab.is_enabled("Print these")
  tab.click("K1")
  expect tab.count(css(".play-page")) == 0 and tab.is_disabled("Print these")
  tab.click("K1")
  expect tab.count(css(".play-page")) == 100 and tab.is_enabled("Print these")
}

test "sheets of a blank mat print in reading order, and dropping them all turns printing off" {
  tab = blank_mat()
  open_print(tab, "Game pieces")
  tab.click("J10")
  tab.click("J1")
  expect printed(tab) == "J1 J10" and tab.is_enabled("Print these")
  tab.click("J10")
  tab.click("J1")
  expect summary(tab) == "No sheets are chosen." and tab.is_disabled("Print these")
}

test "a drag shows its rectangle on the way, and can end outside the dialog" {
  tab = one_lane()
  open_print(tab, "Toy cars")
  tab.hover("N14")
  tab.pointer_down()
  tab.hover("M12")
  expect lit_count(tab) == 6 and summary(tab).starts_with("Chosen: 6 sheets, 72 × 32 cm.")
  tab.point_at(grid, 800.0, 500.0)
  tab.pointer_up()
  expect printed(tab) == "N14 N15 O14 O15"
}

fn on_a_phone() -> BrowserTab {
  tab = open_blank_tab()
  tab.add_touch_screen()
  tab.resize(360, 740)
  tab.store(:local, "town", `{"roads":[]}`)
  tab.visit("/")
  tab.tap("Print")
  tab.tap("Wide roads")
  tab
}

// A place on the grid of Wide roads, counted in sheets, in pixels.
fn pixels(tab: BrowserTab, across: F64, down: F64) -> (F64, F64) {
  box = tab.bounding_box(grid)
  (across * box.width / 20.0, down * box.height / 20.0)
}

fn slide(tab: BrowserTab, from: (F64, F64), to: (F64, F64)) {
  (start, end) = (pixels(tab, from.0, from.1), pixels(tab, to.0, to.1))
  tab.finger_down(grid, start.0, start.1)
  tab.finger_move(grid, end.0, end.1)
}

test "on a phone, a finger taps and drags, and the grid stays where it is" {
  tab = on_a_phone()
  box = tab.bounding_box(grid)
  expect not tab.overflows_horizontally(css("dialog")) and box.width > 300.0
  tab.tap("T20")
  expect summary(tab) == "Chosen: 1 sheet, 24 × 16 cm."

  // A tap that wobbles over a seam is still a tap.
  slide(tab, (0.9, 0.9), (1.05, 1.05))
  tab.finger_up()
  expect printed(tab) == "A1 T20"

  slide(tab, (2.5, 2.5), (2.5, 3.5))
  tab.finger_up()
  expect printed(tab) == "C3 D3"

  slide(tab, (0.5, 19.5), (19.5, 0.5))
  expect lit_count(tab) == 400 and tab.bounding_box(grid) == box
  tab.finger_up()
  expect tab.is_disabled("Print these")
}

test "a second finger or a canceled touch chooses nothing" {
  tab = on_a_phone()
  slide(tab, (2.5, 2.5), (8.5, 8.5))
  expect lit_count(tab) == 49
  tab.cancel_touch()
  expect lit_count(tab) == 0

  slide(tab, (2.5, 2.5), (8.5, 8.5))
  tab.finger_down(grid, 250.0, 150.0, finger: 2)
  tab.finger_up(finger: 2)
  tab.finger_up()
  expect lit_count(tab) == 0
  tab.tap("A1")
  expect lit_count(tab) == 1
}

test "the keyboard does all that a pointer does, and the grid is one stop for Tab" {
  tab = one_lane()
  open_print(tab, "Toy cars")
  expect not tab.is_visible(css("#grid-keys"))
  press_all(tab, ["tab", "tab"])
  expect tab.is_focused("G3") and tab.is_visible(css("#grid-keys"))
  press_all(tab, ["up", "enter", "down", "right", "right", "right", "space"])
  expect printed(tab) == "F3 G3 G4 G5"

  tab.focus("G6")
  press_all(tab, ["shift+up", "shift+up", "shift+left", "shift+down"])
  expect printed(tab) == "F5 F6 G5 G6"
  tab.focus("F5")
  press_all(tab, ["right", "shift+right"])
  expect printed(tab) == "F6 F7"

  tab.focus("F7")
  press_all(tab, ["tab", "enter"])
  expect tab.is_focused("Just the town") and printed(tab) == "G3 G4 G5 G6"
}

test "the arrows stop at the grid's edges, whichever size came before" {
  tab = one_lane()
  open_print(tab, "Toy cars")
  tab.click("O15")
  press_all(tab, ["right", "down"])
  expect tab.is_focused("O15")
  tab.click("Game pieces")
  press_all(tab, ["tab", "tab", "tab", "left", "left", "up", "up", "up", "up", "up"])
  expect tab.is_focused("A1")
}
