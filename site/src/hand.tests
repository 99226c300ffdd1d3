import test_tabs { css, open_blank_tab }
import ./helpers {
  are_near, as_saved, begin_stroke, blank_mat, holding, mat_target, notice, numbers_in, open_saved,
  press_on_mat, road_count, stroke, tap,
}

with test_tabs

const floor = css(".stage")

test "a tap with a pen explains the junction that's there, and changes nothing" {
  set_time_limit(120s)
  tab = holding("Lane")
  for (x, y, news) in [
    (11_660, 6771, "A bridge, because a road goes right across a highway. Cars can't turn here."),
    (7200, 8700, "A roundabout, because a road joins a highway here."),
    (2740, 2728, "A crossing, because these roads are quiet and meet at wide angles."),
    (14_000, 7000, "A dead end, with room to turn round."),
    (7200, 2000, "Drag a pen to draw a road, or tap a junction to learn why it's there."),
  ] {
    tap(tab, x, y)
    expect notice(tab) == news and tab.is_disabled("Undo")
  }
}

test "Enter twice in one place is a tap, and the eraser's tap takes a road if there's one" {
  tab = open_saved(as_saved([(:lane, [(4000, 4800), (7200, 4800)])]))
  press_on_mat(tab, [each("1", "m"), "enter", "enter"])
  expect notice(tab) == "A dead end, with room to turn round."
  press_on_mat(tab, ["e", "up", "up", "enter", "enter"])
  expect notice(tab).starts_with("Drag a pen") and road_count(tab) == 1
  press_on_mat(tab, ["down", "down", "enter", "enter"])
  expect notice(tab) == "Rubbed out 1 stretch of road." and road_count(tab) == 0
}

test "a second finger turns a stroke into a pinch, and a canceled touch draws nothing" {
  tab = open_blank_tab()
  tab.add_touch_screen()
  tab.visit("/")
  tab.click("Blank mat")
  tab.finger_down(floor, 100.0, 100.0)
  tab.finger_move(floor, 300.0, 200.0)
  expect tab.count(css(".wet-road")) == 1
  tab.cancel_touch()

  tab.finger_down(floor, 100.0, 100.0)
  tab.finger_move(floor, 300.0, 200.0)
  tab.finger_down(floor, 400.0, 200.0, finger: 2)
  tab.finger_move(floor, 500.0, 200.0, finger: 2)
  tab.finger_up(finger: 2)
  tab.finger_up()
  expect road_count(tab) == 0 and tab.count(css(".wet-road")) == 0
  expect are_near(numbers_in(tab, "#mat", "viewBox")[2..], [7200, 4800])
}

test "another tab's change ends a sweep of the eraser, and can't be undone from here" {
  tab = blank_mat()
  stroke(tab, "Lane", [(2000, 4000), (12_000, 4000)])
  tab.click("Eraser")
  begin_stroke(tab, [(5000, 1000), (5000, 8000)])
  expect tab.count(css(".rubbed")) == 1
  tab.store(
    :local,
    "town",
    `{"roads":[{"kind":"lane","points":[{"x":900,"y":900},{"x":2000,"y":950}]}]}`,
  )
  tab.pointer_up()
  expect road_count(tab) == 1 and tab.is_disabled("Undo")
}

test "a stroke is dropped by Escape, by a change of pen, and by an undo" {
  tab = blank_mat()
  stroke(tab, "Lane", [(2000, 2000), (6000, 2000)])
  for (key, roads_left) in [("escape", 1), ("2", 1), ("ctrl+z", 0)] {
    begin_stroke(tab, [(2000, 5000), (6000, 5000)])
    tab.press(key)
    tab.point_at(mat_target, 8000.0, 5000.0)
    tab.pointer_up()
    expect road_count(tab) == roads_left
  }
}
