import test_tabs { css, open_tab }
import ./helpers {
  are_near, begin_stroke, blank_mat, mat_target, numbers_in, press_on_mat, road_count, stroke,
}

with test_tabs

test "a road can be drawn, undone and redone with the keyboard alone" {
  tab = blank_mat()
  press_on_mat(tab, ["3", "up", "enter", "right", "right", "right", "right", "enter"])
  road = numbers_in(tab, ".asphalt path", "d")
  expect road[..2] + road[road.size - 2..] == [7200.0, 4600.0, 8000.0, 4600.0]
  expect tab.attribute(css(".asphalt path"), "stroke-width") == "380"

  tab.press("ctrl+z")
  expect road_count(tab) == 0
  tab.press("ctrl+shift+z")
  expect road_count(tab) == 1
}

test "after zooming in, the arrow keys don't take the pen out of sight" {
  tab = blank_mat()
  for _ in 0..2 { tab.click("Zoom in") }
  tab.focus(mat_target)
  for _ in 0..20 { tab.press("right") }
  [left, _, width, _] = numbers_in(tab, "#mat", "viewBox") else panic("there's no view box")
  expect numbers_in(tab, ".nib", "cx") == [11_200.0] and left < 11_200.0 < left + width
}

test "at any zoom, the keyboard's pen can be seen all the way to each corner" {
  set_time_limit(120s)
  (zooms, is_down) = each((1, false), (3, true))
  tab = blank_mat()
  for _ in 0..zooms { tab.click("Zoom in") }
  tab.focus(mat_target)
  if is_down { tab.press("enter") }
  for (key, presses) in [("left", 36), ("up", 24), ("right", 72), ("down", 48)] {
    for _ in 0..presses / 12 {
      for _ in 0..12 { tab.press(key) }
      (x, y) = (numbers_in(tab, ".nib", "cx")[0], numbers_in(tab, ".nib", "cy")[0])
      [left, top, width, height] =
        numbers_in(tab, "#mat", "viewBox") else panic("there's no view box")
      expect left - 1.0 < x < left + width + 1.0 and top - 1.0 < y < top + height + 1.0
      expect left > -1.0 and left + width < 14_401.0 and top > -1.0 and top + height < 9601.0
    }
  }

  expect numbers_in(tab, ".nib", "cx") + numbers_in(tab, ".nib", "cy") == [14_400.0, 9600.0]
}

test "the keyboard's pen starts in the part of the mat that's showing" {
  tab = blank_mat()
  for _ in 0..2 { tab.click("Zoom in") }
  stroke(tab, "Move", [(8500, 4800), (6000, 4800)])
  box = numbers_in(tab, "#mat", "viewBox")
  tab.focus(mat_target)
  tab.press("enter")
  expect box[0] > 7200.0 and numbers_in(tab, "#mat", "viewBox") == box
  expect are_near(numbers_in(tab, ".nib", "cx"), [9700])
}

test "a stroke is dropped by Escape, by a change of pen, and by an undo" {
  tab = blank_mat()
  stroke(tab, "Lane", [(2000, 2000), (6000, 2000)])
  for (key, roads_left) in [("escape", 1), ("2", 1), ("ctrl+z", 0)] {
    begin_stroke(tab, [(2000, 5000), (6000, 5000)])
    tab.press(key)
    tab.point_at(mat_target, 8000.0, 5000.0)
    tab.pointer_up()
    expect road_count(tab) == roads_left
  }
}

test "the help opens and closes, and the town can't be changed from behind it" {
  tab = blank_mat()
  tab.press("?")
  expect tab.is_visible("How to play")
  tab.press("ctrl+z")
  tab.press("escape")
  expect not tab.is_visible("How to play") and road_count(tab) == 0
}

test "the help gives the angles at which roads merge and bridge" {
  tab = open_tab("/")
  tab.press("?")
  expect tab.screen().contains("meets a road at under 22°. They merge")
  expect tab.screen().contains("the angle is under 45°")
}

test "the help explains the play sizes" {
  tab = open_tab("/")
  tab.press("?")
  expect tab.screen()
    .contains("30 mm wide for Game pieces, 45 mm wide for Toy cars, 60 mm wide for Wide roads")
  expect tab.screen().contains("One go prints up to 100 sheets")
}

test "the help explains landmarks" {
  tab = open_tab("/")
  tab.press("?")
  expect tab.screen().contains("make it a school. Tap again for a fire station, then a hospital")
  expect tab.screen().contains("It only goes if a road or a new roundabout takes its room")
}
