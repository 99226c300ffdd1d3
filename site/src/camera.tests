import test_tabs { open_tab }
import ./helpers { are_near, blank_mat, mat_target, numbers_in, stroke }

with test_tabs

test "the buttons zoom about the middle, from the whole mat to a sixth of its width" {
  tab = open_tab("/")
  expect tab.is_disabled("Zoom out")
  for (across, down) in [(7200, 4800), (3600, 2400), (2400, 1600)] {
    tab.click("Zoom in")
    expect numbers_in(tab, "#mat", "viewBox").map(it => it.round())
      == [7200 - across / 2, 4800 - down / 2, across, down].map(it => F64(it))
  }

  expect tab.is_disabled("Zoom in") and tab.is_enabled("Zoom out")
}

test "after zooming in, a road still lands under the pen" {
  tab = blank_mat()
  tab.click("Zoom in")
  expect numbers_in(tab, "#mat", "viewBox") == [3600.0, 2400.0, 7200.0, 4800.0]
  stroke(tab, "Lane", [(5200, 3800), (9200, 3800)])
  expect are_near(numbers_in(tab, ".asphalt path", "d")[..2], [5200, 3800])
}

test "after zooming in, the arrow keys don't take the pen out of sight" {
  tab = blank_mat()
  for _ in 0..2 { tab.click("Zoom in") }
  tab.focus(mat_target)
  for _ in 0..20 { tab.press("right") }
  [left, _, across, _] = numbers_in(tab, "#mat", "viewBox") else panic("there's no view box")
  expect numbers_in(tab, ".nib", "cx") == [11_200.0] and left < 11_200.0 < left + across
}

test "at any zoom, the keyboard's pen can be seen all the way to each corner" {
  set_time_limit(120s)
  (zooms, is_down) = each((1, false), (3, true))
  tab = blank_mat()
  for _ in 0..zooms { tab.click("Zoom in") }
  tab.focus(mat_target)
  if is_down { tab.press("enter") }
  for (key, presses) in [("left", 36), ("up", 24), ("right", 72), ("down", 48)] {
    for _ in 0..presses / 12 {
      for _ in 0..12 { tab.press(key) }
      (x, y) = (numbers_in(tab, ".nib", "cx")[0], numbers_in(tab, ".nib", "cy")[0])
      [left, top, across, down] =
        numbers_in(tab, "#mat", "viewBox") else panic("there's no view box")
      expect left - 1.0 < x < left + across + 1.0 and top - 1.0 < y < top + down + 1.0
      expect left > -1.0 and left + across < 14_401.0 and top > -1.0 and top + down < 9601.0
    }
  }

  expect numbers_in(tab, ".nib", "cx") + numbers_in(tab, ".nib", "cy") == [14_400.0, 9600.0]
}

test "the keyboard's pen starts in the part of the mat that's showing" {
  tab = blank_mat()
  for _ in 0..2 { tab.click("Zoom in") }
  stroke(tab, "Move", [(8500, 4800), (6000, 4800)])
  box = numbers_in(tab, "#mat", "viewBox")
  tab.focus(mat_target)
  tab.press("enter")
  expect box[0] > 7200.0 and numbers_in(tab, "#mat", "viewBox") == box
  expect are_near(numbers_in(tab, ".nib", "cx"), [9700])
}
