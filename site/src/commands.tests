import test_tabs { css, open_tab }
import ./helpers { blank_mat, numbers_in, press_on_mat, road_count }

with test_tabs

test "a road can be drawn, undone and redone with the keyboard alone" {
  tab = blank_mat()
  press_on_mat(tab, ["3", "up", "enter", "right", "right", "right", "right", "enter"])
  road = numbers_in(tab, ".asphalt path", "d")
  expect road[..2] + road[road.size - 2..] == [7200.0, 4600.0, 8000.0, 4600.0]
  expect tab.attribute(css(".asphalt path"), "stroke-width") == "380"

  tab.press("ctrl+z")
  expect road_count(tab) == 0
  tab.press("ctrl+shift+z")
  expect road_count(tab) == 1
}

test "the help opens and closes, and the town can't be changed from behind it" {
  tab = blank_mat()
  tab.press("?")
  expect tab.is_visible("How to play")
  tab.press("ctrl+z")
  tab.press("escape")
  expect not tab.is_visible("How to play") and road_count(tab) == 0
}

test "the help gives the angles at which roads merge and bridge" {
  tab = open_tab("/")
  tab.press("?")
  expect tab.screen().contains("meets a road at under 22°. They merge")
  expect tab.screen().contains("the angle is under 45°")
}

test "the help explains the play sizes" {
  tab = open_tab("/")
  tab.press("?")
  expect tab.screen()
    .contains("30 mm wide for Game pieces, 45 mm wide for Toy cars, 60 mm wide for Wide roads")
  expect tab.screen().contains("One go prints up to 100 sheets")
}

test "the help explains landmarks" {
  tab = open_tab("/")
  tab.press("?")
  expect tab.screen().contains("make it a school. Tap again for a fire station, then a hospital")
  expect tab.screen().contains("It only goes if a road or a new roundabout takes its room")
}
