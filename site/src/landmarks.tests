// Landmarks on the page: making them, keeping them, and what the news says of them.
import test_tabs { BrowserTab, css, open_blank_tab, open_tab }
import ./helpers {
  attributes, begin_stroke, census, holding, landmarks_in, mat_target, notice, open_saved,
  press_on_mat, stroke, tap,
}

with test_tabs

const by_the_avenue = "translate(8823 8363) rotate(88)"

fn poses(tab: BrowserTab) -> List<Text?> {
  attributes(tab, ".house", "transform") + attributes(tab, ".car", "transform")
}

test "four taps make a school, a fire station, a hospital and the house, and nothing else moves" {
  set_time_limit(120s)
  tab = holding("Landmark")
  (before, sticker) = (poses(tab), css(".stage .house[transform='{by_the_avenue}'] use"))
  house = tab.attribute(sticker, "href")
  for (kind, news) in [
    ("school", "A school has come to town."),
    ("fire_station", "The school is now a fire station."),
    ("hospital", "The fire station is now a hospital."),
  ] {
    tap(tab, 8823, 8363)
    expect notice(tab) == news
    expect landmarks_in(tab) == ["{kind} {by_the_avenue}"] and census(tab) == "131 11 2 1"
  }

  expect poses(tab) == before

  // This is the far corner of the back yard.
  tap(tab, 8650, 8010)
  expect notice(tab) == "A hospital has gone."
  expect tab.attribute(sticker, "href") == house and landmarks_in(tab).is_empty()
  expect poses(tab) == before and census(tab) == "131 11 2 1"
}

test "two landmarks stay put when a lane shuffles their village, and after a reload" {
  set_time_limit(120s)
  tab = holding("Landmark")
  tap(tab, 1211, 7870)
  tap(tab, 1228, 7541, times: 2)
  both = landmarks_in(tab)
  expect both.size == 2 and both[0].starts_with("school translate(1211 7870)")
  expect both[1].starts_with("fire_station translate(1228 7541)")

  stroke(tab, "Lane", [(1900, 5600), (1900, 6450)])
  fences = attributes(tab, ".lot", "d")
  expect landmarks_in(tab) == both and census(tab).ends_with(" 12 2 1")
  tab.reload()
  expect landmarks_in(tab) == both and attributes(tab, ".lot", "d") == fences
}

test "a hospital stands alone when its block is opened, until it's tapped once more" {
  set_time_limit(120s)
  tab = holding("Landmark")
  tap(tab, 8823, 8363, times: 3)
  stroke(tab, "Eraser", [(10_000, 6700)])
  expect landmarks_in(tab) == ["hospital {by_the_avenue}"] and census(tab).starts_with("121 ")
  expect tab.count(css(".lot.yard-hospital")) == 1
    and notice(tab) == "Rubbed out 1 stretch of road."

  tab.click("Landmark")
  tap(tab, 8823, 8363)
  expect landmarks_in(tab).is_empty() and census(tab).starts_with("120 ")
  tab.click("Undo")
  expect landmarks_in(tab) == ["hospital {by_the_avenue}"] and census(tab).starts_with("121 ")
}

test "a school between two others stays when it has to turn to another avenue, and after a reload" {
  set_time_limit(120s)
  tab = holding("Landmark")
  tap(tab, 11_362, 4488)
  stroke(tab, "Avenue", [(10_500, 4000), (11_700, 6400)])
  tab.click("Landmark")
  tap(tab, 11_354, 4848)
  tap(tab, 11_047, 4289)
  schools = landmarks_in(tab).sorted()
  expect schools.size == 3

  stroke(tab, "Eraser", [(11_731, 4130)])
  expect notice(tab) == "Rubbed out 1 stretch of road." and landmarks_in(tab).sorted() == schools
  fences = attributes(tab, ".lot", "d")
  tab.reload()
  expect landmarks_in(tab).sorted() == schools and attributes(tab, ".lot", "d") == fences
}

test "each tap is a step to undo, even after a reload" {
  set_time_limit(120s)
  tab = holding("Landmark")
  tap(tab, 8823, 8363, times: 3)
  tab.reload()
  for kind in ["hospital", "fire_station", "school"] {
    expect landmarks_in(tab) == ["{kind} {by_the_avenue}"]
    tab.click("Undo")
  }

  expect landmarks_in(tab).is_empty() and census(tab) == "131 11 2 1" and tab.is_disabled("Undo")
  tab.click("Redo")
  expect landmarks_in(tab) == ["school {by_the_avenue}"]
}

test "a second tab shows a school, which Blank mat clears and Undo brings back" {
  set_time_limit(120s)
  (tab, other) = (holding("Landmark"), holding("Landmark"))
  tap(tab, 1211, 7870)
  school = landmarks_in(tab)
  expect school.size == 1 and landmarks_in(other) == school

  tab.click("Blank mat")
  expect landmarks_in(tab).is_empty() and landmarks_in(other).is_empty()
  tab.click("Sample town")
  expect landmarks_in(tab).is_empty()
  for _ in 0..2 { tab.click("Undo") }
  expect landmarks_in(tab) == school and census(tab) == "131 11 2 1"
}

test "Landmark changes nothing by a tap on the grass or a road, a drag or a dropped press" {
  set_time_limit(120s)
  tab = holding("Landmark")
  (x, y) = each((7200, 2000), (5000, 8650), (7200, 8750))
  tap(tab, x, y)
  expect notice(tab) == "To make a landmark, tap a house or a shop."

  stroke(tab, "Landmark", [(1211, 7870), (2705, 7753)])
  stroke(tab, "Landmark", [(1211, 7870), (2705, 7753), (1211, 7870)])
  begin_stroke(tab, [(1211, 7870)])
  tab.press("escape")
  tab.pointer_up()
  expect landmarks_in(tab).is_empty() and census(tab) == "131 11 2 1" and tab.is_disabled("Undo")
  expect tab.attribute(mat_target, "viewBox") == "0 0 14400 9600"
}

test "a school can be made with the keyboard alone" {
  tab = open_tab("/")
  press_on_mat(tab, ["p", "l"] + List<Str>.filled(8, "right") + List<Str>.filled(18, "down"))
  tab.press("enter")
  expect landmarks_in(tab) == ["school {by_the_avenue}"]
}

test "one finger makes a school, and two only zoom" {
  set_time_limit(120s)
  tab = open_blank_tab()
  tab.add_touch_screen()
  tab.visit("/")
  for button in ["Pause", "Landmark"] { tab.tap(button) }
  (floor, house) = (css(".stage"), tab.bounding_box(css(".house[transform='{by_the_avenue}']")))
  corner = tab.bounding_box(floor)
  (x, y) = (house.x + house.width / 2.0 - corner.x, house.y + house.height / 2.0 - corner.y)
  tab.finger_down(floor, x, y)
  tab.finger_down(floor, 100.0, 100.0, finger: 2)
  tab.finger_up(finger: 2)
  tab.finger_up()
  expect landmarks_in(tab).is_empty()

  tab.finger_down(floor, x, y)
  tab.finger_up()
  expect landmarks_in(tab) == ["school {by_the_avenue}"]
}

test "the news tells of a landmark that a road takes away, and of Undo, Redo and other tabs" {
  set_time_limit(120s)
  (tab, other) = (holding("Landmark"), holding("Landmark"))
  tap(tab, 8823, 8363)
  expect notice(other) == "The town was changed in another tab. A school has come to town."

  stroke(tab, "Lane", [(8823, 7400), (8823, 8700)])
  expect notice(tab).contains(". A school has gone, since a landmark needs room beside a lane")
  expect notice(other) == "The town was changed in another tab. A school has gone."
  expect landmarks_in(tab).is_empty()
  for (button, news) in [
    ("Undo", "Undone. A school has come to town."),
    ("Redo", "Redone. A school has gone."),
    ("Undo", "Undone. A school has come to town."),
    ("Blank mat", "A blank mat. Undo brings the old town back. A school has gone."),
  ] {
    tab.click(button)
    expect notice(tab) == news
  }
}

test "a saved landmark with no lot goes quietly with a stroke, but is told of by Blank mat" {
  tab = open_saved(
    `{"roads":[{"kind":"lane","points":[{"x":900,"y":900},{"x":2000,"y":950}]}],`
      + `"landmarks":[{"kind":"school","house":{"place":{"x":9000,"y":9000},"heading":{"x":0,"y":-1}}}]}`
  )
  press_on_mat(tab, ["1", "enter", "right", "right", "right", "enter"])
  expect notice(tab) == "New lane. Close a loop of lanes or avenues, and houses move in."
  tab.click("Undo")
  expect notice(tab) == "Undone. A school has come to town." and census(tab) == "0 0 0 0"
  tab.click("Blank mat")
  expect notice(tab) == "A blank mat. Undo brings the old town back. A school has gone."
}
