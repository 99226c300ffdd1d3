import test_tabs { css }
import ./helpers { blank_mat, census, road_count, stroke }

with test_tabs

test "Undo brings back a town that was cleared before a reload, and Redo clears it again" {
  tab = blank_mat()
  stroke(tab, "Lane", [(3000, 2000), (6000, 2000), (6000, 5000), (3000, 5000), (3000, 2300)])
  (counts, first_house) = (census(tab), tab.attribute(css(":nth-child(1 of .house)"), "transform"))
  expect tab.count(css(".house")) > 0
  tab.click("Blank mat")
  tab.reload()
  tab.click("Undo")
  expect census(tab) == counts
  expect tab.attribute(css(":nth-child(1 of .house)"), "transform") == first_house
  tab.click("Redo")
  expect road_count(tab) == 0
}

test "ten changes can be undone, with reloads in between" {
  set_time_limit(120s)
  tab = blank_mat()
  for y in 1000..=9000 by 1000 { stroke(tab, "Lane", [(2000, y), (4000, y)]) }
  tab.reload()
  for left in reverse 0..9 {
    tab.click("Undo")
    expect road_count(tab) == left
  }

  tab.reload()
  tab.click("Undo")
  expect census(tab) == "131 11 2 1" and tab.is_disabled("Undo")
}
