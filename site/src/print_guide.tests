import test_tabs { css }
import ./helpers { mm, numbers_in, one_lane, open_print, printed, town_of }

with test_tabs

test "the guide comes first, with a map of the chosen sheets and a 100 mm bar" {
  tab = one_lane()
  open_print(tab, "Toy cars")
  tab.click("G6")
  tab.click("F3")
  expect not tab.is_visible(css(".guide"))
  tab.set_printing(true)
  expect tab.is_visible(css(".pages > .guide:first-child")) and tab.count(css(".pages > *")) == 5
  expect tab.texts(css(".guide header p"))
    == ["Toy cars, with lanes 45 mm wide. 4 sheets, 72 × 32 cm."]
  expect tab.texts(css(".guide .map text")) == ["F3", "G3", "G4", "G5"]
  expect numbers_in(tab, ".guide .map", "viewBox") == [1920.0, 3200.0, 2880.0, 1280.0]
  expect mm(tab.bounding_box(css(".guide .bar rect")).width) == 100.0
}

test "the guide can be switched off, and the whole mat never has one" {
  tab = one_lane()
  open_print(tab, "Toy cars")
  expect tab.count(css(".guide")) == 1
  tab.click("4 sheets")
  expect tab.count(css(".guide")) == 0 and not tab.is_visible("Print the guide")
  tab.click("Toy cars")
  tab.click("Print the guide")
  expect tab.count(css(".guide")) == 0 and printed(tab) == "G3 G4 G5 G6"
}

test "the names can be read on the widest map and on the tallest, which both fit the page" {
  tab = town_of([])
  open_print(tab, "Wide roads")
  for name in each(["A20", "M19", "M20", "N20", "T1"], ["A1", "M1", "N1", "T1", "S1"]) {
    tab.click(name)
  }

  tab.set_printing(true)
  names = tab.bounding_boxes(css(".guide .map text"))
  for i, name in names {
    expect mm(name.height) >= 3.0 and not names[..i].any(other => other.overlaps(name))
  }

  page = tab.bounding_box(css(".guide"))
  expect mm(page.width) == 259.0 and mm(page.height) <= 188.0
}
