import test_tabs { BrowserTab, css, open_tab }

with test_tabs

fn preview() -> BrowserTab {
  tab = open_tab("/")
  tab.click("Pause")
  tab.click("Print")
  tab
}

test "each sheet shows its own part of the town" {
  tab = preview()
  expect tab.texts(css(".paper b")) == ["A1", "A2", "B1", "B2"]
  expect tab.texts(css("#printed-size"))[0]
    .starts_with("The mat will be 51 × 34 cm, with avenues 10 mm wide.")

  tab.click("9 sheets")
  expect tab.attribute(css(".paper:nth-child(6) svg"), "viewBox") == "9600 3200 4800 3200"
  expect tab.has_text(css("#printed-size"), "76.5 × 51 cm")

  tab.click("1 sheet")
  for part in [".house", ".tree", ".bridge", ".asphalt path"] {
    expect tab.count(css(".paper {part}")) == tab.count(css(".stage {part}"))
  }
}

test "on paper, a sheet has the size that was promised, and names its neighbors" {
  tab = preview()
  tab.set_printing(true)
  box = tab.bounding_box(css(".paper:first-child svg"))
  expect (box.width / 96.0 * 25.4).round() == 255.0 and (box.height / 96.0 * 25.4).round() == 170.0
  expect tab.texts(css(".paper span"))
    == ["↓ B1 · → A2", "← A1 · ↓ B2", "↑ A1 · → B2", "← B1 · ↑ A2"]
  expect not tab.is_visible("Print these") and not tab.is_visible(css(".stage"))
}

test "the biggest mat is taped together from 36 sheets, and the smallest is just A1" {
  tab = preview()
  tab.click("36 sheets")
  expect tab.texts(css("#printed-size")) == [
    "The mat will be 153 × 102 cm, with avenues 29 mm wide. Trim the margins, and tape the sheets edge to edge.",
  ]
  tab.set_printing(true)
  expect tab.texts(css(".paper:last-child figcaption > *")) == ["F6", "← F5 · ↑ E6"]
  tab.set_printing(false)

  tab.click("1 sheet")
  expect tab.texts(css("#printed-size"))
    == ["The mat will be 25.5 × 17 cm, with avenues 5 mm wide."]
  tab.set_printing(true)
  expect tab.texts(css(".paper figcaption")) == ["A1"]
}

test "the grass is green until ink is to be saved" {
  tab = preview()
  expect tab.count(css(".saves-ink .grass")) == 0
  tab.click("Leave the grass white, to save ink")
  expect tab.count(css(".saves-ink .grass")) == 4
}

test "a sheet leaves out the roads and bridges that are far from it" {
  tab = preview()
  tab.click("36 sheets")
  (corner, by_bridge) = (".paper:nth-child(1)", ".paper:nth-child(29)")
  expect 0 < tab.count(css("{corner} .asphalt path")) < tab.count(css(".stage .asphalt path")) / 2
  expect (tab.count(css("{corner} .bridge")), tab.count(css("{by_bridge} .bridge"))) == (0, 1)
}
