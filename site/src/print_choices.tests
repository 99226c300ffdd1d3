import test_tabs { BrowserTab, css, open_tab }
import ./helpers {
  blank_mat, drag_sheets, one_lane, open_print, printed, road_count, stroke, summary,
}
import ./rules/helpers as towns { four_sheets_long }

with test_tabs

fn size_shown(tab: BrowserTab) -> List<Text> {
  tab.texts(css("dialog .segmented [aria-pressed=true]"))
}

test "a choice by hand outlasts new roads and a reload, and the town's sheets follow an Undo" {
  set_time_limit(120s)
  tab = blank_mat()
  stroke(tab, "Lane", four_sheets_long)
  open_print(tab, "Toy cars")
  tab.click("G6")
  tab.click("F3")
  tab.click("Close")
  stroke(tab, "Lane", [(10_400, 1500), (11_100, 1500)])
  tab.reload()

  tab.click("Print")
  expect size_shown(tab) == ["Toy cars"] and printed(tab) == "F3 G3 G4 G5"
  expect summary(tab) == "Chosen: 4 sheets, 72 × 32 cm. 3 of the town's sheets are left out."
  tab.click("Game pieces")
  expect printed(tab) == "B8 E2 E3 E4"
  tab.click("Toy cars")
  tab.click("Just the town")
  expect printed(tab) == "C11 C12 G3 G4 G5 G6"

  tab.click("Close")
  tab.click("Undo")
  tab.click("Print")
  expect road_count(tab) == 1 and printed(tab) == "G3 G4 G5 G6"
}

test "a size for the whole mat outlasts a reload too, and so does a choice of no sheets" {
  tab = one_lane()
  open_print(tab, "Game pieces")
  for name in ["E2", "E3", "E4", "9 sheets"] { tab.click(name) }
  tab.reload()
  tab.click("Print")
  expect size_shown(tab) == ["9 sheets"]
  tab.click("Game pieces")
  expect summary(tab) == "No sheets are chosen. 3 of the town's sheets are left out."
}

test "a reload keeps the size, but switches the guide on again and the white grass off" {
  set_time_limit(120s)
  (guide, white_grass) = ("Print the guide", "Leave the grass white, to save ink")
  tab = open_tab("/")
  open_print(tab, "Game pieces")
  for box in [guide, white_grass] { tab.click(box) }
  expect not tab.is_checked(guide) and tab.is_checked(white_grass)
  tab.reload()
  tab.click("Print")
  expect size_shown(tab) == ["Game pieces"] and summary(tab) == "Chosen: 78 sheets, 240 × 160 cm."
  expect tab.is_checked(guide) and not tab.is_checked(white_grass)
}

test "damaged choices start afresh, and the town still opens" {
  tab = one_lane()
  open_print(tab, "Toy cars")
  tab.click("A1")
  kept = tab.stored(:local, "print") else panic("nothing was kept")
  tab.store(
    :local,
    "print",
    each(
      kept[..kept.size - 3],
      kept.replace(`"row":0`, `"row":15`),
      kept.replace(`"row":0`, `"row":-1`),
      kept.replace("toy_cars", "trains"),
      `{"layout":{"whole_mat":5}}`,
      "null",
    ),
  )
  tab.reload()
  tab.click("Print")
  expect road_count(tab) == 1 and size_shown(tab) == ["4 sheets"]
  tab.click("Toy cars")
  expect summary(tab) == "Chosen: 4 sheets, 96 × 16 cm."
}

test "sheets can still be chosen when the browser has no room to save" {
  tab = one_lane()
  tab.set_storage_full(true)
  open_print(tab, "Toy cars")
  tab.click("G6")
  tab.click("G5")
  expect summary(tab).starts_with("Chosen: 2 sheets, 48 × 16 cm.")
}

test "two tabs keep each other's choices, and follow each other's roads" {
  first = one_lane()
  second = open_tab("/")
  open_print(first, "Toy cars")
  second.click("Print")
  first.click("G6")
  second.click("G5")
  expect summary(first).starts_with("Chosen: 2 sheets") and summary(second) == summary(first)

  second.click("Game pieces")
  second.click("Close")
  second.click("Blank mat")
  expect summary(first) == "No sheets are chosen."
}

test "nothing in the dialog changes the town or its steps, not even Undo's keys" {
  set_time_limit(120s)
  tab = blank_mat()
  stroke(tab, "Lane", four_sheets_long)
  stroke(tab, "Lane", [(10_400, 1500), (11_100, 1500)])
  tab.click("Undo")
  before = ["town", "steps"].map(key => tab.stored(:local, key))

  tab.click("Print")
  for target in [
    "Toy cars", "G6", "Just the town", "Leave the grass white, to save ink", css("#chosen"),
    "Wide roads", "A1",
  ] {
    tab.click(target)
    tab.press("ctrl+z")
  }

  // Another tab's choice takes away the sheet that has the focus.
  tab.store(:local, "print", none)
  tab.press("ctrl+z")
  tab.click("Toy cars")
  drag_sheets(tab, "A1", "C3")
  tab.press("ctrl+shift+z")

  // Or it turns off the button that has it.
  tab.focus("Print these")
  tab.store(:local, "print", `{"layout":{"play":"toy_cars"},"by_hand":[["toy_cars",[]]]}`)
  expect tab.is_disabled("Print these")
  test_tabs.wait(1s)
  tab.press("ctrl+z")

  tab.click("Close")
  expect ["town", "steps"].map(key => tab.stored(:local, key)) == before
  tab.click("Redo")
  expect road_count(tab) == 2
}
