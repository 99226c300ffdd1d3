import test_tabs { BrowserTab, css, open_blank_tab, open_tab }
import ./helpers { blank_mat, census, mat_target, numbers_in, road_count, stroke }

with test_tabs

test "Undo brings back a town that was cleared before a reload, and Redo clears it again" {
  tab = blank_mat()
  stroke(tab, "Lane", [(3000, 2000), (6000, 2000), (6000, 5000), (3000, 5000), (3000, 2300)])
  (counts, first_house) = (census(tab), tab.attribute(css(":nth-child(1 of .house)"), "transform"))
  expect tab.count(css(".house")) > 0
  tab.click("Blank mat")
  tab.reload()
  tab.click("Undo")
  expect census(tab) == counts
  expect tab.attribute(css(":nth-child(1 of .house)"), "transform") == first_house
  tab.click("Redo")
  expect road_count(tab) == 0
}

test "ten changes can be undone, with reloads in between" {
  set_time_limit(120s)
  tab = blank_mat()
  for y in 1000..=9000 by 1000 { stroke(tab, "Lane", [(2000, y), (4000, y)]) }
  tab.reload()
  for left in reverse 0..9 {
    tab.click("Undo")
    expect road_count(tab) == left
  }

  tab.reload()
  tab.click("Undo")
  expect census(tab) == "131 11 2 1" and tab.is_disabled("Undo")
}

fn roads_shown(tab: BrowserTab) -> List<Text?> {
  List.filled_by(
    road_count(tab),
    i => tab.attribute(css(".stage .asphalt path:nth-child({i + 1})"), "d"),
  )
}

// These tests use the keyboard and a town with no houses, which is far quicker.
fn keyboard_mat() -> BrowserTab {
  tab = open_blank_tab()
  tab.store(:local, "town", `{"roads":[]}`)
  tab.visit("/")
  tab
}

// Draws a short lane on a row of its own, counting from the top of the mat.
fn draw_row(tab: BrowserTab, row: Int) {
  tab.focus(mat_target)
  for key in ["1", "up"] { tab.press(key) }
  to_go = 600 + 600 * row - numbers_in(tab, ".nib", "cy")[0].to_int_clamped(0, 9600)
  for _ in 0..to_go.abs() / 200 {
    tab.press(if to_go < 0 { "up" } else { "down" })
  }

  for key in ["enter", "right", "right", "right", "enter", "left", "left", "left"] {
    tab.press(key)
  }
}

type Step = draw | rub_out | clear | undo | redo | reload | reopen
type Steps = List<(Bool, Step)> where it.size <= 14

test "in two tabs, Undo goes back one town at a time, whenever they're reloaded" (steps: Steps) {
  set_time_limit(120s)
  var tabs: List<BrowserTab> = [keyboard_mat(), open_tab("/")]

  // For each tab, the towns that Undo and Redo should bring back, with the next one last.
  var past = List.filled(2, List<List<Text?>>()), future = List.filled(2, List<List<Text?>>())

  // A new tab takes up the steps of whichever tab changed the town last.
  var kept = List<List<Text?>>()
  for number, (is_second, step) in steps {
    (own, other) = if is_second { (1, 0) } else { (0, 1) }
    (tab, before) = (tabs[own], roads_shown(tabs[own]))
    match step {
      :draw => draw_row(tab, number)
      :rub_out => {
        tab.focus(mat_target)
        for key in ["e", "enter", "right", "left", "enter"] { tab.press(key) }
      }
      :clear => if not before.is_empty() { tab.click("Blank mat") }
      :undo => if past[own].pop() is some(town) {
        tab.click("Undo")
        expect roads_shown(tab) == town
        future[own].push(before)
      }
      :redo => if future[own].pop() is some(town) {
        tab.click("Redo")
        expect roads_shown(tab) == town
        past[own].push(before)
      }
      :reload => tab.reload()
      :reopen => {
        tab.close()
        tabs[own] = open_tab("/")
        past[own] = kept
      }
    }

    if step is :reload | :reopen {
      expect roads_shown(tabs[own]) == before
      past[own] = past[own][max(past[own].size - 10, 0)..]
      future[own].clear()
    } else if roads_shown(tab) != before {
      if step is not :undo | :redo {
        past[own].push(before)
        future[own].clear()
      }

      (past[other], future[other], kept) = ([], [], past[own])
    }

    for i, it in tabs {
      expect it.is_disabled("Undo") == past[i].is_empty()
      expect it.is_disabled("Redo") == future[i].is_empty()
    }
  }
}

test "a reload keeps the ten steps before the town that's showing, however it was reached" {
  set_time_limit(120s)
  tab = keyboard_mat()
  var towns = List<List<Text?>>()
  for row in 0..14 {
    towns.push(roads_shown(tab))
    draw_row(tab, row)
  }

  for button in ["Undo", "Undo", "Undo", "Undo", "Redo"] { tab.click(button) }
  tab.reload()
  for rows in reverse 1..=10 {
    tab.click("Undo")
    expect roads_shown(tab) == towns[rows] and road_count(tab) == rows
  }
}
