import test_tabs { BrowserTab, css, open_blank_tab, open_tab }
import ./helpers {
  as_saved, attributes, blank_mat, census, landmarks_in, open_saved, press_on_mat, road_count,
  school_mat, stroke,
}

with test_tabs

test "Undo brings back a town that was cleared before a reload, and Redo clears it again" {
  tab = blank_mat()
  stroke(tab, "Lane", [(3000, 2000), (6000, 2000), (6000, 5000), (3000, 5000), (3000, 2300)])
  (counts, first_house) = (census(tab), tab.attribute(css(":nth-child(1 of .house)"), "transform"))
  expect tab.count(css(".house")) > 0
  tab.click("Blank mat")
  tab.reload()
  tab.click("Undo")
  expect census(tab) == counts
  expect tab.attribute(css(":nth-child(1 of .house)"), "transform") == first_house
  tab.click("Redo")
  expect road_count(tab) == 0
}

test "ten changes can be undone, with reloads in between" {
  set_time_limit(120s)
  tab = blank_mat()
  for y in 1000..=9000 by 1000 { stroke(tab, "Lane", [(2000, y), (4000, y)]) }
  tab.reload()
  for left in reverse 0..9 {
    tab.click("Undo")
    expect road_count(tab) == left
  }

  tab.reload()
  tab.click("Undo")
  expect census(tab) == "131 11 2 1" and tab.is_disabled("Undo")
}

// The line and the width of each road.
fn roads_shown(tab: BrowserTab) -> List<Text?> {
  paths = List.filled_by(road_count(tab), i => css(".stage .asphalt path:nth-child({i + 1})"))
  paths.flat_map(path => [tab.attribute(path, "d"), tab.attribute(path, "stroke-width")])
}

// These tests use the keyboard and a town with no houses, which is far quicker.
fn keyboard_mat() -> BrowserTab { open_saved(`{"roads":[]}`) }

// Draws a short lane that's 600 below the last one, or at the top of the mat if it's the first.
fn draw_row(tab: BrowserTab) {
  if road_count(tab) == 0 { press_on_mat(tab, List<Str>.filled(22, "up")) }
  press_on_mat(tab, [
    "down", "down", "down", "enter", "right", "right", "right", "enter", "left", "left", "left",
  ])
}

type Step = draw | rub_out | clear | undo | redo | reload | reopen
type Steps = List<(Bool, Step)> where it.size <= 12

test "in two tabs, Undo goes back one town at a time, whenever they're reloaded" (steps: Steps) {
  var tabs: List<BrowserTab> = [keyboard_mat(), open_tab("/")]

  // For each tab, the towns that Undo and Redo should bring back, with the next one last.
  var past = List.filled(2, List<List<Text?>>()), future = List.filled(2, List<List<Text?>>())

  // A new tab takes up the steps of whichever tab changed the town last.
  var kept = List<List<Text?>>()
  for number, (is_second, step) in steps {
    (own, other) = if is_second { (1, 0) } else { (0, 1) }
    (tab, before) = (tabs[own], roads_shown(tabs[own]))
    match step {
      :draw => {
        (pen, arrow) = ("{number % 3 + 1}", ["right", "down", "left", "up"][number % 4])
        press_on_mat(tab, [pen, "enter", arrow, arrow, arrow, "enter"])
      }
      :rub_out => press_on_mat(tab, ["e", "enter", "enter"])
      :clear => if not before.is_empty() { tab.click("Blank mat") }
      :undo => if past[own].pop() is some(town) {
        tab.click("Undo")
        expect roads_shown(tab) == town
        future[own].push(before)
      }
      :redo => if future[own].pop() is some(town) {
        tab.click("Redo")
        expect roads_shown(tab) == town
        past[own].push(before)
      }
      :reload => tab.reload()
      :reopen => {
        tab.close()
        tabs[own] = open_tab("/")
        past[own] = kept
      }
    }

    if step is :reload | :reopen {
      expect roads_shown(tabs[own]) == before
      past[own] = past[own][max(past[own].size - 10, 0)..]
      future[own].clear()
    } else if roads_shown(tab) != before {
      if step is not :undo | :redo {
        past[own].push(before)
        future[own].clear()
      }

      (past[other], future[other], kept) = ([], [], past[own])
    }

    for i, it in tabs {
      expect it.is_disabled("Undo") == past[i].is_empty()
      expect it.is_disabled("Redo") == future[i].is_empty()
    }
  }
}

test "a reload keeps the ten steps before the town that's showing, however it was reached" {
  set_time_limit(120s)
  tab = keyboard_mat()
  var towns = List<List<Text?>>()
  for _ in 0..14 {
    towns.push(roads_shown(tab))
    draw_row(tab)
  }

  for button in ["Undo", "Undo", "Undo", "Undo", "Redo"] { tab.click(button) }
  tab.reload()
  for rows in reverse 1..=10 {
    tab.click("Undo")
    expect roads_shown(tab) == towns[rows] and road_count(tab) == rows
  }
}

fn size_of(tab: BrowserTab, key: Str) -> Int { tab.stored(:local, key)?.size else 0 }

// Chromium gives a site 5 MB, for its keys and their texts together. About 100 bytes of that are
// taken by something that a test can't list.
fn leave_room(tab: BrowserTab, room: Int) {
  used = 130 + tab.stored_keys(:local).sum(key => key.size + size_of(tab, key))
  tab.store(:local, "x", "x".repeat(5 * 1024 * 1024 - used - room - 1))
}

test "when the browser is short of room, the oldest steps go first, and never the town" {
  set_time_limit(120s)
  tab = keyboard_mat()
  for _ in 0..4 { draw_row(tab) }

  // The steps take the room of 0 + 1 + 2 + 3 lanes, and the next stroke wants five more.
  lane = size_of(tab, "town") / 4
  (room, fewest_lanes) = each((6 * lane, 0), (3 * lane, 3), (0, 4))
  leave_room(tab, room)
  draw_row(tab)
  expect not tab.screen().contains("couldn't be saved")
  tab.reload()
  for lanes in reverse fewest_lanes..5 {
    expect road_count(tab) == lanes + 1
    tab.click("Undo")
  }

  expect road_count(tab) == fewest_lanes and tab.is_disabled("Undo")
}

test "a town with no room for even one step is still saved" {
  set_time_limit(120s)
  tab = keyboard_mat()
  draw_row(tab)
  leave_room(tab, size_of(tab, "town"))
  draw_row(tab)
  expect tab.stored(:local, "steps") is none and tab.is_enabled("Undo")
  tab.reload()
  expect road_count(tab) == 2 and tab.is_disabled("Undo")
}

test "the town opens when its steps are missing or damaged, and Undo then starts afresh" {
  tab = keyboard_mat()
  for _ in 0..2 { draw_row(tab) }
  (town, steps) = (roads_shown(tab), tab.stored(:local, "steps") else panic("no steps were kept"))
  damaged: Text? = each(none, "", "[]", steps[..steps.size / 2], steps.replace(`"x":`, `"x":-`))
  tab.store(:local, "steps", damaged)
  tab.reload()
  expect roads_shown(tab) == town and tab.is_disabled("Undo")

  tab.click("Blank mat")
  tab.reload()
  tab.click("Undo")
  expect roads_shown(tab) == town and tab.is_disabled("Undo")
}

test "Undo doesn't skip a change that this tab never heard of, from a page that keeps no steps" {
  tab = keyboard_mat()
  draw_row(tab)
  tab.store(
    :local,
    "town",
    `{"roads":[{"kind":"lane","points":[{"x":900,"y":900},{"x":2000,"y":950}]}]}`,
    is_heard: false,
  )
  tab.reload()
  expect roads_shown(tab) == [some("M900 900L2000 950"), some("180")] and tab.is_disabled("Undo")
}

test "a town that was saved before there were landmarks opens, with its steps to undo" {
  lane = `{"kind":"lane","points":[{"x":900,"y":900},{"x":2000,"y":950}]}`
  points = List.filled_by(7, i => "\{\"x\":{7200 + 100 * i},\"y\":4800\}").join(",")
  tab = open_blank_tab()
  tab.store(:local, "town", `{"roads":[` + lane + `,{"kind":"lane","points":[` + points + "]}]}")
  tab.store(:local, "steps", `{"lead_to":2956075336,"towns":[[` + lane + "]]}")
  tab.visit("/")
  expect road_count(tab) == 2
  tab.click("Undo")
  expect roads_shown(tab) == [some("M900 900L2000 950"), some("180")] and tab.is_disabled("Undo")
}

test "a landmark goes with its street in one step, and only Undo brings it back" {
  tab = school_mat()
  expect census(tab) == "1 0 0 0"
  press_on_mat(tab, ["e", "enter", "enter"])
  press_on_mat(tab, ["1", "enter", "left", "left", "left", "left", "enter"])
  expect road_count(tab) == 1 and census(tab) == "0 0 0 0"
  tab.reload()
  for _ in 0..2 { tab.click("Undo") }
  expect census(tab) == "1 0 0 0" and tab.is_disabled("Undo")
}

test "Undo doesn't skip a change to a landmark that this tab never heard of" {
  tab = school_mat()
  draw_row(tab)
  tab.reload()
  expect tab.is_enabled("Undo")
  town = tab.stored(:local, "town") else panic("no town was kept")
  tab.store(:local, "town", town.replace("school", "hospital"), is_heard: false)
  tab.reload()
  expect census(tab) == "1 0 0 0" and tab.is_disabled("Undo")
}

fn town_shown(tab: BrowserTab) -> List<Text?> {
  roads_shown(tab)
    + attributes(tab, ".lot", "d")
    + attributes(tab, ".house", "transform")
    + landmarks_in(tab).map(it => some(it))
}

type Play = tap | tap_next_door | join_from_outside | draw_over | rub_out | undo | redo | reload
type Plays = List<Play> where it.size <= 8

// The keyboard's pen starts on a house, and each of these brings it back there.
table keys_of(play: Play) -> Str {
  :tap               => "l enter"
  :tap_next_door     => "l right right enter left left"
  :join_from_outside => "1 up up enter up up up enter down down down down down"
  :draw_over         => "2 up enter down down down enter up up"
  :rub_out           => "e down down down down enter enter up up up up"
  :undo              => "ctrl+z"
  :redo              => "ctrl+shift+z"
  :reload            => ""
}

// It's a constant so that it's drawn once, and not for each of the test's runs.
const one_block: Text = as_saved([
  (:lane, [(6800, 4450), (8100, 4450)]),
  (:lane, [(8100, 4450), (8100, 5600)]),
  (:lane, [(8100, 5600), (6800, 5600)]),
  (:lane, [(6800, 5600), (6800, 4450)]),
])

test "Undo, Redo and a reload each show the town exactly as it was, landmarks included" (
  plays: Plays,
) {
  tab = open_saved(one_block)
  var past: List<List<Text?>> = [town_shown(tab)], future = List<List<Text?>>()
  press_on_mat(tab, ["p", "l", "enter"])
  expect landmarks_in(tab).size == 1

  var before = town_shown(tab)
  for play in plays {
    if play == :reload { tab.reload() } else { press_on_mat(tab, keys_of(play).split(' ').list()) }

    after = town_shown(tab)
    match play {
      :undo => if past.pop() is some(town) {
        expect after == town
        future.push(before)
      }
      :redo => if future.pop() is some(town) {
        expect after == town
        past.push(before)
      }
      :reload => {
        expect after == before
        future.clear()
      }
      else => if after != before {
        past.push(before)
        future.clear()
      }
    }

    expect tab.is_disabled("Undo") == past.is_empty()
      and tab.is_disabled("Redo") == future.is_empty()
    before = after
  }
}
