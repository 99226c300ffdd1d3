// The last few steps to undo, which the browser keeps beside the town so that they outlast a
// reload.
import fnv
import json { Json }
import ./rules/roads { Road }

pub const most = 10

const key = "steps"

// Every tab shares the steps, so each notes for itself when they've become another tab's.
const overtaken_key = "overtaken"

// `towns` has what Undo brings back, newest first. They only apply to the town that has the
// fingerprint `lead_to`, since something else may have saved over it.
data Steps { lead_to: u32, towns: List<List<Road>> }
Steps is Json { is_saved = true }

fn fingerprint(town: List<Road>) -> u32 { fnv.hash_32(json.encode(town).bytes) }

// The towns before this one, newest first. There are none if what was kept is damaged.
pub fn before(town: List<Road>) -> List<List<Road>> {
  if Storage.get(:tab, overtaken_key) is not none { return [] }
  text = Storage.get(:local, key) else return []
  steps = json.try_decode<Steps>(text) else return []
  if steps.lead_to == fingerprint(town) { steps.towns } else { [] }
}

// Keeps as many of the newest steps as there's room for.
pub fn keep(town: List<Road>, take earlier: List<List<Road>>) {
  _ = Storage.set(:tab, overtaken_key, none)
  var steps = Steps { lead_to: fingerprint(town), towns: earlier }
  while not steps.towns.is_empty() and not Storage.set(:local, key, json.encode(steps)) {
    _ = steps.towns.pop()
  }
}

// Frees all their room.
pub fn remove() { _ = Storage.set(:local, key, none) }

// Stops this tab from taking them up after a reload, until it next keeps its own.
pub fn leave_to_another_tab() { _ = Storage.set(:tab, overtaken_key, "yes") }
