// The last few steps to undo, which the browser keeps beside the town so that they outlast a
// reload.
import fnv
import json { Json }
import ./plan { Plan }
import ./rules/roads { Road }

pub const most = 10

const key = "steps"

// Every tab shares the steps, so each notes for itself when they've become another tab's.
const overtaken_key = "overtaken"

// `towns` has what Undo brings back, newest first. They only apply to the town that has the
// fingerprint `lead_to`, since something else may have saved over it.
data Steps { lead_to: u32, towns: List<Plan> }

Steps is Json {
  is_saved = true
  version = 2
  fn upgrade(take old: StepsV1) -> Steps {
    Steps { lead_to: old.lead_to, towns: old.towns.map(roads => Plan { roads }) }
  }
}

// The steps as they were kept before there were landmarks.
data StepsV1 { lead_to: u32, towns: List<List<Road>> }
StepsV1 is Json

// A town with no landmarks has the fingerprint that it had then, so its old steps still apply.
fn fingerprint(town: Plan) -> u32 {
  text = if town.landmarks.is_empty() { json.encode(town.roads) } else { json.encode(town) }
  fnv.hash_32(text.bytes)
}

// The towns before this one, newest first. There are none if what was kept is damaged.
pub fn before(town: Plan) -> List<Plan> {
  if Storage.get(:tab, overtaken_key) is not none { return [] }
  text = Storage.get(:local, key) else return []
  steps = json.try_decode<Steps>(text) else return []
  if steps.lead_to == fingerprint(town) { steps.towns } else { [] }
}

// Keeps as many of the newest steps as there's room for.
pub fn keep(town: Plan, take earlier: List<Plan>) {
  _ = Storage.set(:tab, overtaken_key, none)
  var steps = Steps { lead_to: fingerprint(town), towns: earlier }
  while not steps.towns.is_empty() and not Storage.set(:local, key, json.encode(steps)) {
    _ = steps.towns.pop()
  }
}

// Frees all their room.
pub fn remove() { _ = Storage.set(:local, key, none) }

// Stops this tab from taking them up after a reload, until it next keeps its own.
pub fn leave_to_another_tab() { _ = Storage.set(:tab, overtaken_key, "yes") }
