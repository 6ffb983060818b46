// Judges what recovery has left in storage, as the host would. It never looks at the journal.
import ./cell { Setting, max_settings }
import ./script { Script, Values }
import ./terminal { Terminal }

// What the host knows: how many updates it has offered, and how many it was told are saved.
pub data Promise { offered: Size, acknowledged: Size } where acknowledged <= offered

pub fn promise_of(terminal: Terminal) -> Promise {
  Promise { offered: terminal.current + 1, acknowledged: terminal.acknowledged }
}

pub data Verdict { is_whole: Bool, keeps_acknowledged: Bool }

pub fn Verdict.is_sound(self) -> Bool { @is_whole and @keeps_acknowledged }

pub fn judge(script: Script, promise: Promise, stored: Values) -> Verdict {
  require promise.offered < script.states.size
  claim result.is_sound()
    == any count in promise.acknowledged..=promise.offered { stored == script.states[count] }

  if acceptable_states(script, promise).has(stored) {
    return Verdict { is_whole: true, keeps_acknowledged: true }
  }

  // If every update is whole or absent and the host is still let down, one of the absent ones was
  // acknowledged.
  is_whole = states_of_any_updates(script, promise.offered).has(stored)
  Verdict {
    is_whole,
    keeps_acknowledged: not is_whole and has_acknowledged_values(script, promise, stored),
  }
}

// A setting that differs from the nearest state that the host could accept.
pub data Difference { setting: Setting, found: u32, wanted: u32 }

pub fn differences(script: Script, promise: Promise, stored: Values) -> List<Difference> {
  candidates = acceptable_states(script, promise).map(state => compare(stored, state))
  candidates.min_by(found => found.size) else panic("some state is always acceptable")
}

fn compare(stored: Values, state: Values) -> List<Difference> {
  var found = List<Difference>()
  for setting in 0..max_settings {
    if stored[setting] == state[setting] { continue }
    found.push(Difference { setting, found: stored[setting], wanted: state[setting] })
  }

  found
}

fn acceptable_states(script: Script, promise: Promise) -> [Values] {
  script.states[promise.acknowledged..promise.offered + 1]
}

// What storage would hold after each selection of whole updates from the first `count`.
fn states_of_any_updates(script: Script, count: Size) -> List<Values> {
  var states: List<Values> = [script.states[0]]
  for update in script.updates[..count] {
    states.append(states.map(state => update.applied_to(state)))
  }

  states
}

// Each setting that an acknowledged update changed has the promised value, or a newer one.
fn has_acknowledged_values(script: Script, promise: Promise, stored: Values) -> Bool {
  states = acceptable_states(script, promise)
  changes = script.updates[..promise.acknowledged].flat_map(update => update.changes)
  changes.all(change => states.any(state => state[change.setting] == stored[change.setting]))
}
