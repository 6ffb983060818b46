// Judges what recovery has left in storage, as the host would. It never looks at the journal.
import ./cell { Setting, max_settings }
import ./proofs/judging {
  acknowledged_values_survive, is_whole_or_absent, may_be_half_applied, the_first_updates_are_whole,
}
import ./script { Script, Values, is_wholly_applied }
import ./terminal { Terminal }

// What the host knows: how many updates it has offered, and how many it was told are saved. It
// offers an update only once the one before is saved.
pub data Promise { offered: Size, acknowledged: Size }
  where acknowledged <= offered <= acknowledged + 1

pub fn promise_of(terminal: Terminal) -> Promise {
  Promise { offered: terminal.current + 1, acknowledged: terminal.acknowledged }
}

// When an update puts an old value back, half of it can leave just what losing an earlier one
// would. Something has failed then, but it's unclear which rule.
pub type Tick = kept | broken | unclear

// Whether each update is whole or absent, and whether every acknowledged one survives.
pub data Verdict { whole: Tick, survival: Tick }

pub fn Verdict.is_sound(self) -> Bool { @whole == :kept and @survival == :kept }

// The three ways that a recovery can fail. A worse one has a higher severity.
pub table FailureKind  | severity: Int {
  lost                 | 1
  lost_or_half_applied | 2
  half_applied         | 3
}

// A failure in which every update is whole or absent can only be the loss of an acknowledged one.
pub fn Verdict.failure_kind(self) -> FailureKind? {
  if @is_sound() { return none }
  match @whole {
    :kept => :lost
    :unclear => :lost_or_half_applied
    :broken => :half_applied
  }
}

// A sound verdict is milder than any failure.
pub fn Verdict.severity(self) -> Int { @failure_kind()?.severity else 0 }

// The verdict that the page shows for a terminal that has recovered.
pub fn verdict_on(terminal: Terminal) -> Verdict {
  claim never panics
  claim terminates
  spec promise = Promise { offered: terminal.current + 1, acknowledged: terminal.acknowledged }
  claim result == judge(terminal.script, promise, terminal.device.flash.settings)
  claim if terminal.procedure.is_full() and terminal.is_recovered() { result.is_sound() }

  judge(terminal.script, promise_of(terminal), terminal.device.flash.settings)
}

pub fn judge(script: Script, promise: Promise, stored: Values) -> Verdict {
  require promise.offered < script.states.size
  claim never panics
  claim result.is_sound()
    == any count in promise.acknowledged..=promise.offered { stored == script.states[count] }

  // A rule is called broken just when the values show that it is.
  claim (result.whole == :broken) == not is_whole_or_absent(script, promise.offered, stored) by {
    the_first_updates_are_whole(script, promise.acknowledged, promise.offered)
  }

  claim (result.survival == :broken) == not acknowledged_values_survive(script, promise, stored)

  // A failure is never put down to one cause, where the values could as well come from the other.
  claim if not result.is_sound() and result.whole != :broken {
    (result.whole == :unclear) == may_be_half_applied(script, promise.offered, stored)
  }

  claim if not result.is_sound() and result.survival != :broken {
    (result.survival == :unclear) == is_whole_or_absent(script, promise.offered, stored)
  }

  claim if promise.acknowledged == 0 { result.survival == :kept }

  if allowed_states(script, promise).has(stored) {
    return Verdict { whole: :kept, survival: :kept }
  }

  // If every update is whole or absent and the host is still let down, one of the absent ones was
  // acknowledged.
  may_be_whole = states_of_any_updates(script, promise.offered).has(stored)
  Verdict {
    whole: tick(may_be_whole, is_partway(script, promise.offered, stored)),
    survival: tick(has_acknowledged_values(script, promise, stored), may_be_whole),
  }
}

table tick(may_hold: Bool, may_be_broken: Bool) -> Tick {
  false | _     => :broken
  true  | true  => :unclear
  true  | false => :kept
}

// A setting that differs from the nearest allowed state.
pub data Difference { setting: Setting, found: u32, wanted: u32 }

pub fn differences(script: Script, promise: Promise, stored: Values) -> List<Difference> {
  require promise.offered < script.states.size
  claim never panics
  claim result.is_empty() == judge(script, promise, stored).is_sound()
  claim any count in promise.acknowledged..=promise.offered {
    lists_differences(result, stored, script.states[count])
  }

  candidates = allowed_states(script, promise).map(state => compare(stored, state))
  candidates.min_by(found => found.size) else panic("some state is always allowed")
}

spec fn lists_differences(listed: [Difference], stored: Values, state: Values) -> Bool {
  (every wrong in listed {
    wrong.found == stored[wrong.setting]
      and wrong.wanted == state[wrong.setting]
      and wrong.found != wrong.wanted
  })
    and every setting in 0..max_settings {
      stored[setting] == state[setting] or any wrong in listed { wrong.setting == setting }
    }
}

fn compare(stored: Values, state: Values) -> List<Difference> {
  claim lists_differences(result, stored, state)

  var found = List<Difference>()
  for setting in 0..max_settings {
    if stored[setting] == state[setting] { continue }
    found.push(Difference { setting, found: stored[setting], wanted: state[setting] })
  }

  found
}

// The result of the acknowledged updates, and of those and any that is under way.
fn allowed_states(script: Script, promise: Promise) -> [Values] {
  script.states[promise.acknowledged..promise.offered + 1]
}

// What storage would hold after each selection of whole updates from the first `count`.
fn states_of_any_updates(script: Script, count: Size) -> List<Values> {
  require count <= script.updates.size
  claim every stored: Values {
    result.has(stored) == is_whole_or_absent(script, count, stored)
  }

  var states: List<Values> = [script.states[0]]
  for at, update in script.updates[..count] {
    invariant every stored: Values { states.has(stored) == is_whole_or_absent(script, at, stored) }
    invariant states.size <= 1 << at

    prove every before: Values, after: Values {
      is_wholly_applied(update, before, after) == (after == update.applied_to(before))
    }

    states.append(states.map(state => update.applied_to(state)))
  }

  states
}

// Storage has some of one update's new values, and otherwise what it held before that update.
fn is_partway(script: Script, count: Size, stored: Values) -> Bool {
  require count <= script.updates.size
  claim result == may_be_half_applied(script, count, stored)

  for at in 0..count {
    made = compare(stored, script.states[at])
    missing = compare(stored, script.states[at + 1])
    if made.is_empty() or missing.is_empty() { continue }
    if made.all(change => change.found == script.states[at + 1][change.setting]) { return true }
  }

  false
}

// Each setting that an acknowledged update changed has the promised value, or a newer one.
fn has_acknowledged_values(script: Script, promise: Promise, stored: Values) -> Bool {
  require promise.offered < script.states.size
  claim result == acknowledged_values_survive(script, promise, stored)

  states = allowed_states(script, promise)
  script.updates[..promise.acknowledged].all(update => {
    update.changes.all(
      change => states.any(state => state[change.setting] == stored[change.setting])
    )
  })
}
