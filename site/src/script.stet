// A script is some settings, and the updates that a host sends to change them.
import ./cell { Setting, max_settings }

pub const max_changes = 4
pub const max_updates = 5

// A value for each setting. Those that the script doesn't name stay at zero.
pub type Values = [u32; max_settings]

pub data Change { setting: Setting, value: u32 }
pub type Refusal = too_many_changes | changed_twice

// Changes that belong together, so that storage must end up with all of them or none.
pub type Update { pub readonly title: Text, pub readonly changes: List<Change> }
  claim @changes.size <= max_changes
  claim every later in 0..@changes.size {
    every earlier in 0..later { @changes[earlier].setting != @changes[later].setting }
  }

pub fn Update.new(title: Str) -> Update { Update { title, changes: [] } }

pub fn Update.add(edit self, change: Change) {
  claim @changes == if succeeds { old @changes + [change] } else { old @changes }

  if @changes.any(other => other.setting == change.setting) { fail Refusal.changed_twice }
  if @changes.size == max_changes { fail Refusal.too_many_changes }
  @changes.push(change)
}

pub fn Update.applied_to(self, before: Values) -> Values {
  claim is_wholly_applied(self, before, result)

  var after = before
  for change in @changes { after[change.setting] = change.value }
  after
}

// Every change was made, and nothing else was touched.
pub spec fn is_wholly_applied(update: Update, before: Values, after: Values) -> Bool {
  (every change in update.changes { after[change.setting] == change.value })
    and every setting in 0..max_settings {
      after[setting] == before[setting]
        or any change in update.changes { change.setting == setting }
    }
}

pub type Script {
  pub readonly names: List<Text>,
  // Those whose starting value was written in hex. Only the page's wording reads this.
  pub readonly hex_settings: List<Setting>,
  pub readonly updates: List<Update>,
  // What storage should hold after no updates, after one, and so on.
  pub readonly states: List<Values>,
}
  claim 1 <= @updates.size <= max_updates and @states.size == @updates.size + 1
  claim every at in 0..@updates.size {
    is_wholly_applied(@updates[at], @states[at], @states[at + 1])
  }

pub fn Script.new(
  names: [Text],
  hex_settings: [Setting],
  initial: Values,
  updates: [Update],
) -> Script {
  require 1 <= updates.size <= max_updates
  claim result.updates == updates and result.states[0] == initial

  var states: List<Values> = [initial]
  for at, update in updates { states.push(update.applied_to(states[at])) }
  Script { names, hex_settings, updates, states }
}
