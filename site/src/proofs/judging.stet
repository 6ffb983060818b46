// What the page's two ticks mean. These are worded on the script's updates, and share no helper
// with `judge`.
import ../cell { max_settings }
import ../script { Change, Script, Values, is_wholly_applied }
import ../verdict { Promise }

// Storage could have come to this with each of the first `count` updates wholly applied or absent.
pub spec fn is_whole_or_absent(script: Script, count: Int, stored: Values) -> Bool {
  require 0 <= count <= script.updates.size

  if count == 0 { return stored == script.states[0] }
  is_whole_or_absent(script, count - 1, stored) or any before: Values {
    is_whole_or_absent(script, count - 1, before)
      and is_wholly_applied(script.updates[count - 1], before, stored)
  }
}

// One of the first `count` updates would leave this if it got only part of the way.
pub spec fn may_be_half_applied(script: Script, count: Int, stored: Values) -> Bool {
  require 0 <= count <= script.updates.size

  any at in 0..count {
    (before, after) = (script.states[at], script.states[at + 1])
    stored != before and stored != after and every setting in 0..max_settings {
      stored[setting] == before[setting] or stored[setting] == after[setting]
    }
  }
}

// Each setting that an acknowledged update changed is as those updates left it, unless it has the
// value that a later update gives it.
pub spec fn acknowledged_values_survive(script: Script, promise: Promise, stored: Values) -> Bool {
  require promise.offered <= script.updates.size

  every at in 0..promise.acknowledged {
    every change in script.updates[at].changes {
      setting = change.setting
      stored[setting] == script.states[promise.acknowledged][setting]
        or any later in promise.acknowledged..promise.offered {
          script.updates[later].changes.has(Change { setting, value: stored[setting] })
        }
    }
  }
}

pub proof fn the_first_updates_are_whole(script: Script, applied: Int, count: Int) {
  require 0 <= applied <= count <= script.updates.size
  claim is_whole_or_absent(script, count, script.states[applied])

  if count > 0 {
    the_first_updates_are_whole(script, min(applied, count - 1), count - 1)
  }
}
