// What could still come of a cut, once its first few writes have met their fates. The sweep uses
// this to pass over fates that can't show it anything new.
import ./cell { Record, max_settings }
import ./device { Fate, Flash, Slot, Write, close_slot, commit_slot, torn_value }
import ./recovery { restored_value }
import ./script { Change, Values, max_changes }
import ./terminal { Terminal }
import ./verdict { Verdict, judge, promise_of }

// A cache of up to this many writes is quick to search in any order.
const max_short_cache = 8

// The fates of fewer writes than this are quicker to try than to rule out.
const min_writes_to_rule_out = 3

// The fates of the first writes in the cache, and flash as those leave it.
pub data Branch { fates: List<Fate>, flash: Flash }

pub fn Branch.new(terminal: Terminal) -> Branch {
  Branch { fates: [], flash: terminal.device.flash }
}

// One for each fate of the next write, unless it leaves just what another does.
pub fn Branch.forks(self, terminal: Terminal) -> List<Branch> {
  require @fates.size < terminal.device.cache.size

  cache = terminal.device.cache
  write = cache[@fates.size]

  // A lost setting can seem to be replaceable by a record far down a long cache, and only there
  // turn out not to be. So landing it comes first.
  lands_first = cache.size > max_short_cache and write is :setting(_, _)
  var forks = List<Branch>()
  for fate in if lands_first { [Fate.landed, :torn, :lost] } else { [Fate.lost, :torn, :landed] } {
    flash = @flash.after_write(write, fate)
    if forks.all(fork => fork.flash != flash) {
      forks.push(Branch { fates: @fates + [fate], flash })
    }
  }

  forks
}

// It's false only if no fates for the other writes end worse than `shown`, even with a second cut
// if `is_cut_twice`.
pub fn Branch.may_end_worse(self, terminal: Terminal, shown: Verdict, is_cut_twice: Bool) -> Bool {
  require @fates.size <= terminal.device.cache.size

  if shown.whole == :broken { return false }
  waiting = terminal.device.cache[@fates.size..]
  if waiting.size < min_writes_to_rule_out { return true }

  // Recovery mends its own torn writes, unless it closes a page without flushing them.
  may_tear = is_cut_twice and terminal.procedure.skips(:restored)
  possible = possible_values(@flash, waiting, may_tear)
  has_worse_mix(terminal, possible.keys(), @flash.settings, 0, shown)
}

// Each value that a setting could be left with: its own, a waiting one or one that's restored.
fn possible_values(flash: Flash, waiting: [Write], may_tear: Bool) -> Set<Change> {
  var possible = Set<Change>()
  for setting in 0..max_settings {
    _ = possible.add(Change { setting, value: flash.settings[setting] })
  }

  for write in waiting {
    :setting(setting, value) = write else continue
    _ = possible.add(Change { setting, value })
    _ = possible.add(Change { setting, value: torn_value(value) })
  }

  for page in 0..flash.journal.size {
    for change in restorable(flash, waiting, page) {
      _ = possible.add(change)
      if may_tear {
        _ = possible.add(Change { ..change, value: torn_value(change.value) })
      }
    }
  }

  possible
}

// All that recovery could write from this page.
fn restorable(flash: Flash, waiting: [Write], page: Size) -> List<Change> {
  require page < flash.journal.size

  if readings(flash, waiting, page, close_slot).all(mark => mark == :close) { return [] }
  marks = readings(flash, waiting, page, commit_slot)
  var changes = List<Change>()
  for slot in 0..max_changes {
    for reading in readings(flash, waiting, page, slot) {
      some(:entry(entry)) = reading else continue
      for mark in marks {
        changes.push(Change {
          setting: entry.setting,
          value: restored_value(entry, mark == :commit),
        })
      }
    }
  }

  changes
}

// All that a cell could be read as after the cut.
fn readings(flash: Flash, waiting: [Write], page: Size, slot: Slot) -> List<Record?> {
  require page < flash.journal.size

  var found: List<Record?> = [flash.journal[page].cells[slot].read()]
  for write in waiting {
    match write {
      :journal(its_page, its_slot, record) if its_page == page and its_slot == slot => {
        found.push(none)
        found.push(record)
      }
      :erase(its_page, its_slot, _) if its_page == page and its_slot == slot => found.push(none)
      else => {}
    }
  }

  found
}

// Tries each possible value for the settings from `setting` on. Five updates have only 32 mixes
// that aren't half applied, so this never goes on for long.
fn has_worse_mix(
  terminal: Terminal,
  possible: [Change],
  stored: Values,
  setting: Size,
  shown: Verdict,
) -> Bool {
  if setting >= max_settings {
    return judge(terminal.script, promise_of(terminal), stored).severity() > shown.severity()
  }

  for change in possible {
    if change.setting != setting { continue }
    var mix = stored
    mix[setting] = change.value
    if has_worse_mix(terminal, possible, mix, setting + 1, shown) { return true }
  }

  false
}
