// What could still come of a cut, once its first few writes have met their fates. It lets a search
// pass over whole branches, and is what makes a long cache searchable.
import ./cell { Cell, Content, Record, max_settings }
import ./device { Fate, Flash, Slot, Write, close_slot, commit_slot, torn_value }
import ./proofs/confining { Limits, is_among, open_record, restores_only }
import ./proofs/hardware { may_be_left, may_follow, may_leave, writes_leave }
import ./proofs/sweeping {
  a_cut_within_limits_is_no_worse, is_mix, is_ruled_out, no_mix_is_worse, passes_through,
}
import ./recovery { Remedy, remedy_for, restored_value }
import ./script { Change, Values, max_changes }
import ./terminal { Terminal }
import ./verdict { Verdict, judge, promise_of }

// The fates of fewer writes than this are quicker to try than to rule out.
const min_writes_to_rule_out = 3

// Whether the recovery from a cut is left to finish, or is cut too.
pub type CutCount = one_cut | two_cuts

// The fates of the first writes in the cache, and flash as those leave it.
pub data Branch { fates: List<Fate>, flash: Flash }

pub fn Branch.new(terminal: Terminal) -> Branch {
  Branch { fates: [], flash: terminal.device.flash }
}

// Whether any fates for the other writes could end worse than `shown`. It may say yes where nothing
// is worse, which only costs time.
pub fn Branch.may_end_worse(self, terminal: Terminal, shown: Verdict, cuts: CutCount) -> Bool {
  require @fates.size <= terminal.device.cache.size
  claim result or every fates: List<Fate> {
    if passes_through(self, terminal, fates) {
      is_ruled_out(terminal.after_cut(fates), shown, cuts)
    }
  }

  waiting = terminal.device.cache[@fates.size..]
  if waiting.size < min_writes_to_rule_out { return true }

  // Recovery mends its own torn writes, unless it closes a page without flushing them.
  may_tear = cuts == :two_cuts and terminal.procedure.skips(:restored)
  possible = possible_values(@flash, waiting, may_tear)
  if has_worse_mix(terminal, possible.keys(), @flash.settings, shown) { return true }

  spec limits = Limits { possible, may_tear }
  prove no_mix_is_worse(terminal, limits, shown)
  prove every fates: List<Fate> {
    if passes_through(self, terminal, fates) {
      is_ruled_out(terminal.after_cut(fates), shown, cuts)
    }
  } by {
    writes_leave(terminal.device, fates, @fates.size, terminal.device.cache.size)
    a_cut_within_limits_is_no_worse(terminal.after_cut(fates), limits, shown)
  }

  false
}

// Each value that a setting could be left with: its own, a waiting one or one that's restored.
fn possible_values(flash: Flash, waiting: [Write], may_tear: Bool) -> Set<Change> {
  claim every now: Flash {
    if may_be_left(flash, waiting, now) {
      is_among(now.settings, result) and restores_only(now, Limits { possible: result, may_tear })
    }
  }

  var possible =
    List.filled_by(max_settings, setting => Change { setting, value: flash.settings[setting] })
  written = waiting.filter_map(change_made_by)
  possible.extend(written)
  possible.append(written.map(torn))
  for page in 0..flash.journal.size {
    invariant every now: Flash {
      if may_be_left(flash, waiting, now) {
        (every setting in 0..max_settings {
          possible.has(Change { setting, value: now.settings[setting] })
        })
          and every earlier in 0..page {
            every slot in 0..max_changes {
              if open_record(now.journal[earlier], slot) is some(record) {
                change = restoring(record, remedy_for(now.journal[earlier]))
                possible.has(change) and (not may_tear or possible.has(torn(change)))
              }
            }
          }
      }
    }

    restored = restorable(flash, waiting, page)
    possible.extend(restored)
    if may_tear { possible.append(restored.map(torn)) }
  }

  Set.of(possible)
}

fn change_made_by(write: Write) -> Change? {
  if write is :setting(setting, value) { Change { setting, value } } else { none }
}

fn torn(change: Change) -> Change { Change { ..change, value: torn_value(change.value) } }

fn restoring(record: Record, remedy: Remedy) -> Change {
  Change { setting: record.setting, value: restored_value(record, remedy) }
}

// All that recovery could write from this page.
fn restorable(flash: Flash, waiting: [Write], page: Size) -> List<Change> {
  require page < flash.journal.size
  claim every now: Flash {
    every slot in 0..max_changes {
      if may_follow(flash, waiting, now) and open_record(now.journal[page], slot) is some(record) {
        result.has(restoring(record, remedy_for(now.journal[page])))
      }
    }
  }

  if readings(flash, waiting, page, close_slot).all(mark => mark == :close) { return [] }
  marks = readings(flash, waiting, page, commit_slot)
  (may_redo, may_undo) = (marks.any(mark => mark == :commit), marks.any(mark => mark != :commit))
  var changes = List<Change>()
  for slot in 0..max_changes {
    invariant every now: Flash {
      every earlier in 0..slot {
        if may_follow(flash, waiting, now)
            and open_record(now.journal[page], earlier) is some(record) {
          changes.has(restoring(record, remedy_for(now.journal[page])))
        }
      }
    }

    records = readings(flash, waiting, page, slot).filter_map(record_in)
    if may_redo {
      changes.append(records.map(record => restoring(record, :redo)))
    }

    if may_undo {
      changes.append(records.map(record => restoring(record, :undo)))
    }
  }

  changes
}

fn record_in(reading: Content?) -> Record? {
  if reading is some(:record(record)) { record } else { none }
}

// All that a cell could be read as after the cut.
fn readings(flash: Flash, waiting: [Write], page: Size, slot: Slot) -> List<Content?> {
  require page < flash.journal.size
  claim every now: Flash {
    if may_follow(flash, waiting, now) { result.has(now.journal[page].cells[slot].read()) }
  }

  var found: List<Content?> = [flash.journal[page].cells[slot].read()]
  for at, write in waiting {
    invariant found.has(flash.journal[page].cells[slot].read())
    invariant every earlier in waiting[..at] {
      every cell: Cell {
        if may_leave(earlier, page, slot, cell) { found.has(cell.read()) }
      }
    }

    match write {
      :journal(its_page, its_slot, content) if its_page == page and its_slot == slot => {
        found.push(none)
        found.push(content)
      }
      :erase(its_page, its_slot, _) if its_page == page and its_slot == slot => found.push(none)
      else => {}
    }
  }

  found
}

// Tries `stored` with any of the changes made to it. Five updates have only 32 mixes that aren't
// half applied, so this never goes on for long.
fn has_worse_mix(terminal: Terminal, changes: [Change], stored: Values, shown: Verdict) -> Bool {
  claim result or every mix: Values {
    if is_mix(mix, stored, changes) { not is_worse(terminal, mix, shown) }
  }

  if is_worse(terminal, stored, shown) { return true }
  var mixes: List<Values> = [stored]
  for at, change in changes {
    invariant every mix in mixes { not is_worse(terminal, mix, shown) }
    invariant every mix: Values {
      if is_mix(mix, stored, changes[..at]) { mixes.has(mix) }
    }

    unchanged = Change { ..change, value: stored[change.setting] }
    if change == unchanged { continue }
    prove every mix: Values {
      if is_mix(mix, stored, changes[..at + 1]) {
        mixes.has(mix)
          or (mixes.has(changed(mix, unchanged))
            and mix == changed(changed(mix, unchanged), change))
      }
    }

    added =
      mixes.filter(mix => mix[change.setting] == unchanged.value).map(mix => changed(mix, change))
    if added.any(mix => is_worse(terminal, mix, shown)) { return true }
    mixes.append(added)
  }

  false
}

fn changed(take values: Values, change: Change) -> Values {
  values[change.setting] = change.value
  values
}

fn is_worse(terminal: Terminal, stored: Values, shown: Verdict) -> Bool {
  judge(terminal.script, promise_of(terminal), stored).severity() > shown.severity()
}
