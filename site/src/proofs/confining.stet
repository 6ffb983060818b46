// Recovery makes up no value. Whichever flushes are skipped, it leaves each setting as it was found
// or as a record restores it. A cut can add a torn value to those only if recovery skips its flush.
import ../cell { Record, max_settings }
import ../device { Device, Fate, Flash, Page, Write, close_slot, torn_value }
import ../procedure { Procedure }
import ../recovery { Recovery, remedy_for, restored_value }
import ../script { Change, Values, max_changes }
import ../terminal { Terminal }
import ./alike { after_recovery_step }
import ./hardware { is_flushed, may_follow, writes_leave }
import ./recovering { leaves_no_work }
import ./replaying { after_step, after_steps, every_recovery_ends }
import ./trust { trusts_only_whole_records }

// The values that each setting may end with, and whether those allow for a torn restore.
pub data Limits { possible: Set<Change>, may_tear: Bool }

pub spec fn is_among(values: Values, possible: Set<Change>) -> Bool {
  every setting in 0..max_settings { possible.has(Change { setting, value: values[setting] }) }
}

pub spec fn may_restore(limits: Limits, setting: Int, value: u32) -> Bool {
  0 <= setting < max_settings
    and limits.possible.has(Change { setting, value })
    and (not limits.may_tear or limits.possible.has(Change { setting, value: torn_value(value) }))
}

// The record that recovery would restore from this slot.
pub spec fn open_record(page: Page, slot: Int) -> Record? {
  if not page.is_closed() and page.cells.get(slot)?.read() is some(:record(record)) {
    record
  } else {
    none
  }
}

pub spec fn restores_only(flash: Flash, limits: Limits) -> Bool {
  every at in 0..flash.journal.size {
    every slot in 0..max_changes {
      if open_record(flash.journal[at], slot) is some(record) {
        may_restore(limits, record.setting, restored_value(record, remedy_for(flash.journal[at])))
      }
    }
  }
}

// A record is going to overwrite the setting, so it doesn't matter what it holds now.
spec fn awaits_a_record(setting: Int, recovery: Recovery, flash: Flash) -> Bool {
  any at in 0..flash.journal.size {
    not (at == recovery.page and recovery.next is some(:close | :flush_close))
      and has_record_of(flash.journal[at], setting)
  }
}

spec fn has_record_of(page: Page, setting: Int) -> Bool {
  any slot in 0..max_changes { open_record(page, slot)?.setting == setting }
}

spec fn is_written(cache: [Write], setting: Int) -> Bool {
  any write in cache { write is :setting(written, _) and written == setting }
}

spec fn has_restored(recovery: Recovery, cache: [Write], count: Int) -> Bool {
  every at in 0..recovery.records.size {
    at >= count or is_written(cache, recovery.records[at].setting)
  }
}

// What's true before each step of a recovery.
spec fn stays_within(
  limits: Limits,
  recovery: Recovery,
  device: Device,
  procedure: Procedure,
) -> Bool {
  (flash, cache, flushes) = (device.flash, device.cache, not procedure.skips(:restored))
  restores_only(flash, limits)
    and (every setting in 0..max_settings {
      limits.possible.has(Change { setting, value: flash.settings[setting] })
        or (flushes and awaits_a_record(setting, recovery, flash))
    })
    and match recovery.next {
      some(:restore(at)) => has_restored(recovery, cache, at)
      some(:flush_restored) => has_restored(recovery, cache, max_changes)
      some(:close | :flush_close) => not flushes
        or every write in cache { write is not :setting(_, _) }
      else => true
    }
}

pub spec fn is_confined(terminal: Terminal, limits: Limits) -> Bool {
  opaque
  terminal.memory is :recovering(recovery)
    and stays_within(limits, recovery, terminal.device, terminal.procedure)
}

spec fn is_recovering(recovery: Recovery, device: Device) -> Bool {
  leaves_no_work(recovery, device) and trusts_only_whole_records(recovery, device)
}

pub proof fn starts_confined(cut: Terminal, limits: Limits) {
  require cut.memory == :recovering(Recovery())
  require is_among(cut.device.flash.settings, limits.possible)
    and restores_only(cut.device.flash, limits)
  claim is_confined(cut, limits)
}

// Recovery's writes change no record, and only close a page that it has restored.
proof fn records_stay(limits: Limits, recovery: Recovery, device: Device, now: Flash) {
  require leaves_no_work(recovery, device) and restores_only(device.flash, limits)
  require may_follow(device.flash, device.cache, now)
  claim restores_only(now, limits)
  claim every at in 0..now.journal.size {
    now.journal[at] == device.flash.journal[at]
      or (at == recovery.page and recovery.next is some(:flush_close))
  }

  prove every at in 0..now.journal.size {
    now.journal[at] == device.flash.journal[at]
      or (at == recovery.page and recovery.next is some(:flush_close))
  }

  if recovery.next is some(:flush_close) {
    spec (was, page) = (device.flash.journal[recovery.page], now.journal[recovery.page])
    prove every slot in 0..close_slot { page.cells[slot] == was.cells[slot] }
    prove every slot in 0..max_changes {
      open_record(page, slot) is none or open_record(page, slot) == open_record(was, slot)
    }
  }
}

// Each setting that it writes is from a record on its page.
proof fn writes_are_within(limits: Limits, recovery: Recovery, device: Device) {
  require is_recovering(recovery, device) and restores_only(device.flash, limits)
  claim every write in device.cache {
    if write is :setting(setting, value) {
      may_restore(limits, setting, value)
        and has_record_of(device.flash.journal[recovery.page], setting)
    }
  }

  if recovery.next is some(:restore(_) | :flush_restored | :close | :flush_close) {
    spec page = device.flash.journal[recovery.page]
    prove (recovery.remedy == :redo) == page.is_committed()
    prove every record in recovery.records {
      any slot in 0..max_changes { open_record(page, slot) == record }
    }

    prove every record in recovery.records {
      may_restore(limits, record.setting, restored_value(record, remedy_for(page)))
        and has_record_of(page, record.setting)
    }
  }
}

// A flush leaves each setting that was written with a value that it may have.
proof fn a_flush_is_within(limits: Limits, device: Device, now: Flash) {
  require is_flushed(device, now)
  require every write in device.cache {
    if write is :setting(setting, value) { may_restore(limits, setting, value) }
  }

  claim every setting in 0..max_settings {
    limits.possible.has(Change { setting, value: now.settings[setting] })
      or (now.settings[setting] == device.flash.settings[setting]
        and not is_written(device.cache, setting))
  }
}

proof fn a_recovery_step_stays_within(
  limits: Limits,
  recovery: Recovery,
  device: Device,
  procedure: Procedure,
) {
  require is_recovering(recovery, device) and stays_within(limits, recovery, device, procedure)

  spec next = after_recovery_step(recovery, device, procedure)
  claim stays_within(limits, next.0, next.1, procedure)

  if recovery.next is some(:flush_close)
      or (recovery.next is some(:flush_restored) and not procedure.skips(:restored)) {
    records_stay(limits, recovery, device, next.1.flash)
    writes_are_within(limits, recovery, device)
    a_flush_is_within(limits, device, next.1.flash)

    prove every slot in 0..max_changes {
      if open_record(device.flash.journal[recovery.page], slot) is some(record) {
        recovery.records.has(record)
      }
    }

    prove every setting in 0..max_settings {
      if recovery.next is some(:flush_restored)
          and has_record_of(device.flash.journal[recovery.page], setting) {
        is_written(device.cache, setting)
      }
    }
  }
}

pub proof fn steps_stay_confined(start: Terminal, limits: Limits, count: Int) {
  require is_confined(start, limits)
  claim is_confined(after_steps(start, count), limits)

  if count > 0 {
    steps_stay_confined(start, limits, count - 1)
    a_step_stays_confined(after_steps(start, count - 1), limits)
  }
}

proof fn a_step_stays_confined(terminal: Terminal, limits: Limits) {
  require is_confined(terminal, limits)
  claim is_confined(after_step(terminal), limits)

  if terminal.memory is :recovering(recovery) {
    a_recovery_step_stays_within(limits, recovery, terminal.device, terminal.procedure)
  }
}

pub proof fn a_cut_stays_confined(terminal: Terminal, limits: Limits, fates: [Fate]) {
  require is_confined(terminal, limits)
    and (limits.may_tear or not terminal.procedure.skips(:restored))
  claim is_confined(terminal.after_cut(fates), limits)

  writes_leave(terminal.device, fates, 0, terminal.device.cache.size)
  if terminal.memory is :recovering(recovery) {
    records_stay(limits, recovery, terminal.device, terminal.after_cut(fates).device.flash)
    writes_are_within(limits, recovery, terminal.device)
  }
}

// By then no page is open, so no setting awaits a record.
pub proof fn ends_confined(terminal: Terminal, limits: Limits) {
  require is_confined(terminal, limits)
  claim is_among(
    after_steps(terminal, terminal.steps_left()).device.flash.settings,
    limits.possible,
  )

  steps_stay_confined(terminal, limits, terminal.steps_left())
  every_recovery_ends(terminal, terminal.steps_left())
}
