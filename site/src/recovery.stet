// The firmware that runs when the power returns. It's never given the script, so all that it knows
// comes from flash.
import ./cell { Record }
import ./device { Device, Page, close_slot }
import ./procedure { Procedure }
import ./proofs/alike { records_in }
import ./proofs/ending { recovery_steps_left }
import ./proofs/erasing { restores_nothing, stays_quiet }
import ./proofs/recovering {
  closing_finishes_the_page, is_idle, leaves_no_work, recovery_is_on_track,
  restoring_finishes_the_update, were_read,
}
import ./proofs/safety { Goal, keeps_promise }
import ./proofs/trust { trusts_only_whole_records }
import ./script { max_changes }

pub type Remedy = redo | undo

pub type Step =
  | inspect
  | read
  | decide
  | restore(record: Size)
  | flush_restored
  | close
  | flush_close

// All of this is in RAM. `next` is none once the last page has been dealt with.
pub type Recovery {
  pub readonly page: Size = 0,
  pub readonly records: List<Record> = [],
  pub readonly remedy: Remedy? = none,
  pub readonly next: Step? = :inspect,
}
  claim @records.size <= max_changes
  claim if @next is some(:restore(at)) { at < @records.size and @remedy is not none }

pub fn Recovery.new() -> Recovery { Recovery {} }

pub spec fn Recovery.is_within(self, device: Device) -> Bool {
  @next is none or @page < device.flash.journal.size
}

pub fn Recovery.step(edit self, edit device: Device, procedure: Procedure) {
  proved require @is_within(device)
  claim never panics
  spec pages = old device.flash.journal.size
  claim device.flash.journal.size == pages and @is_within(device)
  claim device.cache.size <= old device.cache.size + (if old @next is none { 0 } else { 1 })
  claim if old @next is not none {
    recovery_steps_left(self, pages) < recovery_steps_left(old self, pages)
  }

  claim if leaves_no_work(old self, old device) { leaves_no_work(self, device) } by {
    if old @next is some(:flush_close) {
      // This flush can't be skipped, so the close mark has landed before the page is turned.
      closing_finishes_the_page(old self, old device, device.flash)
    }
  }

  claim every goal: Goal {
    if procedure.is_full() and recovery_is_on_track(goal, old self, old device) {
      recovery_is_on_track(goal, self, device)
        and keeps_promise(goal, old device.flash, device.flash)
    }
  } by {
    if old @next is some(:flush_restored) {
      restoring_finishes_the_update(goal, old self, old device, device.flash)
    }
  }

  claim if restores_nothing(old self, old device) {
    restores_nothing(self, device) and device.flash.settings == old device.flash.settings
  } by {
    if old @next is some(:flush_restored | :flush_close) { stays_quiet(old device, device.flash) }
  }

  claim if leaves_no_work(old self, old device)
      and trusts_only_whole_records(old self, old device) {
    trusts_only_whole_records(self, device)
  }

  // Whichever flushes are skipped, the only values that it writes are from records in its RAM, and
  // those only ever come from whole cells.
  claim every write in device.cache {
    (old device.cache).has(write) or write is :journal(_, _, :close) or any record in old @records {
      write == :setting(record.setting, record.before)
        or write == :setting(record.setting, record.after)
    }
  }

  claim @records == old @records
    or @records.is_empty()
    or (old @page < old device.flash.journal.size
      and were_read((old device).flash.journal[old @page], @records))

  // A recovery with nothing to do writes nothing.
  claim if is_idle(old self, old device) { device == old device and is_idle(self, device) }

  step = @next else return
  match step {
    :inspect => if needs_work(device.flash.journal[@page]) {
      @next = :read
    } else {
      @turn_page(device)
    }
    :read => {
      @records = trusted_records(device.flash.journal[@page])
      @next = :decide
    }
    :decide => {
      @remedy = remedy_for(device.flash.journal[@page])
      @restore_from(0)
    }
    :restore(at) => {
      record = @records[at]
      device.write(:setting(record.setting, restored_value(record, @decided_remedy())))
      @restore_from(at + 1)
    }
    :flush_restored => {
      if not procedure.skips(:restored) { device.flush() }
      @next = :close
    }
    :close => {
      device.write(:journal(@page, close_slot, :close))
      @next = :flush_close
    }
    :flush_close => {
      device.flush()
      @turn_page(device)
    }
  }
}

// All that recovery makes of a page. It can't tell a torn record from a blank one, and doesn't look
// at what a closed page holds.
pub data Work { records: List<Record>, remedy: Remedy }

pub fn work_on(page: Page) -> Work? {
  if needs_work(page) {
    Work { records: trusted_records(page), remedy: remedy_for(page) }
  } else {
    none
  }
}

pub fn needs_work(page: Page) -> Bool { not page.is_closed() and not page.is_blank() }

pub fn remedy_for(page: Page) -> Remedy {
  if page.is_committed() { :redo } else { :undo }
}

pub fn restored_value(record: Record, remedy: Remedy) -> u32 {
  match remedy {
    :redo => record.after
    :undo => record.before
  }
}

// The records whose check holds.
pub fn trusted_records(page: Page) -> List<Record> {
  claim were_read(page, result) and result.size <= max_changes
  claim result == records_in(page, max_changes)

  var records = List<Record>()
  for slot in 0..max_changes {
    invariant records == records_in(page, slot)

    if page.cells[slot].read() is some(:record(record)) { records.push(record) }
  }

  records
}

pub fn Recovery.decided_remedy(self) -> Remedy {
  @remedy else panic("nothing is restored before the remedy is decided")
}

fn Recovery.restore_from(edit self, at: Size) {
  proved require @remedy is not none

  @next = if at < @records.size { :restore(at) } else { :flush_restored }
}

fn Recovery.turn_page(edit self, device: Device) {
  page = @page + 1
  self = Recovery { page, next: if page < device.flash.journal.size { :inspect } else { none } }
}
