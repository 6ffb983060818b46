// The firmware that runs when the power returns. It's never given the script, so all that it knows
// comes from flash.
import ./cell { Entry }
import ./device { Device, Page, close_slot }
import ./procedure { Procedure }

pub type Remedy = redo | undo

pub type Step =
  | inspect
  | read
  | decide
  | restore(entry: Size)
  | flush_restored
  | close
  | flush_close

// All of this is in RAM. `next` is none once the last page has been dealt with.
pub data Recovery {
  page: Size = 0,
  entries: List<Entry> = [],
  remedy: Remedy? = none,
  next: Step? = :inspect,
}

pub fn Recovery.step(edit self, edit device: Device, procedure: Procedure) {
  step = @next else return
  match step {
    :inspect => if needs_work(device.flash.journal[@page]) {
      @next = :read
    } else {
      @turn_page(device)
    }
    :read => {
      @entries = trusted_entries(device.flash.journal[@page])
      @next = :decide
    }
    :decide => {
      @remedy = remedy_for(device.flash.journal[@page])
      @restore_from(0)
    }
    :restore(at) => {
      entry = @entries[at]
      device.write(:setting(entry.setting, restored_value(entry, @remedy == :redo)))
      @restore_from(at + 1)
    }
    :flush_restored => {
      if not procedure.skips(:restored) { device.flush() }
      @next = :close
    }
    :close => {
      device.write(:journal(@page, close_slot, :close))
      @next = :flush_close
    }
    :flush_close => {
      device.flush()
      @turn_page(device)
    }
  }
}

// Runs a whole recovery, with no cut.
pub fn recover(edit device: Device, procedure: Procedure) {
  var recovery = Recovery {}
  while recovery.next is not none { recovery.step(edit device, procedure) }
}

pub fn needs_work(page: Page) -> Bool { not page.is_closed() and not page.is_blank() }

pub fn remedy_for(page: Page) -> Remedy {
  if page.is_committed() { :redo } else { :undo }
}

pub fn restored_value(entry: Entry, is_redo: Bool) -> u32 {
  if is_redo { entry.after } else { entry.before }
}

// The entries whose check holds.
pub fn trusted_entries(page: Page) -> List<Entry> {
  var entries = List<Entry>()
  for cell in page.cells {
    if cell.read() is some(:entry(entry)) { entries.push(entry) }
  }

  entries
}

fn Recovery.restore_from(edit self, at: Size) {
  @next = if at < @entries.size { :restore(at) } else { :flush_restored }
}

fn Recovery.turn_page(edit self, device: Device) {
  page = @page + 1
  self = Recovery { page, next: if page < device.flash.journal.size { :inspect } else { none } }
}
