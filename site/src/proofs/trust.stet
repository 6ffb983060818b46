// What it means for a recovery to trust nothing half-written. This is worded on the cells
// themselves, and uses none of the firmware's helpers, so that a slip in one can't change it too.
import ../cell { erased }
import ../device { Device, Page, Write, close_slot, commit_slot }
import ../recovery { Recovery }
import ./recovering { were_read }

// This holds before and after each step of a recovery, whichever flushes are skipped.
pub spec fn trusts_only_whole_records(recovery: Recovery, device: Device) -> Bool {
  journal = device.flash.journal
  recovery.page <= journal.size
    and (every passed in 0..recovery.page { may_be_passed(journal[passed]) })
    and if journal.get(recovery.page) is some(page) {
      has_read_truly(recovery, page)
        and every write in device.cache { may_be_written(write, recovery) }
    }
}

// A torn close mark doesn't close a page, and a torn record doesn't leave one blank.
spec fn may_be_passed(page: Page) -> Bool {
  page.cells[close_slot].read() == :close or every cell in page.cells { cell == erased }
}

// RAM has the page's whole records, and the plan is a redo just if the commit mark is whole.
spec fn has_read_truly(recovery: Recovery, page: Page) -> Bool {
  match recovery.next {
    none | some(:inspect | :read) => true
    some(:decide) => were_read(page, recovery.records)
    else => were_read(page, recovery.records)
      and recovery.remedy == if page.cells[commit_slot].read() == :commit { :redo } else { :undo }
  }
}

spec fn may_be_written(write: Write, recovery: Recovery) -> Bool {
  match write {
    :journal(page, slot, content) =>
      page == recovery.page and slot == close_slot and content == :close
    :setting(setting, value) => any record in recovery.records {
      setting == record.setting
        and value == if recovery.remedy == :redo { record.after } else { record.before }
    }
    :erase(_, _, _) => false
  }
}
