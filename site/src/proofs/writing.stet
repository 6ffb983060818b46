// What's true before each step of an update once it has its page, under the full procedure.
import ../cell { Record, max_settings }
import ../device { Device, Flash, Page, Write, close_slot, commit_slot }
import ../procedure { Order }
import ../script { max_changes }
import ../writer { Writer }
import ./hardware { has_stores, holds, is_flushed, stores_land }
import ./safety {
  Goal, is_accurate, is_closing, is_journaling, is_only_mark, is_recorded, is_recoverable, is_safe,
  others_are_unchanged, page_of, uses_only,
}
import ./stages

pub spec fn writer_is_on_track(goal: Goal, writer: Writer, device: Device, order: Order) -> Bool {
  (records, cache, settings) = (writer.records, device.cache, device.flash.settings)
  page = page_of(goal, device.flash)
  is_untouched = page.is_blank() and settings == goal.before
  is_unmarked = not page.is_committed() and not page.is_closed()
  is_marked = page.is_committed() and not page.is_closed()
  is_journaled = describes(goal, records) and has_records(page, records)

  may_journal = describes(goal, records) and is_untouched
  may_store = is_journaled and if order == :mark_first { is_marked } else { is_unmarked }
  may_mark = is_journaled and (order == :mark_first or settings == goal.after)
  may_close = is_marked and settings == goal.after

  is_recoverable(goal, device.flash) and uses_only(page, goal.record_count) and match writer.next {
    some(:receive) => writer.stale is none and is_untouched and cache.is_empty()
    some(:journal(at)) =>
      may_journal and at < records.size and has_record_writes(goal, cache, records, at)
    some(:flush(:records)) => may_journal and has_record_writes(goal, cache, records, records.size)
    some(:commit) => may_mark and is_unmarked and cache.is_empty()
    some(:flush(:commit)) => may_mark and is_unmarked and is_only_mark(goal, cache, commit_slot)
    some(:acknowledge) => may_mark and is_marked and cache.is_empty()
    some(:store(at)) =>
      may_store and at < records.size and has_stores(cache, records, at, goal.after)
    some(:flush(:settings)) => may_store and has_stores(cache, records, records.size, goal.after)
    some(:close) => may_close and cache.is_empty()
    some(:flush(:close)) => may_close and is_only_mark(goal, cache, close_slot)
    some(:erase_record(_) | :erase_commit | :erase_close | :flush_erased_close) => false
    some(:flush(:restored | :erased)) => false
    none => page.is_committed() and page.is_closed() and cache.is_empty()
  }
}

// Whether the step that acknowledges the update has been taken, whichever flushes are skipped.
pub spec fn has_answered(writer: Writer, order: Order) -> Bool {
  match writer.next {
    none | some(:close | :flush(:close | :restored)) => true
    some(:store(_) | :flush(:settings)) => order == :mark_first
    else => false
  }
}

// Whether the page has still to be erased, whichever flushes are skipped.
pub spec fn has_erasing_left(writer: Writer) -> Bool {
  match writer.next {
    some(:receive) => writer.stale is not none
    some(:erase_record(_) | :erase_commit | :flush(:erased)) => true
    some(:erase_close | :flush_erased_close) => true
    else => false
  }
}

// The records in RAM are accurate, and cover every setting that the update changes.
pub spec fn describes(goal: Goal, records: [Record]) -> Bool {
  records.size == goal.record_count
    and records.size <= max_changes
    and (every record in records { is_accurate(goal, record) })
    and every setting in 0..max_settings {
      goal.before[setting] == goal.after[setting]
        or any record in records { record.setting == setting }
    }
}

// The page has each of these records whole, and no others.
spec fn has_records(page: Page, records: [Record]) -> Bool {
  every slot in 0..max_changes {
    if slot < records.size {
      page.cells[slot].read() == :record(records[slot])
    } else {
      page.cells[slot].read() is none
    }
  }
}

// The cache holds just the journal writes for the first `count` records.
spec fn has_record_writes(goal: Goal, cache: [Write], records: [Record], count: Int) -> Bool {
  cache.size == count and count <= records.size and every at in 0..count {
    cache[at] is :journal(page, slot, :record(record))
      and page == goal.page
      and slot == at
      and record == records[at]
  }
}

// So the plug can be pulled before any step.
pub proof fn writer_is_safe(goal: Goal, writer: Writer, device: Device, order: Order) {
  require writer_is_on_track(goal, writer, device, order)
  claim is_safe(goal, device)

  match writer.next {
    some(:journal(_) | :flush(:records)) => prove is_journaling(goal, device)
    some(:flush(:commit)) => {
      each_setting_is_recorded(page_of(goal, device.flash), writer.records)
    }
    some(:store(_) | :flush(:settings)) => {
      each_setting_is_recorded(page_of(goal, device.flash), writer.records)
    }
    some(:flush(:close)) => prove is_closing(goal, device)
    else => {}
  }
}

proof fn each_setting_is_recorded(page: Page, records: [Record]) {
  require has_records(page, records) and records.size <= max_changes
  claim every record in records { is_recorded(page, record.setting) }
}

// Each flush establishes what the step after it relies on.
pub proof fn flush_does_its_job(
  goal: Goal,
  writer: Writer,
  device: Device,
  order: Order,
  now: Flash,
) {
  require writer_is_on_track(goal, writer, device, order) and is_flushed(device, now)

  spec (was, page) = (page_of(goal, device.flash), page_of(goal, now))
  claim is_recoverable(goal, now) and others_are_unchanged(goal, device.flash, now)
  claim uses_only(page, goal.record_count)
  claim match writer.next {
    some(:flush(:records)) =>
      has_records(page, writer.records) and not page.is_committed() and not page.is_closed()
    some(:flush(:commit)) => has_records(page, writer.records)
      and page.is_committed()
      and not page.is_closed()
      and now.settings == device.flash.settings
    some(:flush(:settings)) => page == was and now.settings == goal.after
    some(:flush(:close)) => page.is_committed() and page.is_closed()
    else => true
  }

  writer_is_safe(goal, writer, device, order)
  stages.stays_recoverable(goal, device, now)
  match writer.next {
    some(:flush(:records)) => records_land(goal, writer.records, device, now)
    some(:flush(:commit)) => {
      stages.committing_is_safe(goal, device, now)
      prove has_records(page, writer.records)
    }
    some(:flush(:settings)) => {
      stages.storing_is_safe(goal, device, now)
      stores_land(device, writer.records, goal.after, now)
    }
    some(:flush(:close)) => stages.closing_is_safe(goal, device, now)
    else => {}
  }
}

proof fn records_land(goal: Goal, records: [Record], device: Device, now: Flash) {
  require 0 <= goal.page < device.flash.journal.size and page_of(goal, device.flash).is_blank()
  require has_record_writes(goal, device.cache, records, records.size) and is_flushed(device, now)
  claim has_records(page_of(goal, now), records) and uses_only(page_of(goal, now), records.size)

  prove every at in 0..records.size { holds(now, device.cache[at]) }
}
