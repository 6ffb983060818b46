// What's true before each step of a recovery.
import ../cell { Record, max_settings }
import ../device { Device, Flash, Page, Write, close_slot }
import ../recovery { Recovery, needs_work, remedy_for }
import ../script { max_changes }
import ./hardware { has_stores, is_flushed, stores_land }
import ./safety {
  Goal, destination, is_accurate, is_only_mark, is_recoverable, is_safe, is_storing, page_of,
}
import ./stages

// This holds whichever flushes are skipped: a page that recovery has passed needs no more work.
pub spec fn leaves_no_work(recovery: Recovery, device: Device) -> Bool {
  (journal, cache) = (device.flash.journal, device.cache)
  recovery.page <= journal.size
    and (every page in 0..recovery.page { not needs_work(journal[page]) })
    and (recovery.next is none) == (recovery.page == journal.size)
    and (recovery.next is none | some(:inspect) or needs_work(journal[recovery.page]))
    and match recovery.next {
      none | some(:inspect | :read | :decide) => cache.is_empty()
      some(:flush_close) => cache.last() == :journal(recovery.page, close_slot, :close)
        and are_settings(cache[..cache.size - 1])
      else => are_settings(cache)
    }
}

pub spec fn are_settings(writes: [Write]) -> Bool {
  every write in writes { write is :setting(_, _) }
}

// Recovery is only turning pages, since none of them needs work.
pub spec fn is_idle(recovery: Recovery, device: Device) -> Bool {
  recovery.next is none | some(:inspect)
    and every page in device.flash.journal { not needs_work(page) }
}

// Under the full procedure, the only page with work to do is that of the update which was cut.
pub spec fn recovery_is_on_track(goal: Goal, recovery: Recovery, device: Device) -> Bool {
  (records, cache) = (recovery.records, device.cache)
  page = page_of(goal, device.flash)
  wanted = destination(goal, device.flash)
  is_open = recovery.page == goal.page and needs_work(page)
  is_read = is_open and were_read(page, records)
  may_restore = is_read and recovery.remedy == remedy_for(page)
  may_close = is_open and device.flash.settings == wanted

  is_recoverable(goal, device.flash)
    and (every record in records { is_accurate(goal, record) })
    and match recovery.next {
      none | some(:inspect) => cache.is_empty()
      some(:read) => is_open and cache.is_empty()
      some(:decide) => is_read and cache.is_empty()
      some(:restore(at)) =>
        may_restore and at < records.size and has_stores(cache, records, at, wanted)
      some(:flush_restored) => may_restore and has_stores(cache, records, records.size, wanted)
      some(:close) => may_close and cache.is_empty()
      some(:flush_close) => may_close and is_only_mark(goal, cache, close_slot)
    }
}

// These are the page's whole records, and nothing else.
pub spec fn were_read(page: Page, records: [Record]) -> Bool {
  (every record in records {
    any slot in 0..max_changes { page.cells[slot].read() == :record(record) }
  })
    and every slot in 0..max_changes {
      if page.cells[slot].read() is some(:record(record)) { records.has(record) }
    }
}

// So the plug can be pulled again before any step.
pub proof fn recovery_is_safe(goal: Goal, recovery: Recovery, device: Device) {
  require recovery_is_on_track(goal, recovery, device)
  claim is_safe(goal, device)
  claim if recovery.next is some(:restore(_) | :flush_restored) { is_storing(goal, device) }
}

pub proof fn restoring_finishes_the_update(
  goal: Goal,
  recovery: Recovery,
  device: Device,
  now: Flash,
) {
  require recovery_is_on_track(goal, recovery, device) and recovery.next is some(:flush_restored)
  require is_flushed(device, now)
  claim page_of(goal, now) == page_of(goal, device.flash)
  claim now.settings == destination(goal, now)

  stages.storing_is_safe(goal, device, now)
  stores_land(device, recovery.records, destination(goal, device.flash), now)
  prove every setting in 0..max_settings {
    now.settings[setting] == destination(goal, now)[setting]
  }
}

pub proof fn closing_finishes_the_page(recovery: Recovery, device: Device, now: Flash) {
  require leaves_no_work(recovery, device) and recovery.next is some(:flush_close)
  require is_flushed(device, now)
  claim every page in 0..=recovery.page { not needs_work(now.journal[page]) }
}

// A page that needs no work is closed or blank, so none of the settings is waiting on a record.
pub proof fn finished_recovery_has_arrived(goal: Goal, recovery: Recovery, device: Device) {
  claim if recovery.next is none
      and recovery_is_on_track(goal, recovery, device)
      and leaves_no_work(recovery, device) {
    device.flash.settings == destination(goal, device.flash)
  }
}
