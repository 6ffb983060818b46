// Why the full procedure can be cut while it erases. The close mark hides the earlier update's
// records until they're gone, so recovery never finds one.
import ../cell { erased, max_settings }
import ../device { Device, Flash, Page, Write, close_slot, commit_slot, page_size }
import ../recovery { Recovery }
import ../script { max_changes }
import ../writer { Writer }
import ./hardware { holds, is_flushed, may_follow }
import ./safety { Goal, others_are_finished, others_are_unchanged, page_of, uses_only }
import ./writing { describes }

pub spec fn has_no_records(page: Page) -> Bool {
  every slot in 0..max_changes { page.cells[slot].read() is not some(:record(_)) }
}

// No page has a record that recovery would read.
pub spec fn is_spent(flash: Flash) -> Bool {
  every at in 0..flash.journal.size {
    flash.journal[at].is_closed() or has_no_records(flash.journal[at])
  }
}

// A close mark is only touched where there are no records for it to hide.
spec fn is_harmless(write: Write, flash: Flash) -> Bool {
  match write {
    :setting(_, _) => false
    :journal(page, slot, _) =>
      slot == close_slot and page < flash.journal.size and has_no_records(flash.journal[page])
    :erase(page, slot, _) =>
      slot != close_slot or (page < flash.journal.size and has_no_records(flash.journal[page]))
  }
}

pub spec fn is_quiet(device: Device) -> Bool {
  is_spent(device.flash) and every write in device.cache { is_harmless(write, device.flash) }
}

// Neither a flush nor a cut of a quiet device changes a setting, or uncovers a record.
pub proof fn stays_quiet(device: Device, now: Flash) {
  require is_quiet(device) and may_follow(device.flash, device.cache, now)
  claim now.settings == device.flash.settings and is_spent(now)
  claim every at in 0..now.journal.size {
    if has_no_records(device.flash.journal[at]) { has_no_records(now.journal[at]) }
  }
}

// What's true before each step of the recovery from a cut erase.
pub spec fn restores_nothing(recovery: Recovery, device: Device) -> Bool {
  is_quiet(device) and recovery.records.is_empty() and match recovery.next {
    none | some(:inspect) => true
    else => device.flash.journal.get(recovery.page) is some(page) and has_no_records(page)
  }
}

// What's true before each step of an erase.
pub spec fn erase_is_on_track(goal: Goal, writer: Writer, device: Device) -> Bool {
  (page, cache) = (page_of(goal, device.flash), device.cache)
  is_hidden = page.is_closed() and writer.stale is some(stale) and uses_only(page, stale.size)
  is_emptied = every slot in 0..close_slot { page.cells[slot] == erased }

  others_are_finished(goal, device.flash)
    and device.flash.settings == goal.before
    and (writer.next is some(:receive) or describes(goal, writer.records))
    and match writer.next {
      some(:receive) => is_hidden and cache.is_empty()
      some(:erase_record(at)) => is_hidden and has_erases(goal, device, at)
      some(:erase_commit) => is_hidden and has_erases(goal, device, commit_slot)
      some(:flush(:erased)) => is_hidden and has_erases(goal, device, close_slot)
      some(:erase_close) => is_emptied and cache.is_empty()
      some(:flush_erased_close) =>
        is_emptied and cache.size == 1 and is_erase(goal, cache[0], close_slot)
      else => false
    }
}

spec fn is_erase(goal: Goal, write: Write, wanted: Int) -> Bool {
  write is :erase(page, slot, _) and page == goal.page and slot == wanted
}

// The cache has only erases of the page's first `count` cells, and one for each that isn't blank.
spec fn has_erases(goal: Goal, device: Device, count: Int) -> Bool {
  (every write in device.cache {
    write is :erase(page, slot, _) and page == goal.page and slot < count
  })
    and every slot in 0..page_size {
      slot >= count
        or page_of(goal, device.flash).cells[slot] == erased
        or any write in device.cache { is_erase(goal, write, slot) }
    }
}

// So the plug can be pulled before any step.
pub proof fn erase_is_quiet(goal: Goal, writer: Writer, device: Device) {
  require erase_is_on_track(goal, writer, device)
  claim is_quiet(device)
}

// The first flush leaves only the close mark, and the second leaves nothing.
pub proof fn erases_land(goal: Goal, writer: Writer, device: Device, now: Flash) {
  require erase_is_on_track(goal, writer, device) and is_flushed(device, now)
  require writer.next is some(:flush(:erased) | :flush_erased_close)
  claim now.settings == goal.before and others_are_unchanged(goal, device.flash, now)
  claim every slot in 0..close_slot { page_of(goal, now).cells[slot] == erased }
  claim if writer.next is some(:flush_erased_close) { page_of(goal, now).is_blank() }

  prove every at in 0..device.cache.size { holds(now, device.cache[at]) }
}
