// Why the full procedure is safe. Flash is always recoverable, and the cache only ever holds writes
// that keep it so, whichever of them land or tear.
import ../cell { Record, erased, max_settings }
import ../device { Device, Flash, Page, Write, close_slot, commit_slot }
import ../script { Values, max_changes }

// The update that's under way: its journal page, how many records it has, and the two states that
// storage may end in.
pub data Goal { page: Int, record_count: Int, before: Values, after: Values }

pub spec fn page_of(goal: Goal, flash: Flash) -> Page { flash.journal.get(goal.page) else Page {} }

// The commit mark alone decides which way the update goes.
pub spec fn destination(goal: Goal, flash: Flash) -> Values {
  if page_of(goal, flash).is_committed() { goal.after } else { goal.before }
}

pub spec fn is_accurate(goal: Goal, record: Record) -> Bool {
  record.before == goal.before[record.setting] and record.after == goal.after[record.setting]
}

pub spec fn is_recorded(page: Page, setting: Int) -> Bool {
  any slot in 0..max_changes {
    page.cells[slot].read() is some(:record(record)) and record.setting == setting
  }
}

pub spec fn is_recoverable(goal: Goal, flash: Flash) -> Bool {
  others_are_finished(goal, flash) and page_is_recoverable(goal, flash)
}

// Recovery will pass over every page but this update's.
pub spec fn others_are_finished(goal: Goal, flash: Flash) -> Bool {
  0 <= goal.page < flash.journal.size and every other in 0..flash.journal.size {
    other == goal.page or flash.journal[other].is_closed() or flash.journal[other].is_blank()
  }
}

pub spec fn others_are_unchanged(goal: Goal, was: Flash, now: Flash) -> Bool {
  now.journal.size == was.journal.size and every other in 0..now.journal.size {
    other == goal.page or now.journal[other] == was.journal[other]
  }
}

// So erasing this many records, and the two marks, leaves the page blank.
pub spec fn uses_only(page: Page, record_count: Int) -> Bool {
  every slot in 0..max_changes { slot < record_count or page.cells[slot] == erased }
}

// The records that can be read are accurate, and each setting is either right already or has one.
pub spec fn page_is_recoverable(goal: Goal, flash: Flash) -> Bool {
  page = page_of(goal, flash)
  (every slot in 0..max_changes {
    if page.cells[slot].read() is some(:record(record)) { is_accurate(goal, record) }
  })
    and every setting in 0..max_settings {
      flash.settings[setting] == destination(goal, flash)[setting]
        or (not page.is_closed() and is_recorded(page, setting))
    }
}

// The flushes keep these four kinds of write from ever sharing the cache.
pub spec fn is_safe(goal: Goal, device: Device) -> Bool {
  is_recoverable(goal, device.flash)
    and (device.cache.is_empty()
      or is_journaling(goal, device)
      or is_committing(goal, device)
      or is_storing(goal, device)
      or is_closing(goal, device))
}

pub spec fn is_journaling(goal: Goal, device: Device) -> Bool {
  not page_of(goal, device.flash).is_committed()
    and device.flash.settings == goal.before
    and every write in device.cache {
      write is :journal(page, slot, :record(record))
        and page == goal.page
        and slot < max_changes
        and is_accurate(goal, record)
    }
}

pub spec fn is_committing(goal: Goal, device: Device) -> Bool {
  page = page_of(goal, device.flash)
  not page.is_committed()
    and not page.is_closed()
    and (every setting in 0..max_settings {
      goal.before[setting] == goal.after[setting] or is_recorded(page, setting)
    })
    and every write in device.cache {
      write is :journal(at, slot, :commit) and at == goal.page and slot == commit_slot
    }
}

pub spec fn is_storing(goal: Goal, device: Device) -> Bool {
  page = page_of(goal, device.flash)
  not page.is_closed()
    and every write in device.cache { write is :setting(setting, _) and is_recorded(page, setting) }
}

pub spec fn is_closing(goal: Goal, device: Device) -> Bool {
  device.flash.settings == destination(goal, device.flash) and every write in device.cache {
    write is :journal(at, slot, :close) and at == goal.page and slot == close_slot
  }
}

// Flash is still recoverable, and hasn't lost its commit mark.
pub spec fn keeps_promise(goal: Goal, was: Flash, now: Flash) -> Bool {
  is_recoverable(goal, now)
    and if page_of(goal, was).is_committed() { page_of(goal, now).is_committed() }
}

// The cache holds just the commit mark or the close mark, whichever belongs in this slot.
pub spec fn is_only_mark(goal: Goal, cache: [Write], wanted: Int) -> Bool {
  cache.size == 1
    and cache[0] is :journal(page, slot, content)
    and page == goal.page
    and slot == wanted
    and content == if wanted == commit_slot { :commit } else { :close }
}
