// All that the proofs know of what a flush or a cut does to flash.
import ../cell { Cell, Record, erased, max_settings }
import ../device { Device, Fate, Flash, Write, page_size, torn_value }
import ../script { Values }

// Only the places that `writes` name have changed. Such a setting may now hold anything, and such a
// journal cell holds what was written or nothing that can be read.
pub spec fn may_follow(was: Flash, writes: [Write], now: Flash) -> Bool {
  now.journal.size == was.journal.size
    and (every setting in 0..max_settings {
      now.settings[setting] == was.settings[setting]
        or any write in writes { write is :setting(written, _) and written == setting }
    })
    and every page in 0..now.journal.size {
      every slot in 0..page_size {
        now.journal[page].cells[slot] == was.journal[page].cells[slot]
          or any write in writes { may_leave(write, page, slot, now.journal[page].cells[slot]) }
      }
    }
}

pub spec fn may_leave(write: Write, page: Int, slot: Int, cell: Cell) -> Bool {
  match write {
    :setting(_, _) => false
    :journal(its_page, its_slot, content) =>
      its_page == page and its_slot == slot and (cell.read() is none or cell.read() == content)
    :erase(its_page, its_slot, _) => its_page == page and its_slot == slot and cell.read() is none
  }
}

// Flash holds each write whole, unless a later one went to the same place.
pub spec fn has_landed(writes: [Write], flash: Flash) -> Bool {
  every at in 0..writes.size {
    holds(flash, writes[at]) or any later in at + 1..writes.size {
      is_same_place(writes[at], writes[later]) and holds(flash, writes[later])
    }
  }
}

pub spec fn holds(flash: Flash, write: Write) -> Bool {
  match write {
    :setting(setting, value) => flash.settings[setting] == value
    :journal(page, slot, content) =>
      page < flash.journal.size and flash.journal[page].cells[slot].read() == content
    :erase(page, slot, _) => page < flash.journal.size and flash.journal[page].cells[slot] == erased
  }
}

pub spec fn is_same_place(a: Write, b: Write) -> Bool {
  match (a, b) {
    (:setting(one, _), :setting(other, _)) => one == other
    (
      :journal(page, slot, _) | :erase(page, slot, _),
      :journal(other_page, other_slot, _) | :erase(other_page, other_slot, _),
    ) => page == other_page and slot == other_slot
    else => false
  }
}

// Flash once the first `count` writes have met their fates, in order. Any with none has the
// `usual`.
pub spec fn after_writes(
  was: Flash,
  writes: [Write],
  count: Int,
  fates: [Fate],
  usual: Fate,
) -> Flash {
  write = writes.get(count - 1) else return was
  after_writes(was, writes, count - 1, fates, usual)
    .after_write(write, fates.get(count - 1) else usual)
}

// As `may_follow`, and a setting that has changed holds a value that was written to it, whole or
// torn.
pub spec fn may_be_left(was: Flash, writes: [Write], now: Flash) -> Bool {
  may_follow(was, writes, now) and every setting in 0..max_settings {
    now.settings[setting] == was.settings[setting] or any write in writes {
      write is :setting(written, value)
        and written == setting
        and (now.settings[setting] == value or now.settings[setting] == torn_value(value))
    }
  }
}

// That's so of any stretch of the cache, in a cut.
pub proof fn writes_leave(device: Device, fates: [Fate], from: Int, to: Int) {
  require 0 <= from <= to <= device.cache.size
  claim may_be_left(
    after_writes(device.flash, device.cache, from, fates, :lost),
    device.cache[from..to],
    after_writes(device.flash, device.cache, to, fates, :lost),
  )

  if to > from { writes_leave(device, fates, from, to - 1) }
}

pub proof fn later_fates_do_not_matter(device: Device, fates: [Fate], fate: Fate, count: Int) {
  require count <= fates.size
  claim after_writes(device.flash, device.cache, count, fates + [fate], :lost)
    == after_writes(device.flash, device.cache, count, fates, :lost)

  if count > 0 { later_fates_do_not_matter(device, fates, fate, count - 1) }
}

pub spec fn is_flushed(device: Device, now: Flash) -> Bool {
  may_follow(device.flash, device.cache, now) and has_landed(device.cache, now)
}

// The cache holds just the writes that give the first `count` records' settings these values.
pub spec fn has_stores(cache: [Write], records: [Record], count: Int, values: Values) -> Bool {
  cache.size == count and count <= records.size and every at in 0..count {
    cache[at] == :setting(records[at].setting, values[records[at].setting])
  }
}

pub proof fn stores_land(device: Device, records: [Record], values: Values, now: Flash) {
  require has_stores(device.cache, records, records.size, values) and is_flushed(device, now)
  claim every record in records { now.settings[record.setting] == values[record.setting] }
  claim every setting in 0..max_settings {
    now.settings[setting] == device.flash.settings[setting]
      or now.settings[setting] == values[setting]
  }
}
