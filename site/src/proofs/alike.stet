// Two recoveries that find the same work to do take the same steps, and leave the same settings,
// however they're cut. That's why the sweep only has to follow one of them.
import ../cell { Record }
import ../device { Device, Fate, Flash, Page, Write, close_slot }
import ../procedure { Procedure }
import ../recovery { Recovery, needs_work, work_on }
import ../script { max_changes }
import ../terminal { Terminal }
import ./hardware { after_writes }
import ./recovering { are_settings, leaves_no_work }
import ./replaying { after_step, after_steps, ending_of }

pub spec fn look_alike(a: Flash, b: Flash) -> Bool {
  a.settings == b.settings
    and a.journal.size == b.journal.size
    and every at in 0..a.journal.size { work_on(a.journal[at]) == work_on(b.journal[at]) }
}

pub spec fn are_alike(a: Terminal, b: Terminal) -> Bool {
  a.script == b.script
    and a.procedure == b.procedure
    and a.current == b.current
    and a.acknowledged == b.acknowledged
    and a.memory is :recovering(_)
    and a.memory == b.memory
    and a.device.cache == b.device.cache
    and look_alike(a.device.flash, b.device.flash)
}

// The whole records in the page's first `count` cells.
pub spec fn records_in(page: Page, count: Int) -> [Record] {
  cell = page.cells.get(count - 1) else return []
  earlier = records_in(page, count - 1)
  if cell.read() is some(:record(record)) { earlier + [record] } else { earlier }
}

proof fn same_cells_have_the_same_records(a: Page, b: Page, count: Int) {
  require 0 <= count <= max_changes and every slot in 0..count { a.cells[slot] == b.cells[slot] }
  claim records_in(a, count) == records_in(b, count)

  if count > 0 { same_cells_have_the_same_records(a, b, count - 1) }
}

proof fn stores_do_the_same(
  a: Flash,
  b: Flash,
  cache: [Write],
  count: Int,
  fates: [Fate],
  usual: Fate,
) {
  require a.settings == b.settings and 0 <= count <= cache.size and are_settings(cache[..count])

  spec now_a = after_writes(a, cache, count, fates, usual)
  spec now_b = after_writes(b, cache, count, fates, usual)
  claim now_a.settings == now_b.settings
    and now_a.journal == a.journal
    and now_b.journal == b.journal

  if count > 0 { stores_do_the_same(a, b, cache, count - 1, fates, usual) }
}

// A close mark that lands leaves no work, and one that doesn't leaves the same work as before.
proof fn closing_does_the_same(was: Flash, page: Size, fate: Fate) {
  require page < was.journal.size and needs_work(was.journal[page])

  spec now = was.after_write(:journal(page, close_slot, :close), fate)
  claim now.settings == was.settings and now.journal.size == was.journal.size
  claim every at in 0..now.journal.size {
    work_on(now.journal[at])
      == if at == page and fate == :landed { none } else { work_on(was.journal[at]) }
  }

  same_cells_have_the_same_records(was.journal[page], now.journal[page], max_changes)
}

// Recovery's cache has some settings, and then perhaps a close mark.
proof fn writes_do_the_same(recovery: Recovery, a: Device, b: Device, fates: [Fate], usual: Fate) {
  require leaves_no_work(recovery, a) and a.cache == b.cache and look_alike(a.flash, b.flash)

  spec (cache, count) = (a.cache, a.cache.size)
  claim look_alike(
    after_writes(a.flash, cache, count, fates, usual),
    after_writes(b.flash, cache, count, fates, usual),
  )

  if recovery.next is some(:flush_close) {
    stores_do_the_same(a.flash, b.flash, cache, count - 1, fates, usual)
    fate = fates.get(count - 1) else usual
    closing_does_the_same(
      after_writes(a.flash, cache, count - 1, fates, usual),
      recovery.page,
      fate,
    )
    closing_does_the_same(
      after_writes(b.flash, cache, count - 1, fates, usual),
      recovery.page,
      fate,
    )
  } else {
    stores_do_the_same(a.flash, b.flash, cache, count, fates, usual)
  }
}

// A spec function can't make a call that edits, so this one is ordinary code.
pub fn after_recovery_step(
  take recovery: Recovery,
  take device: Device,
  procedure: Procedure,
) -> (Recovery, Device) {
  proved require recovery.is_within(device)
  claim never panics

  recovery.step(edit device, procedure)
  (recovery, device)
}

proof fn recovery_steps_alike(recovery: Recovery, a: Device, b: Device, procedure: Procedure) {
  require leaves_no_work(recovery, a) and a.cache == b.cache and look_alike(a.flash, b.flash)

  spec one = after_recovery_step(recovery, a, procedure)
  spec other = after_recovery_step(recovery, b, procedure)
  claim one.0 == other.0 and one.1.cache == other.1.cache and look_alike(one.1.flash, other.1.flash)

  writes_do_the_same(recovery, a, b, [], :landed)
}

proof fn a_step_keeps_them_alike(a: Terminal, b: Terminal) {
  require are_alike(a, b)
  claim are_alike(after_step(a), after_step(b))

  if a.memory is :recovering(recovery) {
    recovery_steps_alike(recovery, a.device, b.device, a.procedure)
  }
}

pub proof fn steps_keep_them_alike(a: Terminal, b: Terminal, count: Int) {
  require are_alike(a, b)
  claim are_alike(after_steps(a, count), after_steps(b, count))

  if count > 0 {
    steps_keep_them_alike(a, b, count - 1)
    a_step_keeps_them_alike(after_steps(a, count - 1), after_steps(b, count - 1))
  }
}

pub proof fn a_cut_keeps_them_alike(a: Terminal, b: Terminal, fates: [Fate]) {
  require are_alike(a, b)
  claim are_alike(a.after_cut(fates), b.after_cut(fates))

  if a.memory is :recovering(recovery) {
    writes_do_the_same(recovery, a.device, b.device, fates, :lost)
  }
}

pub proof fn they_end_alike(a: Terminal, b: Terminal) {
  require are_alike(a, b)
  claim ending_of(a) == ending_of(b)

  steps_keep_them_alike(a, b, a.steps_left())
}
