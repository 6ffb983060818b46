import ./examples { Example }

// Every step of one update, in order. A flush that's skipped still counts as a step.
fn steps_of(update: Update, order: Order, stale_count: Size? = none) -> List<Step> {
  var steps = List<Step>(), next: Step? = :receive
  while next is some(step) {
    steps.push(step)
    next = step_after(step, stale_count, update.changes.size, order)
  }

  steps
}

fn write_first_update(procedure: Procedure) -> Device {
  script = Example.morning.script()
  var device = Device(script.states[0], 1), writer = Writer()
  while writer.next is not none { writer.step(edit device, script.updates[0], 0, procedure) }
  device
}

test "marking first journals, marks, answers, stores and closes, with a flush after each write" {
  expect steps_of(Example.firmware.script().updates[0], :mark_first) == [
    :receive, :journal(0), :journal(1), :flush(:records),
    :commit, :flush(:commit), :acknowledge,
    :store(0), :store(1), :flush(:settings),
    :close, :flush(:close),
  ]
}

test "storing first moves the settings ahead of the mark" {
  expect steps_of(Example.firmware.script().updates[0], :store_first) == [
    :receive, :journal(0), :journal(1), :flush(:records),
    :store(0), :store(1), :flush(:settings),
    :commit, :flush(:commit), :acknowledge,
    :close, :flush(:close),
  ]
}

test "in either order, a used page is erased just after the update is received" {
  (update, order) = (Example.firmware.script().updates[0], each(Order.all))
  steps = steps_of(update, order, stale_count: 3)
  expect steps[..8] == [
    :receive, :erase_record(0), :erase_record(1), :erase_record(2), :erase_commit, :flush(:erased),
    :erase_close, :flush_erased_close,
  ]

  expect steps[8..] == steps_of(update, order)[1..]
}

test "a finished update is in storage, and its old and new values are in the journal" {
  device = write_first_update(Procedure { order: each(Order.all) })
  expect device.flash.settings[..3] == [2, 7733, 826] and device.cache.is_empty()
  expect device.flash.journal[0].cells.map(cell => cell.read()) == [
    some(:record(Record { setting: 0, before: 1, after: 2 })),
    some(:record(Record { setting: 1, before: 4021, after: 7733 })),
    none,
    none,
    some(:commit),
    some(:close),
  ]
}

test "with every flush skipped, nothing leaves the cache" {
  device = write_first_update(Procedure { skipped: Flush.all })
  expect device.cache.size == 6 and device.flash.journal[0].is_blank()
}
