import ./device { Fate, commit_slot }

fn recover(edit device: Device, procedure: Procedure) {
  var recovery = Recovery()
  while recovery.next is not none { recovery.step(edit device, procedure) }
}

// Two records are in the journal, and the first setting has already been stored.
fn interrupted(second_record: Fate, mark: Fate) -> Device {
  var device = Device([1, 2, 3, 0, 0, 0, 0, 0], 2)
  device.write(:journal(0, 0, :record(Record { setting: 0, before: 1, after: 10 })))
  device.write(:journal(0, 1, :record(Record { setting: 2, before: 3, after: 30 })))
  device.write(:journal(0, commit_slot, :commit))
  device.write(:setting(0, 10))
  device.lose_power([:landed, second_record, mark, :landed])
  device
}

test "an update with a commit mark is redone" {
  var device = interrupted(:landed, :landed)
  recover(edit device, Procedure {})
  expect device.flash.settings[..3] == [10, 2, 30]
  expect device.flash.journal[0].is_closed() and device.flash.journal[1].is_blank()
}

test "an update whose mark is missing or torn is undone" {
  var device = interrupted(:landed, each(Fate.lost, Fate.torn))
  recover(edit device, Procedure {})
  expect device.flash.settings[..3] == [1, 2, 3] and device.flash.journal[0].is_closed()
}

test "a torn record isn't used, even under a commit mark" {
  var device = interrupted(:torn, :landed)
  recover(edit device, Procedure {})
  expect device.flash.settings[..3] == [10, 2, 3]
}

test "a closed page is left alone" {
  var device = interrupted(:landed, :landed)
  device.write(:journal(0, close_slot, :close))
  device.flush()
  recover(edit device, Procedure {})
  expect device.flash.settings[..3] == [10, 2, 3]
}

test "a page whose close mark is torn is still open, and is closed again" {
  var device = interrupted(:landed, :landed)
  device.write(:journal(0, close_slot, :close))
  device.lose_power([:torn])
  recover(edit device, Procedure {})
  expect device.flash.settings[..3] == [10, 2, 30] and device.flash.journal[0].is_closed()
}
