fn device_with_three_writes() -> Device {
  var device = Device([1, 2, 3, 0, 0, 0, 0, 0], 2)
  device.write(:setting(0, 10))
  device.write(:setting(1, 0x0102_0304))
  device.write(:journal(1, commit_slot, :commit))
  device
}

test "a write can be read back before it's in flash" {
  var device = device_with_three_writes()
  device.write(:setting(0, 11))
  expect device.read(0) == 11 and device.read(2) == 3
  expect device.flash == Device([1, 2, 3, 0, 0, 0, 0, 0], 2).flash
}

test "a flush lands every write, the latest last" {
  var device = device_with_three_writes()
  device.write(:setting(0, 11))
  device.flush()
  expect device.flash.settings[..3] == [11, 0x0102_0304, 3] and device.cache.is_empty()
  expect device.flash.journal[0].is_blank() and device.flash.journal[1].is_committed()
}

test "a cut can land a later write and lose an earlier one" {
  var device = device_with_three_writes()
  device.lose_power([:lost, :torn, :landed])
  expect device.flash.settings[..3] == [1, 0xFFFF_0304, 3] and device.cache.is_empty()
  expect is_garbage(device.flash.settings[1]) and not is_garbage(999_999_999)
  expect device.flash.journal[1].is_committed() and not device.flash.journal[1].is_closed()
}

test "a torn mark doesn't count, but leaves its trace" {
  var device = device_with_three_writes()
  device.lose_power([:landed, :landed, :torn])
  page = device.flash.journal[1]
  expect not page.is_committed() and not page.is_blank()
}
