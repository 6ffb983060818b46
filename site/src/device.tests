fn device_with_three_writes() -> Device {
  var device = Device([1, 2, 3, 0, 0, 0, 0, 0], 2)
  device.write(:setting(0, 10))
  device.write(:setting(1, 0x0102_0304))
  device.write(:journal(1, commit_slot, :commit))
  device
}

test "a write can be read back before it's in flash" {
  var device = device_with_three_writes()
  device.write(:setting(0, 11))
  expect device.read(0) == 11 and device.read(2) == 3
  expect device.flash == Device([1, 2, 3, 0, 0, 0, 0, 0], 2).flash
}

test "a flush lands every write, the latest last" {
  var device = device_with_three_writes()
  device.write(:setting(0, 11))
  device.flush()
  expect device.flash.settings[..3] == [11, 0x0102_0304, 3] and device.cache.is_empty()
  expect device.flash.journal[0].is_blank() and device.flash.journal[1].is_committed()
}

test "a cut can land a later write and lose an earlier one" {
  var device = device_with_three_writes()
  device.lose_power([:lost, :torn, :landed])
  expect device.flash.settings[..3] == [1, 0xFFFF_0304, 3] and device.cache.is_empty()
  expect device.flash.journal[1].is_committed() and not device.flash.journal[1].is_closed()
}

test "a torn mark doesn't count, but leaves its trace" {
  var device = device_with_three_writes()
  device.lose_power([:landed, :landed, :torn])
  page = device.flash.journal[1]
  expect not page.is_committed() and not page.is_blank()
}

// With so few places, two waiting writes often go to the same one.
type Place = u8 where it < 2

// The proofs allow for whatever a cut leaves, so they'd hold of one that tore nothing.
test "after a cut, each place has what became of the last write to it that wasn't lost" (
  settings: List<(Place, u32, Fate)>,
  cells: List<(Place, Content, Fate)>,
) {
  var device = Device([1, 2, 3, 0, 0, 0, 0, 0], 2), wanted = copy device.flash
  for (setting, value, _) in settings { device.write(:setting(setting, value)) }
  for (page, content, _) in cells { device.write(:journal(page, 3, content)) }
  device.lose_power(settings.map(write => write.2) + cells.map(write => write.2))

  for place in 0..2 {
    if settings.last_where(write => write.0 == place and write.2 != :lost)
        is some((_, value, fate)) {
      wanted.settings[place] = if fate == :torn { 0xFFFF_0000 + value % 0x1_0000 } else { value }
    }

    if cells.last_where(write => write.0 == place and write.2 != :lost)
        is some((_, content, fate)) {
      wanted.journal[place].cells[3] = if fate == :torn {
        Cell.torn(content)
      } else {
        Cell.of(content)
      }
    }
  }

  expect device.flash == wanted and device.cache.is_empty()
}

test "an erase that's lost, torn or landed leaves a cell whole, torn or blank" (content: Content) {
  var device = Device([0; 8], 1)
  for slot in 0..3 { device.write(:journal(0, slot, content)) }
  device.flush()
  for slot in 0..4 { device.write(:erase(0, slot, none)) }
  device.lose_power([:lost, :torn, :landed, :torn])
  cells = device.flash.journal[0].cells
  expect cells[0].read() == content and cells[1].is_torn() and cells[2] == erased
  expect cells[1].bytes() == Cell.of(content).bytes()[..5] + List.filled(5, u8(0xFF))

  // This one was blank already.
  expect cells[3] == erased
}

// Each has a record or a mark to write, or none to erase. A cell is modeled as its ten bytes.
test "writes and erases of one cell take effect in the order that they were made" (
  waiting: List<(Content?, Fate)>,
) {
  blank = List.filled(10, u8(0xFF))
  var device = Device([0; 8], 2), wanted = copy blank
  for (written, fate) in waiting {
    device.write(
      if written is some(content) { :journal(1, 3, content) } else { :erase(1, 3, none) }
    )
    match (written, fate) {
      (_, :lost) => {}
      (some(content), :torn) => wanted = Cell.of(content).bytes()[..5] + blank[5..]
      (some(content), :landed) => wanted = Cell.of(content).bytes()
      (none, :torn) => wanted = wanted[..5] + blank[5..]
      (none, :landed) => wanted = blank
    }
  }

  device.lose_power(waiting.map(write => write.1))
  expect device.flash.journal[1].cells[3].bytes() == wanted
  expect device.flash.journal[0].is_blank()
}
