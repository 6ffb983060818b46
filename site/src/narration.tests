import ./examples { Example }
import ./history { Cut, frames_from, midwrite, replay }
import ./procedure { Procedure }

fn captions(procedure: Procedure, cuts: [Cut]) -> List<Caption> {
  frames = replay(Terminal(Example.firmware.script(), procedure), cuts).frames
  frames[..frames.size - 1].map(caption)
}

test "a redo names each value that it finds and writes" {
  told = captions(Procedure {}, [Cut { steps: 9, fates: [:landed, :torn] }])
  expect told.map(step => step.title) == [
    "Page 1 is open", "Check each record", "Commit mark found: redo", "Redo boot_bank = 1",
    "Redo image_version = 320", "Flush the restored settings", "Write the close mark",
    "Flush the close mark",
  ]

  expect told[3].detail.starts_with("Storage has that value already.")
  expect told[4].detail.starts_with("Storage has 0xFFFF0140. The record's new value replaces it")
  expect told[5].detail.starts_with("The firmware waits for 2 writes")
}

test "an undo counts the records that it trusts and ignores" {
  told = captions(Procedure {}, [Cut { steps: 3, fates: [:landed, :torn] }])
  expect told[1].detail.ends_with("finds 1 whole record, and ignores 1 whose count is wrong.")
  expect told[2..5].map(step => step.title)
    == ["No commit mark: undo", "Undo boot_bank = 0", "Flush the restored settings"]
}

test "a skipped flush says what it leaves in the cache" {
  skipped = captions(Procedure { skipped: [:records] }, [])[3]
  expect skipped.kind == :skipped and skipped.title == "Skip flushing the records"
  expect skipped.detail.starts_with("The firmware carries on, with 2 writes still in the cache.")
}

test "an update's captions give its title, and its old and new values" {
  told = captions(Procedure {}, [])
  expect told[0].detail.starts_with("The host sends “Boot the new image”.")
  expect told[2].title == "Journal image_version"
  expect told[2].detail.starts_with("The record has the old value, 310, and the new one, 320,")
  expect told[8].title == "Store image_version = 320"
}

test "every step has a caption, under any procedure and after any cuts" (
  procedure: Procedure,
  pauses: List<u8>,
) {
  var frames = frames_from(Terminal(Example.morning.script(), procedure))

  // The bench keeps its place unless the journal's size changes, and the sweep's rows share their
  // columns.
  expect frames.size == match procedure.journal {
    :page_each => 39
    :two_pages => 45
    :one_page => 52
  }

  for pause in pauses {
    terminal = frames[pause % frames.size]
    frames = frames_from(terminal.after_cut(midwrite(terminal.device.cache.size)))
  }

  expect frames[..frames.size - 1].all(frame => not caption(frame).title.is_empty())
}

test "each erase names its cell, and the update that wrote it" {
  frames = frames_from(Terminal(Example.morning.script(), Procedure { journal: :two_pages }))
  told = frames[26..34].map(caption)
  expect told.map(step => step.title) == [
    "Receive update 3", "Erase the key_slot record", "Erase the key_check record",
    "Erase the commit mark", "Flush the erased records", "Erase the close mark",
    "Flush the erased close mark", "Journal floor_limit",
  ]

  expect told.map(step => step.kind)
    == [:think, :erase, :erase, :erase, :flush, :erase, :flush, :write]
  expect told[1].detail.starts_with("Update 1 wrote it on page 1,")
  expect told[4].detail.starts_with("The firmware waits for 3 erases to reach flash.")
  expect told[6].detail.ends_with("Page 1 is now blank, and passes to update 3.")
}

test "erases are counted apart from writes" {
  start = Terminal(Example.morning.script(), Procedure { journal: :one_page, skipped: Flush.all })
  outages = replay(start, [Cut { steps: 18, fates: midwrite(10) }]).outages
  expect damage_text(outages[0])
    == "The cut caught 6 writes and 4 erases in the cache: 1 torn, 9 landed."
}
