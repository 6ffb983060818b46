import ./examples { Example }
import ./history { Cut, midwrite, replay }

fn captions(procedure: Procedure, cuts: [Cut]) -> List<Caption> {
  frames = replay(Terminal(Example.firmware.script(), procedure), cuts).frames
  frames[..frames.size - 1].map(caption)
}

test "a redo names each value that it finds and writes" {
  told = captions(Procedure {}, [Cut { steps: 9, fates: [:landed, :torn] }])
  expect told.map(step => step.title) == [
    "Page 1 is open", "Check each record", "Commit mark found: redo", "Redo boot_bank = 1",
    "Redo image_version = 320", "Flush the restored settings", "Write the close mark",
    "Flush the close mark",
  ]

  expect told[3].detail.starts_with("Storage has that value already.")
  expect told[4].detail.starts_with("Storage has 0xFFFF0140. The record's new value replaces it")
  expect told[5].detail.starts_with("The firmware waits for 2 writes")
}

test "an undo counts the records that it trusts and ignores" {
  told = captions(Procedure {}, [Cut { steps: 3, fates: [:landed, :torn] }])
  expect told[1].detail.ends_with("finds 1 whole record, and ignores 1 whose count is wrong.")
  expect told[2..5].map(step => step.title)
    == ["No commit mark: undo", "Undo boot_bank = 0", "Flush the restored settings"]
}

test "a skipped flush says what it leaves in the cache" {
  skipped = captions(Procedure { skipped: [:records] }, [])[3]
  expect skipped.kind == :skipped and skipped.title == "Skip flushing the records"
  expect skipped.detail.starts_with("The firmware carries on, with 2 writes still in the cache.")
}

test "a recipe covers each cut, and only counts a long list of writes" {
  script = Example.firmware.script()
  cuts = [
    Cut { steps: 12, fates: [:landed, :landed, :landed, :landed, :landed, :torn] },
    Cut { steps: 5, fates: [:torn, :lost] },
  ]

  outages = replay(Terminal(script, Procedure { skipped: Flush.all }), cuts).outages
  expect recipe_text(outages, script)
    == "Tear close mark. Land 5 writes. Then cut after recovery step 5. Lose image_version = 320. Tear boot_bank = 1."
}

test "an update's captions give its title, and its old and new values" {
  told = captions(Procedure {}, [])
  expect told[0].detail.starts_with("The host sends “Boot the new image”.")
  expect told[2].title == "Journal image_version"
  expect told[2].detail.starts_with("The record has the old value, 310, and the new one, 320,")
  expect told[8].title == "Store image_version = 320"
}

test "every step has a caption, under any procedure and after any cuts" (
  procedure: Procedure,
  pauses: List<u8>,
) {
  var frames = frames_from(Terminal(Example.morning.script(), procedure))

  // The bench keeps its place when the procedure changes, and the sweep's rows share their columns.
  expect frames.size == 39
  for pause in pauses {
    terminal = frames[pause % frames.size]
    frames = frames_from(terminal.after_cut(midwrite(terminal.device.cache.size)))
  }

  expect frames[..frames.size - 1].all(frame => not caption(frame).title.is_empty())
}
