import ./examples { Example }
import ./history { Cut, midwrite, replay }
import ./parser { parse }

test "a recipe covers each cut, and only counts a long list of writes" {
  script = Example.firmware.script()
  cuts = [
    Cut { steps: 12, fates: [:landed, :landed, :landed, :landed, :landed, :torn] },
    Cut { steps: 5, fates: [:torn, :lost] },
  ]

  outages = replay(Terminal(script, Procedure { skipped: Flush.all }), cuts).outages
  expect recipe_text(outages, script)
    == "Tear close mark. Land 5 writes. Then cut after recovery step 5. Lose image_version = 320. Tear boot_bank = 1."
}

test "a recipe names every erase" {
  script = Example.morning.script()
  start = Terminal(script, Procedure { journal: :one_page, skipped: Flush.all })
  outages = replay(start, [Cut { steps: 18, fates: midwrite(10) }]).outages
  expect recipe_text(outages, script)
    == "Tear erase of close mark. Land 6 writes, erase of key_slot record, erase of key_check record, erase of commit mark."
}

type Pauses = List<(u8, Fate)> where 1 <= it.size <= 2

test "any recipe begins with what its first cut finds, and goes on to each later cut" (
  procedure: Procedure,
  pauses: Pauses,
) {
  start = Terminal(Example.morning.script(), procedure)
  var cuts = List<Cut>(), waiting = List<Size>()
  for (pause, fate) in pauses {
    frames = replay(start, cuts).frames
    steps = pause % frames.size
    waiting.push(frames[steps].device.cache.size)
    cuts.push(Cut { steps, fates: List.filled(frames[steps].device.cache.size, fate) })
  }

  recipe = recipe_text(replay(start, cuts).outages, start.script)
  parts = recipe.split_text(" Then cut after recovery step ").list()
  expect parts.size == cuts.size
  if waiting[0] == 0 {
    expect parts[0] == "No writes are waiting."
  } else {
    expect parts[0].cut(' ').0 == ["Lose", "Tear", "Land"][Int(pauses[0].1)]
  }

  expect not parts[1..].any(part => part.contains("waiting"))
}

test "no example's spare flush is put down to luck" {
  expect why_spare(each(Example.all).script()) == "Recovery makes up for it."
}

test "a value counts wherever its setting has it, and not where another does" {
  (text, found) = each(
    ("a = 0xFFFFFFFF\nupdate Go\na = 1", "a has a value that a tear can't harm"),
    ("a = 1\nupdate Go\na = 1\nupdate On\na = 4294901760", "a has a value that a tear can't harm"),
    (
      "a = 1\nupdate Go\na = 2\nupdate On\na = 3\nupdate Back\na = 0x2",
      "a has the same value twice",
    ),
    ("a = 1\nb = 2\nupdate Go\na = 2\nupdate On\nb = 1", "Recovery makes up for it"),
  )

  expect why_spare(parse(text)).contains(found)
}
