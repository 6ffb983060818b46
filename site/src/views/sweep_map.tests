import test_tabs
import ../helpers { notes, open_with, run_sweep, tallies }

with test_tabs

const credit = "Recovery makes up for it."

fn untearable(name: Str) -> Text {
  "That may be luck, since {name} has a value that a tear can't harm. Try values below 0xFFFF0000."
}

fn repeated(name: Str) -> Text {
  "That may be luck, since {name} has the same value twice. Try values that all differ."
}

fn note(flush: Str, ending: Str, journal: Str = "a page for each update") -> Text {
  "Skipping the flush after the {flush}, and no other, breaks no rule in this script with {journal}. {ending}"
}

test "a flush that's spare because a value comes back is put down to luck" {
  tab = open_with("locked = 0\nupdate Lock\nlocked = 1\nupdate Unlock\nlocked = 0")
  tab.click("One page")
  run_sweep(tab)
  expect tallies(tab).join(", ")
    == "none fails, none fails, 4 of 26 fail, 2 of 26 fail, none fails, 16 of 26 fail, none fails"
  expect notes(tab) == ["records", "close mark", "erased records"].map(flush => {
    note(flush, repeated("locked"), journal: "one page")
  })
}

test "with values that all differ, those flushes are needed or recovery makes up for them" {
  tab = open_with("locked = 0\nupdate Lock\nlocked = 1\nupdate Unlock\nlocked = 2")
  tab.click("One page")
  run_sweep(tab)
  expect tallies(tab).join(", ")
    == "none fails, none fails, 4 of 26 fail, 2 of 26 fail, 1 of 26 fail, 16 of 26 fail, 1 of 26 fail"
  expect notes(tab) == [note("records", credit, journal: "one page")]
}

test "a flush that's spare because a value can't be torn is put down to luck" {
  tab = open_with("flags = 0xFFFFFFFF\nupdate Clear a flag\nflags = 0xFFFFFFFE")
  tab.click("Store, then mark")
  run_sweep(tab)
  expect tallies(tab).join(", ")
    == "none fails, none fails, 2 of 11 fail, none fails, none fails, none fails"
  expect notes(tab) == ["records", "settings", "close mark", "restored settings"].map(flush => {
    note(flush, untearable("flags"))
  })
}

test "with values that can be torn, those flushes are needed or recovery makes up for them" {
  tab = open_with("flags = 0x7FFFFFFF\nupdate Clear a flag\nflags = 0x7FFFFFFE")
  tab.click("Store, then mark")
  run_sweep(tab)
  expect tallies(tab).join(", ")
    == "none fails, 1 of 11 fail, 2 of 11 fail, none fails, none fails, 8 of 11 fail"
  expect notes(tab) == [note("settings", credit), note("close mark", credit)]
}

test "a note names the first listed setting that an update changes, and a tear before a repeat" {
  set_time_limit(2m)
  (a, b, ending) = each(
    ("2", "2", Text(credit)),
    ("0xFFFEFFFF", "2", Text(credit)),
    ("0xFFFF0000", "1", untearable("a")),
    ("1", "0xFFFF0000", repeated("a")),
    ("2", "1", repeated("b")),
  )

  tab = open_with("serial = 0xFFFFFFFF\na = 1\nb = 1\nupdate Go\nb = {b}\na = {a}")
  run_sweep(tab)
  expect notes(tab).has(note("close mark", ending))
}
