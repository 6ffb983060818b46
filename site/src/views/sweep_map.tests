import test_tabs { BrowserTab, becomes_true, css }
import ../helpers { open_with }

with test_tabs

const credit = "Recovery makes up for it."

fn untearable(name: Str) -> Text {
  "That may be luck, since {name} has a value that a tear can't harm. Try values below 0xFFFF0000."
}

fn repeated(name: Str) -> Text {
  "That may be luck, since {name} has the same value twice. Try values that all differ."
}

fn swept(script: Str, choice: Str) -> BrowserTab {
  tab = open_with(script)
  tab.click(choice)
  tab.click("Run the sweep")
  expect becomes_true(1m, () => tab.count(css(".failures")) == 1)
  tab
}

fn tallies(tab: BrowserTab) -> Text { tab.texts(css(".tally")).join(", ") }

fn notes(tab: BrowserTab) -> List<Text> { tab.texts(css(".spare")) }

fn note(flush: Str, ending: Str, journal: Str = "a page for each update") -> Text {
  "Skipping the flush after the {flush}, and no other, breaks no rule in this script with {journal}. {ending}"
}

test "a flush that's spare because a value comes back is put down to luck" {
  tab = swept("locked = 0\nupdate Lock\nlocked = 1\nupdate Unlock\nlocked = 0", "One page")
  expect tallies(tab)
    == "none fails, none fails, 4 of 26 fail, 2 of 26 fail, none fails, 16 of 26 fail, none fails"
  expect notes(tab) == ["records", "close mark", "erased records"].map(flush => {
    note(flush, repeated("locked"), journal: "one page")
  })
}

test "with values that all differ, those flushes are needed or recovery makes up for them" {
  tab = swept("locked = 0\nupdate Lock\nlocked = 1\nupdate Unlock\nlocked = 2", "One page")
  expect tallies(tab)
    == "none fails, none fails, 4 of 26 fail, 2 of 26 fail, 1 of 26 fail, 16 of 26 fail, 1 of 26 fail"
  expect notes(tab) == [note("records", credit, journal: "one page")]
}

test "a flush that's spare because a value can't be torn is put down to luck" {
  tab = swept("flags = 0xFFFFFFFF\nupdate Clear a flag\nflags = 0xFFFFFFFE", "Store, then mark")
  expect tallies(tab) == "none fails, none fails, 2 of 11 fail, none fails, none fails, none fails"
  expect notes(tab) == ["records", "settings", "close mark", "restored settings"].map(flush => {
    note(flush, untearable("flags"))
  })
}

test "with values that can be torn, those flushes are needed or recovery makes up for them" {
  tab = swept("flags = 0x7FFFFFFF\nupdate Clear a flag\nflags = 0x7FFFFFFE", "Store, then mark")
  expect tallies(tab)
    == "none fails, 1 of 11 fail, 2 of 11 fail, none fails, none fails, 8 of 11 fail"
  expect notes(tab) == [note("settings", credit), note("close mark", credit)]
}

test "a note names the first listed setting that an update changes, and a tear before a repeat" {
  set_time_limit(2m)
  (a, b, ending) = each(
    ("2", "2", Text(credit)),
    ("0xFFFEFFFF", "2", Text(credit)),
    ("0xFFFF0000", "1", untearable("a")),
    ("1", "0xFFFF0000", repeated("a")),
    ("2", "1", repeated("b")),
  )

  tab = swept("serial = 0xFFFFFFFF\na = 1\nb = 1\nupdate Go\nb = {b}\na = {a}", "Mark, then store")
  expect notes(tab).has(note("close mark", ending))
}
