import test_tabs { css, open_tab }
import ../helpers {
  fates, finish, finish_sweep, headline, largest_script, notes, open_with, run_sweep, set_and_clear,
  square, stored, tallies,
}

with test_tabs

// The updates have 2, 3 and 2 changes. ../sweep.tests has the failing points for one update.
test "the map counts and marks the failures of each skipped flush" {
  set_time_limit(2m)
  tab = open_tab("/")
  run_sweep(tab)
  expect tallies(tab) == [
    "none fails", "3 of 39 fail", "10 of 39 fail", "3 of 39 fail", "none fails", "32 of 39 fail",
  ]

  for steps in [5, 18, 31] {
    expect tab.count(square("Skip flushing the records", steps, ".half-applied")) == 1
  }

  expect tab.count(square("Skip flushing the commit mark", 7, ".lost")) == 1
  expect tab.count(css(".map .twice")) == 32 and tab.count(css(".map .safe")) == 6 * 39 - 48
  expect tab.attribute(square("Skip flushing the settings", 11), "aria-label")
    == "Step 11, Write the close mark: An update is half applied"
}

test "a square's label gives its step and its result, and says if that takes a second cut" {
  tab = open_with("a = 1\nupdate Go\na = 2")
  run_sweep(tab)
  expect tab.attribute(square("Skip flushing the restored settings", 0), "aria-label")
    == "Step 0, The start: Always recovers"
  expect tab.attribute(square("Skip flushing the restored settings", 3), "aria-label")
    == "Step 3, Flush the records: An update is half applied, after a second cut"
}

test "a failure that could be of either kind has a square of its own" {
  set_time_limit(2m)
  tab = open_with(set_and_clear)
  run_sweep(tab)
  expect tab.attribute(
    square("Skip flushing the records", 25, ".lost-or-half-applied"),
    "aria-label",
  ) == "Step 25, Write the commit mark: An update is lost or half applied"
  expect tab.count(square("Skip flushing the commit mark", 6, ".lost")) == 1
}

test "a square, its line in the table and their replays all give the worst failure" {
  set_time_limit(2m)
  tab = open_tab("/")
  run_sweep(tab)
  expect tab.texts(css(".intro .note"))[0].contains("A square shows the worst failure that one cut")
  tab.click(square("Skip flushing the settings", 11, ".half-applied"))
  finish(tab)
  expect headline(tab) == "An update is half applied"

  tab.click("Next page")
  expect tab.texts(css(".failures tbody tr:has([aria-label$='the settings']) td:nth-child(5)"))
    == ["An update is half applied", "An update is half applied", "An update is half applied"]
  tab.click("Start over")
  tab.click("Replay step 11, Skip flushing the settings")
  finish(tab)
  expect headline(tab) == "An update is half applied"
}

test "a square replays its cut on the bench, under its own procedure" {
  set_time_limit(2m)
  tab = open_tab("/")
  run_sweep(tab)
  tab.click(square("Skip flushing the commit mark", 7))
  expect tab.is_visible("Cut after step 7") and fates(tab) == ["lost"]
  expect not tab.is_checked("the commit mark")
  expect tab.texts(css(".current .name")) == ["Skip flushing the commit mark"]
  finish(tab)
  expect headline(tab) == "An acknowledged update is lost"

  tab.click(square("Skip flushing the restored settings", 9))
  expect tab.count(css(".cut-card")) == 2
  finish(tab)
  expect headline(tab) == "An update is half applied"

  tab.click(square("Full procedure", 22))
  finish(tab)
  expect stored(tab) == "2 7733 392 9000 15000"
}

test "with one page, every flush is needed, and the erased records have a row" {
  set_time_limit(2m)
  tab = open_tab("/")
  tab.click("One page")
  run_sweep(tab)
  expect tallies(tab) == [
    "none fails", "3 of 52 fail", "10 of 52 fail", "3 of 52 fail", "2 of 52 fail", "32 of 52 fail",
    "2 of 52 fail",
  ]

  expect notes(tab).is_empty()
  expect tab.attribute(square("Skip flushing the close mark", 37), "aria-label")
    == "Step 37, Erase the commit mark: An update is half applied"
  tab.click(square("Skip flushing the erased records", 18, ".half-applied"))
  expect tab.is_visible("Cut after step 18") and not tab.is_checked("the erased records")
  finish(tab)
  expect headline(tab) == "An update is half applied"

  tab.click("Next page")
  expect tab.texts(
    css(".failures tbody tr:has([aria-label$='16, Skip flushing the close mark']) td")
  )[3]
    == "Lose close mark, erase of key_slot record. Tear erase of key_check record, erase of commit mark."

  tab.click("Store, then mark")
  tab.click("the records")
  finish_sweep(tab)
  expect tallies(tab)[..7] == [
    "none fails", "7 of 52 fail", "6 of 52 fail", "none fails", "2 of 52 fail", "32 of 52 fail",
    "2 of 52 fail",
  ]

  expect tab.texts(css(".map .name"))[6..]
    == ["Skip flushing the erased records", "Your 2 skips together"]
}

// The notes under the map.

const credit = "Recovery makes up for it."

fn untearable(name: Str) -> Text {
  "That may be luck, since {name} has a value that a tear can't harm. Try values below 0xFFFF0000."
}

fn repeated(name: Str) -> Text {
  "That may be luck, since {name} has the same value twice. Try values that all differ."
}

fn note(flush: Str, ending: Str, journal: Str = "a page for each update") -> Text {
  "Skipping the flush after the {flush}, and no other, breaks no rule in this script with {journal}. {ending}"
}

test "a flush that's spare because a value comes back is put down to luck" {
  tab = open_with("locked = 0\nupdate Lock\nlocked = 1\nupdate Unlock\nlocked = 0")
  tab.click("One page")
  run_sweep(tab)
  expect tallies(tab).join(", ")
    == "none fails, none fails, 4 of 26 fail, 2 of 26 fail, none fails, 16 of 26 fail, none fails"
  expect notes(tab) == ["records", "close mark", "erased records"].map(flush => {
    note(flush, repeated("locked"), journal: "one page")
  })
}

test "with values that all differ, those flushes are needed or recovery makes up for them" {
  tab = open_with("locked = 0\nupdate Lock\nlocked = 1\nupdate Unlock\nlocked = 2")
  tab.click("One page")
  run_sweep(tab)
  expect tallies(tab).join(", ")
    == "none fails, none fails, 4 of 26 fail, 2 of 26 fail, 1 of 26 fail, 16 of 26 fail, 1 of 26 fail"
  expect notes(tab) == [note("records", credit, journal: "one page")]
}

test "a flush that's spare because a value can't be torn is put down to luck" {
  tab = open_with("flags = 0xFFFFFFFF\nupdate Clear a flag\nflags = 0xFFFFFFFE")
  tab.click("Store, then mark")
  run_sweep(tab)
  expect tallies(tab).join(", ")
    == "none fails, none fails, 2 of 11 fail, none fails, none fails, none fails"
  expect notes(tab) == ["records", "settings", "close mark", "restored settings"].map(flush => {
    note(flush, untearable("flags"))
  })
}

test "with values that can be torn, those flushes are needed or recovery makes up for them" {
  tab = open_with("flags = 0x7FFFFFFF\nupdate Clear a flag\nflags = 0x7FFFFFFE")
  tab.click("Store, then mark")
  run_sweep(tab)
  expect tallies(tab).join(", ")
    == "none fails, 1 of 11 fail, 2 of 11 fail, none fails, none fails, 8 of 11 fail"
  expect notes(tab) == [note("settings", credit), note("close mark", credit)]
}

test "a note names the first listed setting that an update changes, and a tear before a repeat" {
  set_time_limit(2m)
  (a, b, ending) = each(
    ("2", "2", Text(credit)),
    ("0xFFFEFFFF", "2", Text(credit)),
    ("0xFFFF0000", "1", untearable("a")),
    ("1", "0xFFFF0000", repeated("a")),
    ("2", "1", repeated("b")),
  )

  tab = open_with("serial = 0xFFFFFFFF\na = 1\nb = 1\nupdate Go\nb = {b}\na = {a}")
  run_sweep(tab)
  expect notes(tab).has(note("close mark", ending))
}

// The map on a phone.

test "the largest script is swept, and fits a phone" {
  set_time_limit(4m)
  tab = open_with(largest_script())
  tab.resize(360, 740)
  run_sweep(tab)
  expect tallies(tab) == [
    "none fails", "5 of 81 fail", "25 of 81 fail", "5 of 81 fail", "none fails", "70 of 81 fail",
  ]

  tab.click("Replay step 7, Skip flushing the records")
  finish(tab)
  expect not tab.overflows_horizontally(css("html"))
}

test "with one page, the largest script's timeline and map are still usable on a phone" {
  set_time_limit(4m)
  tab = open_with(largest_script())
  tab.resize(360, 740)
  tab.click("One page")
  run_sweep(tab)
  expect tallies(tab) == [
    "none fails", "5 of 113 fail", "25 of 113 fail", "5 of 113 fail", "4 of 113 fail",
    "70 of 113 fail", "4 of 113 fail",
  ]

  // The ticks are no thinner than with a page for each update, and the squares are far wider.
  for steps in [1, 17, 64, 65, 112] {
    expect tab.bounding_box("Go to step {steps}").width >= 4.0
    expect tab.bounding_box(square("Full procedure", steps)).width >= 10.0
  }

  tops = [0, 16, 17, 40, 41].map(steps => tab.bounding_box(square("Full procedure", steps)).y)
  expect tops[0] == tops[1] < tops[2] and tops[2] == tops[3] < tops[4]

  tab.click(square("Skip flushing the erased records", 96, ".half-applied"))
  finish(tab)
  expect headline(tab) == "An update is half applied"
  expect not tab.overflows_horizontally(css("html"))
}
