import test_tabs { BrowserTab, css, open_tab, wait }
import ./helpers {
  fates, finish, finish_sweep, headline, is_swept, key_and_image, largest_script, notes, open_with,
  run_sweep, set_and_clear, square, stored, tallies,
}

with test_tabs

// The updates have 2, 3 and 2 changes. sweep.tests has the failing points for one update.
test "the map counts and marks the failures of each skipped flush" {
  set_time_limit(2m)
  tab = open_tab("/")
  run_sweep(tab)
  expect tallies(tab) == [
    "none fails", "3 of 39 fail", "10 of 39 fail", "3 of 39 fail", "none fails", "32 of 39 fail",
  ]

  for steps in [5, 18, 31] {
    expect tab.count(square("Skip flushing the records", steps, ".half-applied")) == 1
  }

  expect tab.count(square("Skip flushing the commit mark", 7, ".lost")) == 1
  expect tab.count(css(".map .twice")) == 32 and tab.count(css(".map .safe")) == 6 * 39 - 48
  expect tab.attribute(square("Skip flushing the settings", 11), "aria-label")
    == "Step 11, Write the close mark: An update is half applied"
}

test "a square, its line in the table and their replays all give the worst failure" {
  set_time_limit(2m)
  tab = open_tab("/")
  run_sweep(tab)
  expect tab.texts(css(".intro .note"))[0].contains("A square shows the worst failure that one cut")
  tab.click(square("Skip flushing the settings", 11, ".half-applied"))
  finish(tab)
  expect headline(tab) == "An update is half applied"

  tab.click("Next page")
  expect tab.texts(css(".failures tbody tr:has([aria-label$='the settings']) td:nth-child(5)"))
    == ["An update is half applied", "An update is half applied", "An update is half applied"]
  tab.click("Start over")
  tab.click("Replay step 11, Skip flushing the settings")
  finish(tab)
  expect headline(tab) == "An update is half applied"
}

test "a failure that could be of either kind has a square of its own" {
  set_time_limit(2m)
  tab = open_with(set_and_clear)
  run_sweep(tab)
  expect tab.attribute(
    square("Skip flushing the records", 25, ".lost-or-half-applied"),
    "aria-label",
  ) == "Step 25, Write the commit mark: An update is lost or half applied"
  expect tab.count(square("Skip flushing the commit mark", 6, ".lost")) == 1
}

test "a square replays its cut on the bench, under its own procedure" {
  set_time_limit(2m)
  tab = open_tab("/")
  run_sweep(tab)
  tab.click(square("Skip flushing the commit mark", 7))
  expect tab.is_visible("Cut after step 7") and fates(tab) == ["lost"]
  expect not tab.is_checked("the commit mark")
  expect tab.texts(css(".current .name")) == ["Skip flushing the commit mark"]
  finish(tab)
  expect headline(tab) == "An acknowledged update is lost"

  tab.click(square("Skip flushing the restored settings", 9))
  expect tab.count(css(".cut-card")) == 2
  finish(tab)
  expect headline(tab) == "An update is half applied"

  tab.click(square("Full procedure", 22))
  finish(tab)
  expect stored(tab) == "2 7733 392 9000 15000"
}

test "the sweep follows the procedure, even if that changes partway through" {
  set_time_limit(2m)
  tab = open_tab("/")
  tab.click("Sweep")
  wait(500ms)
  expect tab.is_visible("Sweeping…")
  tab.click("Store, then mark")
  tab.click("the settings")
  tab.click("the close mark")
  finish_sweep(tab)
  expect notes(tab).map(text => Text(text.cut(',').0))
    == ["Skipping the flush after the settings", "Skipping the flush after the close mark"]
  expect tab.texts(css(".current .name")) == ["Your 2 skips together"]
  expect tallies(tab) == [
    "none fails", "7 of 39 fail", "6 of 39 fail", "none fails", "none fails", "32 of 39 fail",
    "none fails",
  ]
}

test "with one page, every flush is needed, and the erased records have a row" {
  set_time_limit(2m)
  tab = open_tab("/")
  tab.click("One page")
  run_sweep(tab)
  expect tallies(tab) == [
    "none fails", "3 of 52 fail", "10 of 52 fail", "3 of 52 fail", "2 of 52 fail", "32 of 52 fail",
    "2 of 52 fail",
  ]

  expect notes(tab).is_empty()
  expect tab.attribute(square("Skip flushing the close mark", 37), "aria-label")
    == "Step 37, Erase the commit mark: An update is half applied"
  tab.click(square("Skip flushing the erased records", 18, ".half-applied"))
  expect tab.is_visible("Cut after step 18") and not tab.is_checked("the erased records")
  finish(tab)
  expect headline(tab) == "An update is half applied"

  tab.click("Next page")
  expect tab.texts(
    css(".failures tbody tr:has([aria-label$='16, Skip flushing the close mark']) td")
  )[3]
    == "Lose close mark, erase of key_slot record. Tear erase of key_check record, erase of commit mark."

  tab.click("Store, then mark")
  tab.click("the records")
  finish_sweep(tab)
  expect tallies(tab)[..7] == [
    "none fails", "7 of 52 fail", "6 of 52 fail", "none fails", "2 of 52 fail", "32 of 52 fail",
    "2 of 52 fail",
  ]

  expect tab.texts(css(".map .name"))[6..]
    == ["Skip flushing the erased records", "Your 2 skips together"]
}

test "the sweep follows the journal's size, and says for which a flush is spare" {
  set_time_limit(2m)
  tab = open_tab("/")
  tab.click("One page")
  tab.click("the erased records")
  tab.click("Sweep")
  wait(500ms)
  expect tab.is_visible("Sweeping…")
  tab.click("Two pages")
  finish_sweep(tab)
  expect tallies(tab) == [
    "none fails", "3 of 45 fail", "10 of 45 fail", "3 of 45 fail", "none fails", "32 of 45 fail",
    "1 of 45 fail",
  ]

  expect notes(tab) == [
    "Skipping the flush after the close mark, and no other, breaks no rule in this script with two pages. Recovery makes up for it.",
  ]

  tab.click("A page for each update")
  finish_sweep(tab)
  expect tallies(tab) == [
    "none fails", "3 of 39 fail", "10 of 39 fail", "3 of 39 fail", "none fails", "32 of 39 fail",
  ]

  expect tab.texts(css(".current .name")) == ["Full procedure"]
  expect tab.has_text(css(".spare"), "in this script with a page for each update.")

  // This size has been swept already.
  tab.click("Two pages")
  expect is_swept(tab) and tab.count(css(".map .safe")) == 7 * 45 - 49
}

test "the table says how to cause each failure, and replays it" {
  set_time_limit(2m)
  tab = open_tab("/")
  run_sweep(tab)
  expect tab.texts(css(".failures tbody tr:has([aria-label^='Replay step 18,']) td"))[..5] == [
    "Skip flushing the records",
    "18",
    "Write the commit mark",
    "Lose currency record. Land floor_limit record, tap_limit record, commit mark.",
    "An update is half applied",
  ]

  tab.click("Replay step 18, Skip flushing the records")
  expect fates(tab) == ["lost", "landed", "landed", "landed"]
  finish(tab)
  expect stored(tab) == "2 7733 826 9000 15000" and tab.texts(css(".wrong dt")) == ["currency"]
}

// What became of each square, without the name of its step.
fn square_results(tab: BrowserTab) -> List<Text> {
  List.filled_by(tab.count(css(".map-row")), row => {
    name = tab.texts(css(".map .name"))[row]
    List
      .filled_by(tab.count(css(".map-row[aria-label='{name}'] .square")), steps => {
        label = tab.attribute(square(name, steps), "aria-label") else panic("a square has no label")
        Text(label.cut(':').1 else panic("a square has no result"))
      })
      .join("|")
  })
}

test "the sweep gives a hex setting's values in hex, and finds the same in decimal" {
  set_time_limit(2m)
  (journal, wanted) = each(
    (
      "A page for each update",
      "none fails, 1 of 23 fail, 5 of 23 fail, 2 of 23 fail, none fails, 18 of 23 fail",
    ),
    (
      "One page",
      "none fails, 1 of 29 fail, 5 of 29 fail, 2 of 29 fail, 1 of 29 fail, 18 of 29 fail, 1 of 29 fail",
    ),
  )

  in_decimal = key_and_image
    .replace("0xcbf43926", "3421780262")
    .replace("0X8CA64D", "9217613")
    .replace("0xd5d44f", "14013519")
    .replace("0x6D182000", "1830297600")

  (tab, other) = (open_with(key_and_image), open_with(in_decimal))
  expect stored(other) == "3421780262 9217613 1798761600"
  for swept in [tab, other] {
    swept.click(journal)
    run_sweep(swept)
    expect tallies(swept).join(", ") == wanted
  }

  expect square_results(tab) == square_results(other)
  expect tab.attribute(square("Full procedure", 8), "aria-label")
    == "Step 8, Store key_check = 0x00D5D44F: Always recovers"
  expect tab.texts(css(".failures tbody tr:has([aria-label^='Replay step 8,']) td"))[2..4]
    == ["Store key_check = 0x00D5D44F", "Lose commit mark, key_check = 0x00D5D44F."]
}

test "a script whose values can't be torn is swept with every flush skipped" {
  set_time_limit(2m)
  tab = open_with("crc = 0xFFFFFFFF\n" + "update Again\ncrc = 4294967295\n".repeat(5))
  for flush in ["records", "commit mark", "settings", "close mark", "restored settings"] {
    tab.click("the {flush}")
  }

  run_sweep(tab)
  expect tallies(tab) == List.filled(7, Text("none fails"))
}

test "the largest script is swept, and fits a phone" {
  set_time_limit(4m)
  tab = open_with(largest_script())
  tab.resize(360, 740)
  run_sweep(tab)
  expect tallies(tab) == [
    "none fails", "5 of 81 fail", "25 of 81 fail", "5 of 81 fail", "none fails", "70 of 81 fail",
  ]

  tab.click("Replay step 7, Skip flushing the records")
  finish(tab)
  expect not tab.overflows_horizontally(css("html"))
}

test "with one page, the largest script's timeline and map are still usable on a phone" {
  set_time_limit(4m)
  tab = open_with(largest_script())
  tab.resize(360, 740)
  tab.click("One page")
  run_sweep(tab)
  expect tallies(tab) == [
    "none fails", "5 of 113 fail", "25 of 113 fail", "5 of 113 fail", "4 of 113 fail",
    "70 of 113 fail", "4 of 113 fail",
  ]

  // The ticks are no thinner than with a page for each update, and the squares are far wider.
  for steps in [1, 17, 64, 65, 112] {
    expect tab.bounding_box("Go to step {steps}").width >= 4.0
    expect tab.bounding_box(square("Full procedure", steps)).width >= 10.0
  }

  tops = [0, 16, 17, 40, 41].map(steps => tab.bounding_box(square("Full procedure", steps)).y)
  expect tops[0] == tops[1] < tops[2] and tops[2] == tops[3] < tops[4]

  tab.click(square("Skip flushing the erased records", 96, ".half-applied"))
  finish(tab)
  expect headline(tab) == "An update is half applied"
  expect not tab.overflows_horizontally(css("html"))
}

// Turns the table's pages until it comes to this failure.
fn recipe(tab: BrowserTab, procedure: Str, steps: Int) -> Text {
  label = "Replay step {steps}, {procedure}"
  while not tab.is_visible(label) { tab.click("Next page") }
  tab.texts(css(".failures tbody tr:has([aria-label='{label}']) .recipe")).join("|")
}

test "a recipe whose first cut catches nothing begins by saying so" {
  tab = open_with("a = 1\nupdate Go\na = 2")
  run_sweep(tab)
  recipes = [2, 3, 5, 6, 8].map(steps => recipe(tab, "Skip flushing the restored settings", steps))
  second_cut = "Then cut after recovery step 6. Tear a = 1. Land close mark."
  expect recipes[..2] == ["Land a record. {second_cut}", "No writes are waiting. {second_cut}"]
  expect recipes[2..].all(recipe => recipe.starts_with("No writes are waiting. Then cut after"))
}

test "a replay sets every switch to its row's, even a disabled one" {
  tab = open_with("a = 1\nupdate Go\na = 2\nupdate On\na = 3")
  for label in ["One page", "the erased records", "A page for each update"] { tab.click(label) }
  run_sweep(tab)
  is_replayed = each(true, false)
  if is_replayed { tab.click(square("Full procedure", 3)) }
  tab.click("One page")
  expect tab.is_checked("the erased records") == is_replayed
}

test "a square's label gives its step and its result, and says if that takes a second cut" {
  tab = open_with("a = 1\nupdate Go\na = 2")
  run_sweep(tab)
  expect tab.attribute(square("Skip flushing the restored settings", 0), "aria-label")
    == "Step 0, The start: Always recovers"
  expect tab.attribute(square("Skip flushing the restored settings", 3), "aria-label")
    == "Step 3, Flush the records: An update is half applied, after a second cut"
}

test "if nothing fails, the table says so, and every flush has a note" {
  tab = open_with("a = 0xFFFFFFFF\nupdate Go\na = 0xFFFFFFFF")
  run_sweep(tab)
  expect notes(tab).size == 5 and tab.has_text(css(".failures"), "No cut point fails.")
}

test "with a long cache, a recipe has one write that's out of step with the rest" {
  set_time_limit(2m)
  tab = open_tab("/")
  for flush in ["records", "commit mark", "settings", "close mark"] { tab.click("the {flush}") }
  run_sweep(tab)
  expect tallies(tab).last() == "34 of 39 fail"
  expect [7, 9, 38].map(steps => recipe(tab, "Your 4 skips together", steps)) == [
    "Lose key_slot record. Land key_check record, commit mark.",
    "Lose key_slot record, key_check record, commit mark, key_check = 7733. Land key_slot = 2.",
    "Lose 19 writes. Land key_slot = 2.",
  ]
}
