import test_tabs { BrowserTab, css, open_tab }
import ../helpers { fates, finish, notes, open_with, run_sweep, stored, tallies }

with test_tabs

// Turns the table's pages until it comes to this failure.
fn recipe(tab: BrowserTab, procedure: Str, steps: Int) -> Text {
  label = "Replay step {steps}, {procedure}"
  while not tab.is_visible(label) { tab.click("Next page") }
  tab.texts(css(".failures tbody tr:has([aria-label='{label}']) .recipe")).join("|")
}

test "the table says how to cause each failure, and replays it" {
  set_time_limit(2m)
  tab = open_tab("/")
  run_sweep(tab)
  expect tab.texts(css(".failures tbody tr:has([aria-label^='Replay step 18,']) td"))[..5] == [
    "Skip flushing the records",
    "18",
    "Write the commit mark",
    "Lose currency record. Land floor_limit record, tap_limit record, commit mark.",
    "An update is half applied",
  ]

  tab.click("Replay step 18, Skip flushing the records")
  expect fates(tab) == ["lost", "landed", "landed", "landed"]
  finish(tab)
  expect stored(tab) == "2 7733 826 9000 15000" and tab.texts(css(".wrong dt")) == ["currency"]
}

test "a recipe whose first cut catches nothing begins by saying so" {
  tab = open_with("a = 1\nupdate Go\na = 2")
  run_sweep(tab)
  recipes = [2, 3, 5, 6, 8].map(steps => recipe(tab, "Skip flushing the restored settings", steps))
  second_cut = "Then cut after recovery step 6. Tear a = 1. Land close mark."
  expect recipes[..2] == ["Land a record. {second_cut}", "No writes are waiting. {second_cut}"]
  expect recipes[2..].all(recipe => recipe.starts_with("No writes are waiting. Then cut after"))
}

test "with a long cache, a recipe has one write that's out of step with the rest" {
  set_time_limit(2m)
  tab = open_tab("/")
  for flush in ["records", "commit mark", "settings", "close mark"] { tab.click("the {flush}") }
  run_sweep(tab)
  expect tallies(tab).last() == "34 of 39 fail"
  expect [7, 9, 38].map(steps => recipe(tab, "Your 4 skips together", steps)) == [
    "Lose key_slot record. Land key_check record, commit mark.",
    "Lose key_slot record, key_check record, commit mark, key_check = 7733. Land key_slot = 2.",
    "Lose 19 writes. Land key_slot = 2.",
  ]
}

test "if nothing fails, the table says so, and every flush has a note" {
  tab = open_with("a = 0xFFFFFFFF\nupdate Go\na = 0xFFFFFFFF")
  run_sweep(tab)
  expect notes(tab).size == 5 and tab.has_text(css(".failures"), "No cut point fails.")
}
