import test_tabs { becomes_true, css, open_tab, wait }
import ./helpers {
  finish_sweep, is_swept, notes, open_with, run_sweep, tallies, tip_and_fee, use_script,
}

with test_tabs

test "the sweep follows the procedure, even if that changes partway through" {
  set_time_limit(2m)
  tab = open_tab("/")
  tab.click("Sweep")
  wait(500ms)
  expect tab.is_visible("Sweeping…")
  tab.click("Store, then mark")
  tab.click("the settings")
  tab.click("the close mark")
  finish_sweep(tab)
  expect notes(tab).map(text => Text(text.cut(',').0))
    == ["Skipping the flush after the settings", "Skipping the flush after the close mark"]
  expect tab.texts(css(".current .name")) == ["Your 2 skips together"]
  expect tallies(tab) == [
    "none fails", "7 of 39 fail", "6 of 39 fail", "none fails", "none fails", "32 of 39 fail",
    "none fails",
  ]
}

test "the sweep follows the journal's size, and says for which a flush is spare" {
  set_time_limit(2m)
  tab = open_tab("/")
  tab.click("One page")
  tab.click("the erased records")
  tab.click("Sweep")
  wait(500ms)
  expect tab.is_visible("Sweeping…")
  tab.click("Two pages")
  finish_sweep(tab)
  expect tallies(tab) == [
    "none fails", "3 of 45 fail", "10 of 45 fail", "3 of 45 fail", "none fails", "32 of 45 fail",
    "1 of 45 fail",
  ]

  expect notes(tab) == [
    "Skipping the flush after the close mark, and no other, breaks no rule in this script with two pages. Recovery makes up for it.",
  ]

  tab.click("A page for each update")
  finish_sweep(tab)
  expect tallies(tab) == [
    "none fails", "3 of 39 fail", "10 of 39 fail", "3 of 39 fail", "none fails", "32 of 39 fail",
  ]

  expect tab.texts(css(".current .name")) == ["Full procedure"]
  expect tab.has_text(css(".spare"), "in this script with a page for each update.")

  // This size has been swept already.
  tab.click("Two pages")
  expect is_swept(tab) and tab.count(css(".map .safe")) == 7 * 45 - 49
}

test "a sweep's results never outlast their script" {
  set_time_limit(2m)
  tab = open_tab("/")
  tab.click("Run the sweep")
  expect becomes_true(1m, () => tab.is_visible("10 of 39 fail"))
  use_script(tab, tip_and_fee)
  finish_sweep(tab)
  expect tallies(tab)
    == ["none fails", "1 of 13 fail", "3 of 13 fail", "1 of 13 fail", "none fails", "10 of 13 fail"]
}

test "a script whose values can't be torn is swept with every flush skipped" {
  set_time_limit(2m)
  tab = open_with("crc = 0xFFFFFFFF\n" + "update Again\ncrc = 4294967295\n".repeat(5))
  for flush in ["records", "commit mark", "settings", "close mark", "restored settings"] {
    tab.click("the {flush}")
  }

  run_sweep(tab)
  expect tallies(tab) == List.filled(7, Text("none fails"))
}
