// Follows README.md's example, so that it goes on running as shown.
import test_tabs { css, open_tab }
import ./helpers {
  cache, fates, finish_sweep, headline, notes, step, stored, story_text, tallies, use_script,
}

const rotate_the_key = """
  key_slot = 1
  key_check = 4021

  update Rotate the PIN key
    key_slot = 2
    key_check = 7733
  """

test "README.md's example runs from entering a script to replaying a failure" with test_tabs {
  set_time_limit(2m)
  tab = open_tab("/")
  use_script(tab, rotate_the_key)
  expect headline(tab) == "1 update to save, and a plug that can go at any moment"
  expect stored(tab) == "1 4021"

  step(tab, 9)
  expect headline(tab) == "Store key_check = 7733" and stored(tab) == "1 4021"
  expect cache(tab) == ["key_slot = 2 → settings", "key_check = 7733 → settings"]
  expect tab.texts(css(".page h4")) == ["Page 1 acknowledged"]
  tab.click("Pull the plug")
  expect headline(tab) == "The power is off, and memory is wiped"
  expect fates(tab) == ["landed", "torn"] and stored(tab) == "2 0xFFFF1E35"

  step(tab, 8)
  expect headline(tab) == "Update 1 is wholly applied" and stored(tab) == "2 7733"
  expect tab.count(css(".rules [aria-label='Kept:']")) == 4

  tab.click("Sweep")
  finish_sweep(tab)
  expect tallies(tab)
    == ["none fails", "1 of 13 fail", "3 of 13 fail", "1 of 13 fail", "none fails", "10 of 13 fail"]
  expect notes(tab) is [note] and note.ends_with("Recovery makes up for it.")

  expect tab.texts(css(".failures tbody tr:first-child td"))[..4] == [
    "Skip flushing the records",
    "5",
    "Write the commit mark",
    "Lose key_slot record. Land key_check record, commit mark.",
  ]

  tab.click("Replay step 5, Skip flushing the records")
  expect not tab.is_checked("the records") and fates(tab) == ["lost", "landed", "landed"]
  step(tab, 7)
  expect headline(tab) == "An update is half applied" and stored(tab) == "1 7733"
  expect story_text(tab) == "key_check is 7733, where 4021 belongs."
  expect tab.texts(css(".rules .broken")) == ["Each update is whole or absent"]
}
