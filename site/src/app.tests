import test_tabs { css, open_tab, wait }
import ./helpers { cache, first_page, headline, step, stored, working_memory }

with test_tabs

test "the page opens on a blank journal, with nothing to go back to" {
  tab = open_tab("/")
  expect tab.texts(css(".settings dt"))
    == ["key_slot", "key_check", "currency", "floor_limit", "tap_limit"]
  expect stored(tab) == "1 4021 826 50 100"
  expect first_page(tab) == ["no record", "no record", "no commit mark", "no close mark"]
  expect tab.is_disabled("Back") and tab.is_disabled("Start over")
}

test "records wait in the cache until they're flushed" {
  tab = open_tab("/")
  step(tab, 3)
  expect working_memory(tab) == ["key_slot 1 → 2", "key_check 4021 → 7733"]
  expect cache(tab) == ["key_slot record → page 1", "key_check record → page 1"]
  expect tab.texts(css(".awaited .meaning")) == ["no record", "no record"]
  step(tab, 1)
  expect headline(tab) == "Flush the records" and cache(tab).is_empty()
  expect tab.texts(css(".fresh .meaning")) == ["key_slot 1 → 2", "key_check 4021 → 7733"]

  // The tag has 8 zero bits, and each value 31, which makes 70, or 0x46.
  expect tab.texts(css(".bytes"))[0] == "00 01000000 02000000 46"
}

test "an update is marked, then acknowledged, then stored" {
  tab = open_tab("/")
  step(tab, 6)
  expect first_page(tab)[2] == "COMMIT" and not tab.is_visible("acknowledged")
  step(tab, 1)
  expect tab.texts(css(".page h4")) == ["Page 1 acknowledged", "Page 2", "Page 3"]
  step(tab, 2)
  expect cache(tab) == ["key_slot = 2 → settings", "key_check = 7733 → settings"]
  expect stored(tab) == "1 4021 826 50 100"
  expect tab.texts(css(".awaited dt")) == ["key_slot", "key_check"]
  step(tab, 1)
  expect stored(tab) == "2 7733 826 50 100"
}

test "the listing follows the update that the latest step was in" {
  tab = open_tab("/")
  tab.click("Go to step 12")
  expect tab.is_visible("Update 1 of 3") and tab.count(css(".steps li")) == 12
  expect tab.texts(css(".steps [aria-current] .what")) == ["Flush the close mark"]
  step(tab, 1)
  expect tab.is_visible("Update 2 of 3") and tab.count(css(".steps li")) == 14
  expect tab.texts(css(".steps .taken .what")) == ["Receive update 2"]
  expect tab.is_visible("Step 13 of 38") and tab.count(css(".tick.taken")) == 13
}

test "Back takes back a step, and Start over all of them" {
  tab = open_tab("/")
  tab.click("Go to step 10")
  tab.click("Back")
  expect stored(tab) == "1 4021 826 50 100" and cache(tab).size == 2
  tab.click("Start over")
  expect tab.is_visible("Ready") and cache(tab).is_empty()
}

test "Play can be paused, and stops by itself at the end" {
  tab = open_tab("/")
  tab.click("Play")
  wait(2s)
  tab.click("Pause")
  wait(10s)
  expect tab.is_visible("Step 3 of 38")
  tab.click("Play")
  wait(1m)
  expect stored(tab) == "2 7733 392 0 10000"
  expect tab.is_disabled("Play") and tab.is_disabled("Step")
}
