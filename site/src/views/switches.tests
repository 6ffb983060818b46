import test_tabs { BrowserTab, css, open_tab }
import ../helpers { cache, cut_after, open_with, run_sweep, square, step, tip_and_fee, use_script }

with test_tabs

fn journal_size(tab: BrowserTab) -> List<Text> {
  tab.texts(css("[aria-label=Journal] [aria-pressed=true]"))
}

test "changing the procedure keeps the place in the script, and takes back the cuts" {
  tab = open_tab("/")
  cut_after(tab, 5)
  step(tab, 2)
  tab.click("Mark, then store")
  expect tab.is_visible("Recovery step 2 of 10")
  tab.click("the records")
  expect tab.is_visible("Step 5 of 38") and cache(tab).size == 3
  tab.click("the records")
  expect tab.is_visible("Full procedure") and cache(tab).size == 1
}

test "changing the size starts over, and the size outlasts other changes" {
  tab = open_tab("/")
  expect journal_size(tab) == ["A page for each update"]
  cut_after(tab, 9)
  tab.click("A page for each update")
  expect tab.count(css(".cut-card")) == 1
  tab.click("One page")
  expect tab.is_visible("Ready") and tab.is_disabled("Back")
  tab.click("Go to step 50")
  tab.click("Store, then mark")
  tab.click("the records")
  expect tab.is_visible("Step 50 of 51") and journal_size(tab) == ["One page"]
}

test "the erased records' switch counts as on while no page is reused" {
  tab = open_tab("/")
  tab.click("One page")
  tab.click("the erased records")
  tab.click("Go to step 45")
  expect tab.is_visible("1 flush skipped")
  tab.click("A page for each update")
  expect tab.is_visible("Ready") and tab.is_visible("Full procedure")
  expect tab.is_disabled("the erased records") and tab.is_checked("the erased records")
  tab.click("the records")
  expect tab.is_visible("1 flush skipped")
  tab.click("Two pages")
  expect tab.is_enabled("the erased records") and tab.is_visible("2 flushes skipped")
}

test "the journal's size outlasts a new script, and a skip counts only if a page is reused" {
  tab = open_tab("/")
  tab.click("Two pages")
  tab.click("the erased records")
  use_script(tab, tip_and_fee)
  expect tab.attribute("Two pages", "aria-pressed") == "true" and tab.count(css(".page")) == 1
  expect tab.is_disabled("the erased records") and tab.is_visible("Full procedure")
  expect tab.count(css(".map-row")) == 6
}

test "a replay sets every switch to its row's, even a disabled one" {
  tab = open_with("a = 1\nupdate Go\na = 2\nupdate On\na = 3")
  for label in ["One page", "the erased records", "A page for each update"] { tab.click(label) }
  run_sweep(tab)
  is_replayed = each(true, false)
  if is_replayed { tab.click(square("Full procedure", 3)) }
  tab.click("One page")
  expect tab.is_checked("the erased records") == is_replayed
}
