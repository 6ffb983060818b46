// What the page shows while a journal page is erased and reused, and after a cut there.
import test_tabs { BrowserTab, css, open_tab }
import ./helpers {
  cache, choose_fate, cut_after, fates, finish, first_page, headline, step, stored,
}

with test_tabs

fn one_page_tab() -> BrowserTab {
  tab = open_tab("/")
  tab.click("One page")
  tab
}

fn page_headings(tab: BrowserTab) -> List<Text> { tab.texts(css(".page h4, .page .serves")) }

fn listing(tab: BrowserTab) -> List<Text> { tab.texts(css(".steps .what")) }

test "with one page, each update erases what the one before wrote" {
  tab = one_page_tab()
  tab.click("Go to step 13")
  expect tab.is_visible("Step 13 of 51")
    and listing(tab)[..8] == [
      "Receive update 2", "Erase the key_slot record", "Erase the key_check record",
      "Erase the commit mark", "Flush the erased records", "Erase the close mark",
      "Flush the erased close mark", "Journal currency",
    ]

  expect tab.texts(css(".steps .kind-erase .count")) == ["14", "15", "16", "18"]
  expect tab.count(css(".tick.kind-erase")) == 9
  step(tab, 2)
  expect cache(tab) == ["erase of key_slot record → page 1", "erase of key_check record → page 1"]
  expect tab.texts(css(".erasing .meaning")) == ["key_slot 1 → 2", "key_check 4021 → 7733"]
  step(tab, 3)
  expect page_headings(tab) == ["Page 1 acknowledged", "Serves update 1"]
  expect first_page(tab) == ["no record", "no record", "no commit mark", "CLOSE"]
  step(tab, 1)
  expect page_headings(tab) == ["Page 1", "Serves update 2"]
  expect first_page(tab)
    == ["no record", "no record", "no record", "no commit mark", "no close mark"]
  tab.click("Go to step 51")
  expect stored(tab) == "2 7733 392 0 10000"
  expect page_headings(tab) == ["Page 1 acknowledged", "Serves update 3"]
  expect first_page(tab) == ["floor_limit 9000 → 0", "tap_limit 15000 → 10000", "COMMIT", "CLOSE"]
}

test "with two pages, the third update goes back to the first" {
  tab = open_tab("/")
  tab.click("Two pages")
  expect page_headings(tab) == ["Page 1", "Serves update 1", "Page 2", "Serves update 2"]
  tab.click("Go to step 33")
  expect page_headings(tab)
    == ["Page 1", "Serves update 3", "Page 2 acknowledged", "Serves update 2"]
}

test "a cut while the records are erased leaves the page closed" {
  tab = one_page_tab()
  cut_after(tab, 16)
  choose_fate(tab, "erase of key_check record", "torn")
  choose_fate(tab, "erase of commit mark", "lost")
  expect fates(tab) == ["landed", "torn", "lost"]
  finish(tab)
  expect listing(tab) == ["Page 1 is closed"]
  expect first_page(tab) == ["no record", "torn record", "COMMIT", "CLOSE"]
  expect headline(tab) == "Update 2 is wholly absent" and stored(tab) == "2 7733 826 50 100"
  expect tab.is_visible("No torn record is trusted (1 in the journal)")
}

test "a torn erase of the close mark opens a page that has nothing to restore" {
  tab = one_page_tab()
  cut_after(tab, 18)
  expect fates(tab) == ["torn"] and first_page(tab)[3] == "torn close mark"
  finish(tab)
  expect listing(tab) == [
    "Page 1 is open", "Check each record", "No commit mark: undo", "Flush the restored settings",
    "Write the close mark", "Flush the close mark",
  ]

  expect headline(tab) == "Update 2 is wholly absent" and stored(tab) == "2 7733 826 50 100"
  expect first_page(tab)[3] == "CLOSE"
  expect page_headings(tab) == ["Page 1 acknowledged", "Serves update 1"]
}

test "with one page, skipping the close mark's flush can leave half a PIN key" {
  tab = one_page_tab()
  tab.click("the close mark")
  cut_after(tab, 16)
  expect tab.texts(css(".caught .what")) == [
    "close mark",
    "erase of key_slot record",
    "erase of key_check record",
    "erase of commit mark",
  ]
  choose_fate(tab, "close mark", "lost")
  choose_fate(tab, "erase of key_check record", "lost")
  choose_fate(tab, "erase of commit mark", "landed")
  finish(tab)
  expect headline(tab) == "An update is half applied" and stored(tab) == "2 4021 826 50 100"
  choose_fate(tab, "erase of key_slot record", "lost")
  finish(tab)
  expect headline(tab) == "An acknowledged update is lost" and stored(tab) == "1 4021 826 50 100"
}

test "skipping the erased records' flush can undo half of a finished update" {
  tab = one_page_tab()
  tab.click("the erased records")
  cut_after(tab, 18)
  choose_fate(tab, "erase of key_slot record", "lost")
  choose_fate(tab, "erase of key_check record", "torn")
  choose_fate(tab, "erase of close mark", "landed")
  expect fates(tab) == ["lost", "torn", "landed", "landed"]
  finish(tab)
  expect headline(tab) == "An update is half applied" and stored(tab) == "1 7733 826 50 100"
}
