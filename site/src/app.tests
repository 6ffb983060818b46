import test_tabs { BrowserTab, css, open_tab, wait }
import ./helpers {
  cache, choose_fate, cut_after, fates, finish, first_page, headline, largest_script,
  lock_and_unlock, open_with, step, stored, story_text, working_memory,
}

with test_tabs

test "the page opens on a blank journal, with nothing to go back to" {
  tab = open_tab("/")
  expect tab.texts(css(".settings dt"))
    == ["key_slot", "key_check", "currency", "floor_limit", "tap_limit"]
  expect stored(tab) == "1 4021 826 50 100"
  expect first_page(tab) == ["no record", "no record", "no commit mark", "no close mark"]
  expect tab.is_disabled("Back") and tab.is_disabled("Start over")
}

test "records wait in the cache until they're flushed" {
  tab = open_tab("/")
  step(tab, 3)
  expect working_memory(tab) == ["key_slot 1 → 2", "key_check 4021 → 7733"]
  expect cache(tab) == ["key_slot record → page 1", "key_check record → page 1"]
  expect tab.texts(css(".awaited .meaning")) == ["no record", "no record"]
  step(tab, 1)
  expect headline(tab) == "Flush the records" and cache(tab).is_empty()
  expect tab.texts(css(".fresh .meaning")) == ["key_slot 1 → 2", "key_check 4021 → 7733"]

  // The tag has 8 zero bits, and each value 31, which makes 70, or 0x46.
  expect tab.texts(css(".bytes"))[0] == "00 01000000 02000000 46"
}

test "an update is marked, then acknowledged, then stored" {
  tab = open_tab("/")
  step(tab, 6)
  expect first_page(tab)[2] == "COMMIT" and tab.texts(css(".page h4"))[0] == "Page 1"
  step(tab, 1)
  expect tab.texts(css(".page h4")) == ["Page 1 acknowledged", "Page 2", "Page 3"]
  step(tab, 2)
  expect cache(tab) == ["key_slot = 2 → settings", "key_check = 7733 → settings"]
  expect stored(tab) == "1 4021 826 50 100"
  expect tab.texts(css(".awaited dt")) == ["key_slot", "key_check"]
  step(tab, 1)
  expect stored(tab) == "2 7733 826 50 100"
}

test "the listing follows the update that the latest step was in" {
  tab = open_tab("/")
  tab.click("Go to step 12")
  expect tab.is_visible("Update 1 of 3") and tab.count(css(".steps li")) == 12
  expect tab.texts(css(".steps [aria-current] .what")) == ["Flush the close mark"]
  step(tab, 1)
  expect tab.is_visible("Update 2 of 3") and tab.count(css(".steps li")) == 14
  expect tab.texts(css(".steps .taken .what")) == ["Receive update 2"]
  expect tab.is_visible("Step 13 of 38") and tab.count(css(".tick.taken")) == 13
}

test "Back takes back a step, and Start over all of them" {
  tab = open_tab("/")
  tab.click("Go to step 10")
  tab.click("Back")
  expect stored(tab) == "1 4021 826 50 100" and cache(tab).size == 2
  tab.click("Start over")
  expect tab.is_visible("Ready") and cache(tab).is_empty()
}

test "Play can be paused, and stops by itself at the end" {
  tab = open_tab("/")
  tab.click("Play")
  wait(2s)
  tab.click("Pause")
  wait(10s)
  expect tab.is_visible("Step 3 of 38")
  tab.click("Play")
  wait(1m)
  expect stored(tab) == "2 7733 392 0 10000"
  expect tab.is_disabled("Play") and tab.is_disabled("Step")
}

test "a cut wipes memory and tears the newest write, which recovery then redoes" {
  tab = open_tab("/")
  cut_after(tab, 9)
  expect working_memory(tab).is_empty() and cache(tab).is_empty() and tab.is_visible("Wiped")
  expect tab.has_text(css(".story"), "The cut caught 2 writes in the cache: 1 torn, 1 landed.")
  expect stored(tab) == "2 0xFFFF1E35 826 50 100" and tab.texts(css(".torn dt")) == ["key_check"]
  expect tab.attribute(css(".tick.cut"), "aria-label") == "Go to step 9"
  expect tab.is_disabled("Pull the plug") and tab.is_focused("Step")
  step(tab, 3)
  expect working_memory(tab) == ["key_slot 1 → 2", "key_check 4021 → 7733"]
  expect tab.is_visible("Plan: redo page 1") and tab.is_visible("Recovery step 3 of 10")
  finish(tab)
  expect stored(tab) == "2 7733 826 50 100" and first_page(tab)[3] == "CLOSE"
}

test "a cut that catches nothing says so, and an update with no commit mark is undone" {
  tab = open_tab("/")
  cut_after(tab, 4)
  expect tab.texts(css(".cut-card .note")) == ["No writes were waiting."]
  expect story_text(tab).starts_with("The cache was empty, so flash is as it was.")
  finish(tab)
  expect headline(tab) == "Update 1 is wholly absent"
  expect story_text(tab) == "It was never acknowledged, so the host still has it to send again."
}

test "a cut's card speaks of erases only if it caught some" {
  tab = open_tab("/")
  cut_after(tab, 9)
  expect tab.texts(css(".cut-card .note")) == ["Choose how far each write had got."]
  tab.click("One page")
  cut_after(tab, 15)
  expect tab.texts(css(".cut-card .note")) == ["Choose how far each write or erase had got."]
  expect story_text(tab).starts_with("The cut caught 2 erases in the cache: 1 torn, 1 landed.")
}

test "a real value that begins with 0xFFFF isn't shown as torn, and tearing it does no harm" {
  tab = open_with("expiry = 4294967295\nupdate Go\nexpiry = 4294901760")
  expect stored(tab) == "4294967295" and tab.count(css(".torn")) == 0
  cut_after(tab, 7)
  expect fates(tab) == ["torn"] and stored(tab) == "4294901760" and tab.count(css(".torn")) == 0
  expect first_page(tab)[0] == "expiry 4294967295 → 4294901760"
}

test "a torn value is shown as torn, even if a later update will send the same bits" {
  tab = open_with("a = 1\nupdate Go\na = 2\nupdate On\na = 4294901762")
  cut_after(tab, 7)
  expect stored(tab) == "0xFFFF0002" and tab.texts(css(".torn dt")) == ["a"]
  tab.click("Go to step 20")
  expect stored(tab) == "4294901762" and tab.count(css(".torn")) == 0
}

test "a torn record never reaches working memory" {
  tab = open_tab("/")
  cut_after(tab, 3)
  expect first_page(tab)[..2] == ["key_slot 1 → 2", "torn record"]
  expect tab.texts(css(".torn .bytes")) == ["01 B50F0000 FFFFFFFF FF"]
  step(tab, 3)
  expect working_memory(tab) == ["key_slot 1 → 2"] and tab.is_visible("Plan: undo page 1")
  finish(tab)
  expect stored(tab) == "1 4021 826 50 100"
}

test "the commit mark's fate decides between undo and redo" {
  tab = open_tab("/")
  cut_after(tab, 5)
  finish(tab)
  expect first_page(tab)[2] == "torn commit mark" and stored(tab) == "1 4021 826 50 100"
  choose_fate(tab, "commit mark", "landed")
  expect fates(tab) == ["landed"] and tab.is_visible("Power cut 1")
  finish(tab)
  expect stored(tab) == "2 7733 826 50 100"
}

test "a cut during recovery starts it again" {
  tab = open_tab("/")
  cut_after(tab, 9)
  step(tab, 4)
  tab.click("Pull the plug")
  expect tab.texts(css(".cut-card h3")) == ["Cut after step 9", "Cut after recovery step 4"]
  expect stored(tab) == "0xFFFF0002 0xFFFF1E35 826 50 100"
  finish(tab)
  expect stored(tab) == "2 7733 826 50 100"
}

test "changing the first cut forgets the second" {
  tab = open_tab("/")
  cut_after(tab, 9)
  step(tab, 4)
  tab.click("Pull the plug")
  choose_fate(tab, "key_check = 7733", "lost")
  expect fates(tab) == ["landed", "lost"] and stored(tab) == "2 4021 826 50 100"
}

test "Back plugs the terminal in again, with its cache as it was" {
  tab = open_tab("/")
  cut_after(tab, 9)
  tab.click("Back")
  expect tab.is_visible("Step 9 of 38") and cache(tab).size == 2
  expect stored(tab) == "1 4021 826 50 100"
}

test "a cut stops Play, and can come before the first step" {
  tab = open_tab("/")
  tab.click("Pull the plug")
  expect tab.is_visible("Cut before the first step")
  tab.click("Play")
  tab.click("Pull the plug")
  wait(10s)
  expect tab.is_visible("Power cut 2") and tab.is_visible("Play")
}

test "a finished recovery says what became of the update" {
  tab = open_tab("/")
  cut_after(tab, 15)
  finish(tab)
  expect headline(tab) == "Update 2 is wholly absent" and tab.count(css(".rules .broken")) == 0
  expect tab.is_visible("No torn record is trusted (1 in the journal)")
  cut_after(tab, 19)
  finish(tab)
  expect headline(tab) == "Update 2 is wholly applied"
  expect tab.is_visible("The host hadn't been told yet, so either outcome would have been fair.")
  cut_after(tab, 26)
  finish(tab)
  expect headline(tab) == "Update 2 is wholly applied"
  expect tab.is_visible("The host was told that it was saved, and it is.")
}

test "running recovery again finds nothing to do" {
  tab = open_tab("/")
  cut_after(tab, 9)
  finish(tab)
  tab.click("Run recovery again")
  wait(10s)
  expect tab.texts(css(".steps .taken .what"))
    == ["Page 1 is closed", "Page 2 is blank", "Page 3 is blank"]
  expect stored(tab) == "2 7733 826 50 100" and headline(tab) == "Update 1 is wholly applied"
}

test "storing first gives recovery real work to undo" {
  tab = open_tab("/")
  tab.click("Store, then mark")
  cut_after(tab, 7)
  expect stored(tab) == "2 7733 826 50 100"
  finish(tab)
  expect stored(tab) == "1 4021 826 50 100" and headline(tab) == "Update 1 is wholly absent"
}

test "skipping the records' flush can leave an update half applied" {
  tab = open_tab("/")
  expect tab.is_visible("Full procedure")
  tab.click("the records")
  expect tab.is_visible("1 flush skipped") and tab.count(css(".tick.kind-skipped")) == 3
  cut_after(tab, 5)
  choose_fate(tab, "key_check record", "lost")
  choose_fate(tab, "commit mark", "landed")
  finish(tab)
  expect headline(tab) == "An update is half applied"
  expect tab.is_visible("key_slot is 2, where 1 belongs.")
  expect tab.texts(css(".terminal text")) == ["BAD", "SETTINGS"]
  expect tab.texts(css(".rules .broken")) == ["Each update is whole or absent"]
}

test "running recovery again doesn't mend a half-applied update" {
  tab = open_tab("/")
  tab.click("the records")
  cut_after(tab, 5)
  choose_fate(tab, "key_check record", "lost")
  choose_fate(tab, "commit mark", "landed")
  expect fates(tab) == ["landed", "lost", "landed"]
  finish(tab)
  tab.click("Run recovery again")
  wait(10s)
  expect tab.texts(css(".steps .taken .what"))
    == ["Page 1 is closed", "Page 2 is blank", "Page 3 is blank"]
  expect stored(tab) == "2 4021 826 50 100" and headline(tab) == "An update is half applied"
  expect tab.texts(css(".rules .broken")) == ["Each update is whole or absent"]
}

test "skipping the commit mark's flush can lose an acknowledged update" {
  tab = open_tab("/")
  tab.click("the commit mark")
  cut_after(tab, 7)
  finish(tab)
  expect headline(tab) == "An acknowledged update is lost"
  expect tab.is_visible("key_slot is 1, where 2 belongs. key_check is 4021, where 7733 belongs.")
  expect tab.texts(css(".rules .broken")) == ["Every acknowledged update survives"]
}

test "half of an acknowledged update breaks both rules, and no others" {
  tab = open_tab("/")
  tab.click("the settings")
  cut_after(tab, 11)
  choose_fate(tab, "key_check = 7733", "lost")
  choose_fate(tab, "close mark", "landed")
  finish(tab)
  expect stored(tab) == "2 4021 826 50 100" and headline(tab) == "An update is half applied"
  expect tab.is_visible("key_check is 4021, where 7733 belongs.")
  expect tab.texts(css(".rules .broken"))
    == ["Each update is whole or absent", "Every acknowledged update survives"]
}

// Update 1 is stored in full, and recovery then redoes just one of update 2's changes.
test "half of an update that puts an old value back isn't ticked as whole" {
  tab = open_with(lock_and_unlock)
  tab.click("the records")
  cut_after(tab, 15)
  choose_fate(tab, "image record", "lost")
  choose_fate(tab, "commit mark", "landed")
  finish(tab)
  expect stored(tab) == "0 1" and tab.texts(css(".steps .what")).has("Redo locked = 0")
  expect headline(tab) == "An update is lost or half applied"
  expect tab.texts(css(".rules li:has([aria-label='Unclear:'])"))
    == ["Each update is whole or absent", "Every acknowledged update survives"]
}

test "an update that changes no value isn't called applied after it's undone" {
  tab = open_with("a = 1\nb = 2\nupdate The same again\na = 1\nb = 2")
  cut_after(tab, 4)
  finish(tab)
  expect tab.texts(css(".steps .what")).has("No commit mark: undo")
  expect headline(tab) == "Update 1 changes no value"
}

test "a torn close mark leaves its page open, so the update is redone" {
  tab = open_tab("/")
  tab.click("the settings")
  cut_after(tab, 11)
  choose_fate(tab, "key_check = 7733", "lost")
  expect first_page(tab)[3] == "torn close mark" and stored(tab) == "2 4021 826 50 100"
  finish(tab)
  expect first_page(tab)[3] == "CLOSE" and stored(tab) == "2 7733 826 50 100"
}

test "the terminal's display follows it through a cut, and its plug can be pulled" {
  tab = open_tab("/")
  tab.click("Go to step 13")
  expect tab.texts(css(".terminal text")) == ["UPDATE 2/3", "KEEP ON"]
  tab.click(css(".terminal .grip"))
  expect tab.attribute(css(".terminal"), "aria-label") == "The terminal is unplugged."
  tab.click(css(".terminal .grip"))
  expect tab.count(css(".cut-card")) == 1
  step(tab, 1)
  expect tab.texts(css(".terminal text")) == ["RECOVERING", "PLEASE WAIT"]
  finish(tab)
  expect tab.texts(css(".terminal text")) == ["READY", "RECOVERED"]
}

test "the terminal's display is ready for a card at the start, and has saved all at the end" {
  tab = open_tab("/")
  expect tab.texts(css(".terminal text")) == ["READY", "TAP CARD"]
  expect headline(tab) == "3 updates to save, and a plug that can go at any moment"
  tab.click("Go to step 38")
  expect tab.texts(css(".terminal text")) == ["READY", "ALL SAVED"]
}

test "the keys drive the bench, and do nothing past either end" {
  tab = open_tab("/")
  for key in ["left", "right", "right", "right", "left"] { tab.press(key) }
  expect tab.is_visible("Step 2 of 38")
  for key in ["x", "x", "p"] { tab.press(key) }
  wait(1m)
  for key in ["right", "p"] { tab.press(key) }
  expect headline(tab) == "Update 1 is wholly absent" and tab.count(css(".cut-card")) == 1
  expect tab.is_disabled("Play")
  tab.press("r")
  expect tab.is_visible("Ready")
}

test "the keys leave the bench alone while a dialog is open" {
  tab = open_tab("/")
  tab.click("How it works")
  tab.press("x")
  tab.click("Close")
  expect tab.is_visible("Ready")
}

test "the widest names and titles fit a phone at every step" {
  set_time_limit(2m)
  (name, title) = ("W".repeat(16), "W".repeat(40))
  tab = open_with(
    "{name} = {each("4000000000", "0xDDDDDDDD")}\nupdate {title}\n{name} = 3888888888"
  )
  tab.resize(360, 740)
  for key in "right right right right right right right x".split(' ') {
    tab.press(key)
    expect not tab.overflows_horizontally(css("html"))
  }

  while tab.is_enabled("Step") {
    step(tab, 1)
    expect not tab.overflows_horizontally(css("html"))
  }
}

test "the longest values stay inside their boxes, and the editor's buttons on the screen" {
  set_time_limit(2m)
  tab = open_with(largest_script())
  cut_after(tab, 28)
  step(tab, 5)
  for width in [320, 360, 390, 460, 700, 1100, 1280] {
    tab.resize(width, 740)
    for box in [
      "html",
      ".settings > :nth-child(1) dd",
      ".settings > :nth-child(2) dd",
      ".settings .torn dd",
      ".page:first-child li:first-child .meaning",
      ".working li:first-child",
      ".cache li",
      ".caught:first-child",
    ] {
      expect not tab.overflows_horizontally(css(box))
    }
  }

  tab.resize(360, 740)
  tab.click("Edit the script")
  wait(1s)
  (dialog, button) = (tab.bounding_box(css("dialog")), tab.bounding_box("Use this script"))
  expect button.y + button.height + 8.0 <= dialog.y + dialog.height
}

// Goes round with Tab, and presses Escape where Tab alone doesn't move on, as in a code field.
fn buttons_reached_by_keys(tab: BrowserTab) -> Set<Text> {
  var reached = Set<Text>()
  for _ in 0..20 {
    if tab.count(css("textarea:focus")) == 1 { tab.press("escape") }
    tab.press("tab")
    for label in tab.texts(css("dialog button:focus")) { _ = reached.add(label) }
  }

  reached
}

test "the keyboard reaches every button of each dialog, and Escape gets out" {
  set_time_limit(2m)
  tab = open_tab("/")
  opener = each("How it works", "Edit the script")
  tab.press_in(opener, "enter")
  buttons = tab.texts(css("dialog button"))
  expect not buttons.is_empty()
  expect buttons_reached_by_keys(tab).keys().sorted() == buttons.sorted()
  for _ in 0..2 { tab.press("escape") }
  expect tab.count(css("dialog")) == 0 and tab.is_focused(opener)
}

test "nothing that can be clicked or typed makes the page panic" {
  set_time_limit(2m)
  open_tab("/").run_random_steps(60)
}
