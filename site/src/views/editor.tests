import json
import random
import test_tabs { BrowserTab, css, open_tab }
import ../helpers { cut_after, finish, shelved, stored, tip_and_fee, use_script }

with test_tabs

test "a new script starts the bench over, and outlasts a reload" {
  tab = open_tab("/")
  cut_after(tab, 35)
  use_script(tab, tip_and_fee)
  expect tab.is_visible("Ready") and stored(tab) == "5 6"
  expect tab.texts(css(".steps .what"))[1..3] == ["Journal fee", "Journal tip"]
  tab.reload()
  finish(tab)
  expect stored(tab) == "50 60"
}

test "a mistake is named, and keeps the script from being used" {
  tab = open_tab("/")
  tab.click("Edit the script")
  tab.type("Script", tip_and_fee + "\n  tax = 1")
  expect tab.is_visible("Line 6: tax isn't one of the settings at the top.")
  expect tab.is_disabled("Use this script")
  tab.type("Script", "")
  expect tab.is_disabled("Use this script")
  tab.click("End of day")
  tab.click("Use this script")
  expect stored(tab) == "41 17 52380 40"
}

test "a name has up to 16 characters, may be a number, and differs from another by its case" {
  tab = open_tab("/")
  tab.click("Edit the script")
  tab.type("Script", "abcdefghijklmnop = 1\nupdate Go\nabcdefghijklmnop = 2")
  expect tab.is_visible("The script is ready to run.")
  tab.type("Script", "abcdefghijklmnopq = 1\nupdate Go\nabcdefghijklmnopq = 2")
  expect tab.is_visible("Line 1: A name is 1 to 16 letters, digits or underscores.")
  tab.type("Script", "A = 1\na = 2\n7 = 3\nupdate Go\na = 5\n7 = 4")
  expect tab.is_visible("The script is ready to run.")
}

test "Escape keeps a draft for later, and Cancel goes back to the script in use" {
  tab = open_tab("/")
  tab.click("Edit the script")
  tab.type("Script", "half = ")
  for _ in 0..2 { tab.press("escape") }
  expect tab.count(css("dialog")) == 0
  tab.click("Edit the script")
  expect tab.value("Script") == "half = "
  tab.click("Cancel")
  tab.click("Edit the script")
  expect tab.value("Script") == Example.morning.text and stored(tab) == "1 4021 826 50 100"
}

// Saves the script in use, either where this page does or where earlier versions did.
fn save_and_reload(tab: BrowserTab, saved: Str, is_old: Bool) {
  if is_old {
    tab.store(:local, "script", saved)
  } else {
    tab.store_file("chosen/script", saved.bytes)
  }

  tab.reload()
}

test "saved text that isn't a script gives way to the first example" {
  tab = open_tab("/")
  save_and_reload(tab, each(`"nonsense"`, "[1"), each(true, false))
  expect stored(tab) == "1 4021 826 50 100"
}

test "another tab's script doesn't disturb this one's bench" {
  tab = open_tab("/")
  cut_after(tab, 35)
  use_script(open_tab("/"), tip_and_fee)
  finish(tab)
  expect stored(tab) == "2 7733 392 0 10000"
}

test "a script can be entered and used with only the keyboard" {
  tab = open_tab("/")
  tab.press_in("Edit the script", "enter")
  tab.type("Script", tip_and_fee)
  for key in ["escape", "tab", "tab", "enter"] { tab.press(key) }
  expect stored(tab) == "5 6"
}

// Every text that the editor opens with, or that one of its buttons brings up.
fn texts_on_offer(tab: BrowserTab) -> List<Text> {
  tab.click("Edit the script")
  var texts: List<Text> = [tab.value("Script")]
  for label in tab.texts(css("dialog button:not(footer *, .delete)")) {
    tab.click(label)
    texts.push(tab.value("Script"))
  }

  texts
}

test "a script can be had back after trying an example" {
  tab = open_tab("/")
  use_script(tab, tip_and_fee)
  tab.click("Edit the script")
  tab.click("End of day")
  tab.click("Use this script")
  expect texts_on_offer(tab).has(tip_and_fee)
}

test "a tab that was already open doesn't erase another's script" {
  (tab, other) = (open_tab("/"), open_tab("/"))
  use_script(tab, tip_and_fee)
  other.click("Edit the script")
  other.click("Use this script")
  tab.reload()
  expect texts_on_offer(tab).has(tip_and_fee)
}

test "an unfinished draft outlasts a reload" {
  tab = open_tab("/")
  tab.click("Edit the script")
  tab.type("Script", "half = ")
  tab.reload()
  expect texts_on_offer(tab).has("half = ")
}

test "saved text with a mistake in it can still be had from the editor" {
  tab = open_tab("/")
  save_and_reload(tab, `"nonsense"`, each(true, false))
  expect texts_on_offer(tab).has("nonsense")
}

test "earlier scripts are listed once each, newest first, until they're deleted" {
  set_time_limit(2m)
  tab = open_tab("/")
  use_script(tab, tip_and_fee)
  use_script(tab, "a = 1\nupdate Second\na = 2")
  tab.click("Edit the script")
  tab.type("Script", "half = ")
  expect shelved(tab) == ["2. Second", "1. Raise both"]
  tab.click("1. Raise both")
  expect tab.value("Script") == tip_and_fee
  expect shelved(tab) == ["3. Unfinished", "2. Second", "1. Raise both"]

  // This one is on the bench.
  expect tab.is_disabled("Delete 2. Second")
  tab.click("Delete 1. Raise both")
  tab.press("escape")
  expect shelved(tab).size == 3
  tab.click("Delete 1. Raise both")
  tab.click("Delete")
  tab.reload()
  tab.click("Edit the script")
  expect shelved(tab) == ["2. Unfinished", "1. Second"]
}

type Move = write | use | example | escape | cancel | reload | change_tabs

// Returns the text, if the move wrote one.
fn make_move(tab: BrowserTab, move: Move, number: Int) -> Text? {
  if tab.count(css("dialog")) == 0 { tab.click("Edit the script") }
  match move {
    :write => {
      // Every third one has a mistake.
      text = "a = {number}\nupdate Go\na = {if number % 3 == 2 { "" } else { "0" }}"
      tab.type("Script", text)
      return text
    }
    :use => if tab.is_enabled("Use this script") { tab.click("Use this script") }
    :example => tab.click("End of day")
    :escape => for _ in 0..2 { tab.press("escape") }
    :cancel => tab.click("Cancel")
    :reload => tab.reload()
    :change_tabs => {}
  }

  none
}

// The moves come from seeds, since a test with parameters may give two tabs the same UUIDs.
test "whatever is done in two tabs, nothing that was written is lost" {
  set_time_limit(4m)
  seed = each(0..4)
  var rng = random.new(seed)
  choices = Move.all[..] + [Move.write, Move.write]
  moves = List.filled_by(40, _ => choices[rng.below(choices.size)])
  tabs = [open_tab("/"), open_tab("/")]

  // This was saved on an earlier visit, and may not even be a script.
  first = if seed % 2 == 0 { Text(tip_and_fee) } else { Text("nonsense") }
  tabs[0].store(:local, "script", json.encode(first))
  tabs[0].reload()

  var written: List<Text> = [first], drafts: List<Text?> = [none, none], at = 0
  for number, move in [Move.write] + moves {
    if move == :change_tabs { at = 1 - at }
    text = make_move(tabs[at], move, number)
    if text is not none {
      // Typing over an unused draft is the writer's own edit of it.
      written.retain(other => drafts[at] != other)
      written.push(text else "")
    }

    if text is not none
        or move is :example | :cancel | :reload
        or (move == :use and tabs[at].count(css("dialog")) == 0) {
      drafts[at] = text
    }
  }

  for tab in tabs { tab.close() }
  offered = texts_on_offer(open_tab("/"))
  expect written.filter(text => not offered.has(text)) == []
}

test "the hint gives the rule for #, and a title keeps its number wherever it's shown" {
  set_time_limit(2m)
  tab = open_tab("/")
  tab.click("Edit the script")
  expect tab.has_text(
    css("dialog"),
    "A # starts a comment, but in a title, a # with a digit straight after it is part of the title.",
  )
  comments = css("dialog [class*=comment]")
  tab.type("Script", "a = 1 #1\nupdate Load key\na = 2")
  expect tab.texts(comments) == ["#1"]
  tab.type("Script", "a = 1\nupdate Load key #1\na = 2\nupdate Load key #2\na = 3")
  expect tab.texts(comments).is_empty()
  tab.click("Use this script")
  expect tab.texts(css(".map-head .update")) == ["1. Load key #1", "2. Load key #2"]
  tab.click("Edit the script")
  expect shelved(tab) == ["1. Load key #1"]
}
