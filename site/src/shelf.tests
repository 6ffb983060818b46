import json
import random
import test_tabs { BrowserTab, css, open_blank_tab, open_tab }
import ./helpers { cut_after, finish, shelved, stored, tip_and_fee, use_script }

with test_tabs

const first = "a = 1\nupdate First\na = 2"
const second = "a = 3\nupdate Second\na = 4"

fn listed(tab: BrowserTab) -> List<Text> {
  tab.click("Edit the script")
  shelved(tab)
}

// Every text that the editor opens with, or that one of its buttons brings up.
fn texts_on_offer(tab: BrowserTab) -> List<Text> {
  tab.click("Edit the script")
  var texts: List<Text> = [tab.value("Script")]
  for label in tab.texts(css("dialog button:not(footer *, .delete)")) {
    tab.click(label)
    texts.push(tab.value("Script"))
  }

  texts
}

// A killed browser may not have put any of localStorage on disk. test/crash.mjs kills a real one.
fn crash(tab: BrowserTab) {
  for key in tab.stored_keys(:local) { tab.store(:local, key, none, is_heard: false) }
  tab.reload()
}

// What the list keeps.

test "earlier scripts are listed once each, newest first, until they're deleted" {
  set_time_limit(2m)
  tab = open_tab("/")
  use_script(tab, tip_and_fee)
  use_script(tab, "a = 1\nupdate Second\na = 2")
  tab.click("Edit the script")
  tab.type("Script", "half = ")
  expect shelved(tab) == ["2. Second", "1. Raise both"]
  tab.click("1. Raise both")
  expect tab.value("Script") == tip_and_fee
  expect shelved(tab) == ["3. Unfinished", "2. Second", "1. Raise both"]

  // This one is on the bench.
  expect tab.is_disabled("Delete 2. Second")
  tab.click("Delete 1. Raise both")
  tab.press("escape")
  expect shelved(tab).size == 3
  tab.click("Delete 1. Raise both")
  tab.click("Delete")
  tab.reload()
  tab.click("Edit the script")
  expect shelved(tab) == ["2. Unfinished", "1. Second"]
}

test "a script can be had back after trying an example" {
  tab = open_tab("/")
  use_script(tab, tip_and_fee)
  tab.click("Edit the script")
  tab.click("End of day")
  tab.click("Use this script")
  expect texts_on_offer(tab).has(tip_and_fee)
}

test "an unfinished draft outlasts a reload" {
  tab = open_tab("/")
  tab.click("Edit the script")
  tab.type("Script", "half = ")
  tab.reload()
  expect texts_on_offer(tab).has("half = ")
}

test "a tab that was already open doesn't erase another's script" {
  (tab, other) = (open_tab("/"), open_tab("/"))
  use_script(tab, tip_and_fee)
  other.click("Edit the script")
  other.click("Use this script")
  tab.reload()
  expect texts_on_offer(tab).has(tip_and_fee)
}

test "another tab's script doesn't disturb this one's bench" {
  tab = open_tab("/")
  cut_after(tab, 35)
  use_script(open_tab("/"), tip_and_fee)
  finish(tab)
  expect stored(tab) == "2 7733 392 0 10000"
}

test "a script that's deleted and then used is back on the list, once" {
  set_time_limit(2m)
  tab = open_tab("/")
  tab.click("Edit the script")
  tab.type("Script", "tip = 5\nupdate Raise the tip\ntip = 6")
  tab.click("Cancel")
  for label in [
    "Edit the script", "1. Raise the tip", "Delete 1. Raise the tip", "Delete", "Use this script",
    "Edit the script", "End of day", "Use this script",
  ] {
    tab.click(label)
  }

  expect listed(tab) == ["1. Raise the tip"]
  tab.reload()
  expect listed(tab) == ["1. Raise the tip"]
  tab.click("1. Raise the tip")
  tab.click("Use this script")
  expect stored(tab) == "5" and listed(tab) == ["1. Raise the tip"]
}

// Opening what was kept.

test "scripts that a browser has in IndexedDB open in their order, without a deleted one" {
  tab = open_tab("/")
  tab.store_file("scripts/a", `{"place":3,"text":"a = 3\nupdate Second\na = 4"}`.bytes)
  tab.store_file("scripts/b", `{"place":2,"text":null}`.bytes)
  tab.store_file("scripts/c", `{"place":1,"text":"a = 1\nupdate First\na = 2"}`.bytes)
  tab.store_file("chosen/script", json.encode(Text(first)).bytes)
  tab.reload()
  expect stored(tab) == "1" and listed(tab) == ["2. Second", "1. First"]
}

// Saves the script in use, either where this page does or where earlier versions did.
fn save_and_reload(tab: BrowserTab, saved: Str, is_old: Bool) {
  if is_old {
    tab.store(:local, "script", saved)
  } else {
    tab.store_file("chosen/script", saved.bytes)
  }

  tab.reload()
}

test "saved text that isn't a script gives way to the first example" {
  tab = open_tab("/")
  save_and_reload(tab, each(`"nonsense"`, "[1"), each(true, false))
  expect stored(tab) == "1 4021 826 50 100"
}

test "saved text with a mistake in it can still be had from the editor" {
  tab = open_tab("/")
  save_and_reload(tab, `"nonsense"`, each(true, false))
  expect texts_on_offer(tab).has("nonsense")
}

// Scripts that an earlier version of the page kept.

// Leaves what an earlier version of the page would. The ids are in the opposite order to the texts.
fn keep_in_slots(tab: BrowserTab, texts: [Str], last_used: Str) {
  fields = List.filled_by(texts.size, at => "\"{999 - at}\":{json.encode(Text(texts[at]))}")
  tab.store(:local, "shelf", "\{\"texts\":\{{fields.join(",")}}}")
  tab.store(:local, "script", json.encode(Text(last_used)))
}

fn upgraded_from(texts: [Str], last_used: Str) -> BrowserTab {
  tab = open_blank_tab()
  keep_in_slots(tab, texts, last_used)
  tab.visit("/")
  tab
}

test "an earlier version's scripts carry over, and one that's deleted stays so" {
  tab = upgraded_from([first, second], second)
  expect stored(tab) == "3" and listed(tab) == ["2. Second", "1. First"]
  tab.click("Delete 1. First")
  tab.click("Delete")
  tab.reload()
  expect stored(tab) == "3" and listed(tab) == ["1. Second"]
}

test "a long list keeps its order, and the script in use needn't be the newest" {
  texts = List.filled_by(12, at => "a = {at}\nupdate T{at + 1}\na = 99")
  tab = upgraded_from(texts.map(text => text[..]), texts[4])
  tab.reload()
  expect stored(tab) == "4"
  expect listed(tab) == List.filled_by(12, at => "{12 - at}. T{12 - at}")
}

test "what's carried over outlasts a crash that sets the old slots back" {
  tab = upgraded_from([first, second], second)
  if each(true, false) {
    crash(tab)
  } else {
    keep_in_slots(tab, [first], first)
    tab.reload()
  }

  expect stored(tab) == "3" and listed(tab) == ["2. Second", "1. First"]
}

test "a script that's used after the carrying over stays in use, and is the newest" {
  tab = upgraded_from([first], first)
  use_script(tab, second)
  tab.reload()
  expect stored(tab) == "3" and listed(tab) == ["2. Second", "1. First"]
}

test "what's typed in a tab that still has an earlier version is carried over too" {
  tab = upgraded_from([first, "a = "], first)
  keep_in_slots(tab, [first, second], first)
  tab.reload()
  expect listed(tab) == ["3. Second", "2. Unfinished", "1. First"]
}

test "if storage is full, the page says so, and still has the earlier version's scripts" {
  tab = open_blank_tab()
  keep_in_slots(tab, [first, second], second)
  tab.set_storage_full(true)
  tab.visit("/")
  expect tab.has_text(css("body"), "be saved")
  expect stored(tab) == "3" and listed(tab) == ["2. Second", "1. First"]
}

test "a kept script whose title is now too long is still on offer" {
  long = "a = 7\nupdate {"x".repeat(38)} #2\na = 8"
  tab = upgraded_from([long, first], long)
  expect stored(tab) == "1 4021 826 50 100" and listed(tab) == ["2. First", "1. Unfinished"]
  tab.click("1. Unfinished")
  expect tab.value("Script") == long and tab.is_visible("Line 2: Keep the title to 40 characters.")
}

// Long runs of moves.

type Move = write | use | example | choose | delete | escape | cancel | reload | crash | change_tabs

// `subject` is the text to write, or the label of the script to choose or delete.
fn make_move(tab: BrowserTab, move: Move, subject: Str) {
  match move {
    :write => tab.type("Script", subject)
    :use => tab.click("Use this script")
    :example => tab.click("End of day")
    :choose => tab.click(subject)
    :delete => for label in ["Delete {subject}", "Delete"] { tab.click(label) }
    :escape => for _ in 0..2 { tab.press("escape") }
    :cancel => tab.click("Cancel")
    :reload => tab.reload()
    :crash => crash(tab)
    :change_tabs => {}
  }
}

// The moves come from seeds, since a test with parameters may give two tabs the same UUIDs.
test "whatever is done in two tabs, nothing that was written is lost" {
  set_time_limit(4m)
  seed = each(0..4)
  var rng = random.new(seed)
  choices: List<Move> = [
    :write, :use, :example, :escape, :cancel, :reload, :change_tabs, :write, :write,
  ]
  moves = List.filled_by(40, _ => choices[rng.below(choices.size)])
  tabs = [open_tab("/"), open_tab("/")]

  // This was saved on an earlier visit, and may not even be a script.
  saved = if seed % 2 == 0 { Text(tip_and_fee) } else { Text("nonsense") }
  tabs[0].store(:local, "script", json.encode(saved))
  tabs[0].reload()

  var written: List<Text> = [saved], typed: List<Text?> = [none, none], at = 0
  for number, move in [Move.write] + moves {
    if move == :change_tabs { at = 1 - at }
    tab = tabs[at]
    if tab.count(css("dialog")) == 0 { tab.click("Edit the script") }
    if move == :use and tab.is_disabled("Use this script") { continue }

    // Every third one has a mistake.
    text = "a = {number}\nupdate Go\na = {if number % 3 == 2 { "" } else { "0" }}"
    make_move(tab, move, text)
    if move == :write {
      // Typing over an unused draft is the writer's own edit of it.
      written.retain(other => typed[at] != other)
      written.push(text)
      typed[at] = text
    } else if move is :use | :example | :cancel | :reload {
      typed[at] = none
    }
  }

  for tab in tabs { tab.close() }
  offered = texts_on_offer(open_tab("/"))
  expect written.filter(text => not offered.has(text)) == []
}

// A script is known by its number, which is its title and its first value. These two are examples.
const morning = 1
const end_of_day = 41

// `listed` has the oldest first. `is_typed` says that the editor's text was typed there, so that
// it's the last of them, and isn't shown among the others.
data Model {
  listed: List<Int> = [],
  in_use: Int = morning,
  in_editor: Int = morning,
  is_typed: Bool = false,
}

fn Model.shown(self) -> [Int] {
  @listed[..@listed.size - if @is_typed { 1 } else { 0 }]
}

fn Model.label(self, at: Int) -> Text { "{at + 1}. {@listed[at]}" }

fn Model.start_from(edit self, script: Int) {
  @in_editor = script
  @is_typed = false
}

// `number` is that of the script to write, and `place` is where the one to choose or delete is
// listed.
fn Model.follow(edit self, move: Move, number: Int, place: Size?) {
  match move {
    :write => {
      if @is_typed { _ = @listed.pop() }
      @listed.push(number)
      @in_editor = number
      @is_typed = true
    }
    :use => {
      @in_use = @in_editor
      if not (@listed + [morning, end_of_day]).has(@in_use) { @listed.push(@in_use) }
      @start_from(@in_use)
    }
    :example => @start_from(end_of_day)
    :choose => if place is some(at) { @start_from(@listed[at]) }
    :delete => if place is some(at) { _ = @listed.remove(at) }
    :cancel | :reload | :crash => @start_from(@in_use)
    :escape | :change_tabs => {}
  }
}

// Each choice of these four moves, and then each way to leave the editor.
fn every_visit() -> List<List<Move>> {
  var visits: List<List<Move>> = [[]]
  for move in [Move.example, :choose, :write, :delete] {
    visits.append(visits.map(visit => visit + [move]))
  }

  [Move.use, :cancel, :reload, :crash].flat_map(last => visits.map(visit => visit + [last]))
}

// The order comes from a seed, since a test with parameters may give two pages the same UUIDs.
test "after any moves and crashes, the list and the script in use are those of a plain model" {
  set_time_limit(4m)
  var rng = random.new(1), visits = every_visit(), model = Model {}, number = 100
  rng.shuffle(edit visits)
  quarter = each(0..4)
  tab = open_tab("/")
  tab.click("Edit the script")
  stocking: List<Move> = [:write, :cancel, :write, :cancel, :write, :cancel]
  for visit in [stocking] + visits[quarter * 16..][..16] {
    // A visit's moves are all about one script, if there's any that can be deleted.
    others = model.listed.filter(script => script != model.in_use)
    place = if others.is_empty() { none } else { model.listed.find(others[rng.below(others.size)]) }
    for move in visit {
      number += 1
      if move is not :choose | :delete {
        make_move(tab, move, "a={number}\nupdate {number}\na=0")
      } else if place is some(at) {
        make_move(tab, move, model.label(at))
      }

      model.follow(move, number, place)
      if move is :use | :cancel | :reload | :crash { tab.click("Edit the script") }
      expect shelved(tab) == List.filled_by(model.shown().size, at => model.label(at)).reversed()
      expect stored(tab).cut(' ').0 == "{model.in_use}"
    }
  }
}
