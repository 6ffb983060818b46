import random
import test_tabs { BrowserTab, css, open_tab }
import ./helpers { shelved, stored }

with test_tabs

// A killed browser may not have put any of localStorage on disk. test/crash.mjs kills a real one.
fn crash(tab: BrowserTab) {
  for key in tab.stored_keys(:local) { tab.store(:local, key, none, is_heard: false) }
  tab.reload()
}

// A script is known by its number, which is its title and its first value. These two are examples.
const morning = 1
const end_of_day = 41

// `listed` has the oldest first. `is_typed` says that the editor's text was typed there, so that
// it's the last of them, and isn't shown among the others.
data Model {
  listed: List<Int> = [],
  in_use: Int = morning,
  in_editor: Int = morning,
  is_typed: Bool = false,
}

fn Model.shown(self) -> [Int] {
  @listed[..@listed.size - if @is_typed { 1 } else { 0 }]
}

fn Model.label(self, at: Int) -> Text { "{at + 1}. {@listed[at]}" }

fn Model.start_from(edit self, script: Int) {
  @in_editor = script
  @is_typed = false
}

type Move = write | use | example | delete | cancel | reload | crash

// Makes the move on the page too. `number` is that of no script so far.
fn Model.make_move(edit self, tab: BrowserTab, move: Move, number: Int) {
  match move {
    :write => {
      tab.type("Script", "a={number}\nupdate {number}\na=0")
      if @is_typed { _ = @listed.pop() }
      @listed.push(number)
      @in_editor = number
      @is_typed = true
    }
    :use => {
      tab.click("Use this script")
      @in_use = @in_editor
    }
    :example => {
      tab.click("End of day")
      @start_from(end_of_day)
    }
    :delete => if @shown().find_last_where(script => script != @in_use) is some(at) {
      tab.click("Delete {@label(at)}")
      tab.click("Delete")
      _ = @listed.remove(at)
    }
    :cancel => tab.click("Cancel")
    :reload => tab.reload()
    :crash => crash(tab)
  }

  if move is :use | :cancel | :reload | :crash {
    @start_from(@in_use)
    tab.click("Edit the script")
  }
}

// The moves come from seeds, since a test with parameters may give two pages the same UUIDs.
test "after any moves and crashes, the list and the script in use are those of a plain model" {
  set_time_limit(4m)
  var rng = random.new(each(0..4)), model = Model {}
  choices = Move.all[..] + [Move.write, Move.write, Move.use]
  tab = open_tab("/")
  tab.click("Edit the script")
  for number in 100..140 {
    model.make_move(tab, choices[rng.below(choices.size)], number)
    expect shelved(tab) == List.filled_by(model.shown().size, at => model.label(at)).reversed()
    expect stored(tab).cut(' ').0 == "{model.in_use}"
  }
}
