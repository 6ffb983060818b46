// The hardware: flash that outlasts a power cut, behind a write cache that doesn't.
import ./cell { Cell, Content, Setting, erased, is_half_written, torn_cells_are_refused }
import ./proofs/erasing { is_quiet, is_spent, stays_quiet }
import ./proofs/hardware { after_writes, has_landed, may_follow }
import ./proofs/safety { Goal, is_safe, keeps_promise }
import ./proofs/stages { stays_recoverable }
import ./script { Values, max_changes }

// Each update has a journal page, with a slot for each change and then two for its marks.
pub const commit_slot = max_changes
pub const close_slot = max_changes + 1
pub const page_size = max_changes + 2

// A cut halfway through writing a setting leaves its top two bytes erased.
const unwritten_half: u32 = 0xFFFF_0000

pub type Slot = Int where 0 <= it < page_size

pub data Page { cells: [Cell; page_size] = [erased; page_size] }

pub fn Page.is_committed(self) -> Bool { @cells[commit_slot].read() is some(:commit) }

pub fn Page.is_closed(self) -> Bool { @cells[close_slot].read() is some(:close) }

// A mark counts if it's whole, and never if any of its bits were left unwritten.
pub proof fn only_whole_marks_count(page: Page) {
  spec (commit, close) = (page.cells[commit_slot], page.cells[close_slot])
  claim if commit == Cell.of(:commit) { page.is_committed() }
  claim if close == Cell.of(:close) { page.is_closed() }
  claim if is_half_written(commit, :commit) { not page.is_committed() }
  claim if is_half_written(close, :close) { not page.is_closed() }

  torn_cells_are_refused(commit, :commit)
  torn_cells_are_refused(close, :close)
}

pub fn Page.is_blank(self) -> Bool { @cells.all(cell => cell == erased) }

// An erase waits in the cache like any other write. Its `setting` is only there to name the cell,
// and is none for a mark.
pub type Write =
  | setting(setting: Setting, value: u32)
  | journal(page: Size, slot: Slot, content: Content)
  | erase(page: Size, slot: Slot, setting: Setting?)

// The chip works through its cache in any order that it likes, so each write has a fate of its own.
pub type Fate = lost | torn | landed

pub data Flash { settings: Values, journal: List<Page> }

spec fn Flash.has_place_for(self, write: Write) -> Bool {
  if write is :journal(page, _, _) | :erase(page, _, _) { page < @journal.size }
}

fn Flash.receive(edit self, write: Write, fate: Fate) {
  match (write, fate) {
    (_, :lost) => {}
    (:setting(setting, value), :torn) => @settings[setting] = torn_value(value)
    (:setting(setting, value), :landed) => @settings[setting] = value
    (:journal(page, slot, content), :torn) => @journal[page].cells[slot] = Cell.torn(content)
    (:journal(page, slot, content), :landed) => @journal[page].cells[slot] = Cell.of(content)
    (:erase(page, slot, _), :torn) =>
      @journal[page].cells[slot] = @journal[page].cells[slot].half_erased()
    (:erase(page, slot, _), :landed) => @journal[page].cells[slot] = erased
  }
}

// A spec function can't make a call that edits flash, so this one is ordinary code.
pub fn Flash.after_write(take self, write: Write, fate: Fate) -> Flash {
  claim never panics

  if write is :journal(page, _, _) | :erase(page, _, _) and page >= @journal.size { return self }
  @receive(write, fate)
  self
}

// A value that begins with 0xFFFF is left whole.
pub fn torn_value(value: u32) -> u32 { value | unwritten_half }

pub type Device { pub readonly flash: Flash, pub readonly cache: List<Write> = [] }
  claim not @flash.journal.is_empty()
  claim every write in @cache { @flash.has_place_for(write) }

pub fn Device.new(settings: Values, pages: Size) -> Device {
  proved require pages >= 1

  Device { flash: Flash { settings, journal: List.filled(pages, Page {}) } }
}

// The firmware reads through the cache, so it can't tell whether a write has reached flash.
pub fn Device.read(self, wanted: Setting) -> u32 {
  claim if @cache.is_empty() { result == @flash.settings[wanted] }

  for write in reverse @cache {
    if write is :setting(setting, value) and setting == wanted { return value }
  }

  @flash.settings[wanted]
}

pub fn Device.write(edit self, write: Write) {
  proved require @flash.has_place_for(write)

  @cache.push(write)
}

// Waits until every write in the cache has landed.
pub fn Device.flush(edit self) {
  claim never panics
  claim @cache.is_empty() and may_follow(old @flash, old @cache, @flash)
  claim has_landed(old @cache, @flash)
  claim @flash == after_writes(old @flash, old @cache, old @cache.size, [], :landed)
  claim every goal: Goal {
    if is_safe(goal, old self) { keeps_promise(goal, old @flash, @flash) }
  } by {
    stays_recoverable(goal, old self, @flash)
  }

  for at, write in @cache {
    invariant may_follow(old @flash, @cache[..at], @flash) and has_landed(@cache[..at], @flash)

    @flash.receive(write, :landed)
  }

  @cache.clear()
}

// `fates` has one for each write in the cache. Any that it leaves out are lost.
pub fn Device.lose_power(edit self, fates: [Fate]) {
  claim never panics
  claim every goal: Goal {
    if is_safe(goal, old self) { keeps_promise(goal, old @flash, @flash) }
  } by {
    stays_recoverable(goal, old self, @flash)
  }

  claim if is_quiet(old self) { @flash.settings == old @flash.settings and is_spent(@flash) } by {
    stays_quiet(old self, @flash)
  }

  claim @cache.is_empty() and may_follow(old @flash, old @cache, @flash)
  claim @flash == after_writes(old @flash, old @cache, old @cache.size, fates, :lost)

  for at, write in @cache {
    invariant may_follow(old @flash, @cache[..at], @flash)
    invariant @flash == after_writes(old @flash, @cache, at, fates, :lost)

    @flash.receive(write, fates.get(at) else :lost)
  }

  @cache.clear()
}

pub fn Device.after_cut(take self, fates: [Fate]) -> Device {
  claim never panics
  claim terminates

  @lose_power(fates)
  self
}
