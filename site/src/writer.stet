// The firmware that carries out an update, one step at a time.
import ./cell { Record, Setting }
import ./device { Device, Slot, close_slot, commit_slot }
import ./procedure { Flush, Order, Procedure }
import ./proofs/ending { update_steps_left }
import ./proofs/erasing { erase_is_on_track, erases_land }
import ./proofs/safety { Goal, keeps_promise, others_are_unchanged }
import ./proofs/writing {
  describes, flush_does_its_job, has_answered, has_erasing_left, writer_is_on_track,
}
import ./script { Update, is_wholly_applied, max_changes }

pub type Step =
  | receive
  | erase_record(slot: Slot)
  | erase_commit
  | erase_close
  | flush_erased_close
  | journal(change: Slot)
  | commit
  | acknowledge
  | store(change: Slot)
  | close
  | flush(Flush)

// All of this is in RAM. `next` is none once the update is finished.
pub type Writer {
  // The settings whose records an earlier update wrote on the page, or none if it was never used.
  pub readonly stale: List<Setting>?,
  pub readonly records: List<Record>,
  pub readonly next: Step?,
}
  claim if @stale is some(stale) { stale.size <= max_changes }
  claim if @next is some(:erase_record(at)) { @stale is some(stale) and at < stale.size }
  claim @records.size <= max_changes
  claim if @next is some(:journal(at) | :store(at)) { at < @records.size }

pub fn Writer.new() -> Writer { Writer { stale: none, records: [], next: :receive } }

// For an update whose page still has what `earlier` wrote.
pub fn Writer.reusing(earlier: Update) -> Writer {
  Writer { stale: earlier.changes.map(change => change.setting), records: [], next: :receive }
}

// The whole procedure, as the step that follows each one.
fn step_after(step: Step, stale_count: Size?, change_count: Size, order: Order) -> Step? {
  match (step, order) {
    (:receive, _) => if stale_count is none {
      journal_from(0, change_count)
    } else {
      erase_from(0, stale_count)
    }
    (:erase_record(slot), _) => erase_from(slot + 1, stale_count)
    (:erase_commit, _) => :flush(:erased)
    (:flush(:erased), _) => :erase_close
    (:erase_close, _) => :flush_erased_close
    (:flush_erased_close, _) => journal_from(0, change_count)
    (:journal(change), _) => journal_from(change + 1, change_count)
    (:flush(:records), :mark_first) => :commit
    (:flush(:records), :store_first) => store_from(0, change_count)
    (:commit, _) => :flush(:commit)
    (:flush(:commit), _) => :acknowledge
    (:acknowledge, :mark_first) => store_from(0, change_count)
    (:acknowledge, :store_first) => :close
    (:store(change), _) => store_from(change + 1, change_count)
    (:flush(:settings), :mark_first) => :close
    (:flush(:settings), :store_first) => :commit
    (:close, _) => :flush(:close)
    (:flush(:close | :restored), _) => none
  }
}

fn erase_from(slot: Size, stale_count: Size?) -> Step {
  if stale_count is some(count) and slot < count { :erase_record(slot) } else { :erase_commit }
}

fn journal_from(change: Size, change_count: Size) -> Step {
  if change < change_count { :journal(change) } else { :flush(:records) }
}

fn store_from(change: Size, change_count: Size) -> Step {
  if change < change_count { :store(change) } else { :flush(:settings) }
}

// Takes the next step of `update`, whose journal page is `page`.
pub fn Writer.step(
  edit self,
  edit device: Device,
  update: Update,
  page: Size,
  procedure: Procedure,
) {
  proved require page < device.flash.journal.size
  claim never panics
  claim if old @next is not none {
    update_steps_left(self, procedure.order) < update_steps_left(old self, procedure.order)
  }

  claim has_answered(self, procedure.order)
    == (has_answered(old self, procedure.order) or old @next is some(:acknowledge))

  claim has_erasing_left(self)
    == (has_erasing_left(old self) and old @next is not some(:flush_erased_close))

  claim device.cache.size <= old device.cache.size + (if old @next is none { 0 } else { 1 })
  claim device.flash.journal.size == old device.flash.journal.size
  claim every goal: Goal {
    if procedure.is_full()
        and is_goal_of(goal, update, page)
        and writer_is_on_track(goal, old self, old device, procedure.order) {
      writer_is_on_track(goal, self, device, procedure.order)
        and keeps_promise(goal, old device.flash, device.flash)
        and others_are_unchanged(goal, old device.flash, device.flash)
    }
  } by {
    if old @next is some(:flush(_)) {
      flush_does_its_job(goal, old self, old device, procedure.order, device.flash)
    }
  }

  claim every goal: Goal {
    if procedure.is_full()
        and is_goal_of(goal, update, page)
        and erase_is_on_track(goal, old self, old device) {
      others_are_unchanged(goal, old device.flash, device.flash)
        and if has_erasing_left(self) {
          erase_is_on_track(goal, self, device)
        } else {
          writer_is_on_track(goal, self, device, procedure.order)
        }
    }
  } by {
    if old @next is some(:flush(:erased) | :flush_erased_close) {
      erases_land(goal, old self, old device, device.flash)
    }
  }

  step = @next else return
  match step {
    :receive => @records = records_for(update, device)
    :erase_record(slot) => device.write(:erase(page, slot, @stale_setting(slot)))
    :erase_commit => device.write(:erase(page, commit_slot, none))
    :erase_close => device.write(:erase(page, close_slot, none))
    :flush_erased_close => device.flush()
    :journal(change) => device.write(:journal(page, change, :record(@records[change])))
    :commit => device.write(:journal(page, commit_slot, :commit))
    :acknowledge => {}
    :store(change) => device.write(:setting(@records[change].setting, @records[change].after))
    :close => device.write(:journal(page, close_slot, :close))
    :flush(flush) => if not procedure.skips(flush) { device.flush() }
  }

  @next = step_after(step, @stale?.size, @records.size, procedure.order)
  if @next is none { @records.clear() }
}

spec fn is_goal_of(goal: Goal, update: Update, page: Size) -> Bool {
  goal.page == page
    and goal.record_count == update.changes.size
    and is_wholly_applied(update, goal.before, goal.after)
}

// The setting that the earlier update's record in this slot is about, if it wrote one there.
pub fn Writer.stale_setting(self, slot: Slot) -> Setting? { (try @stale).get(slot) }

fn records_for(update: Update, device: Device) -> List<Record> {
  claim every goal: Goal {
    if device.cache.is_empty()
        and device.flash.settings == goal.before
        and goal.record_count == update.changes.size
        and is_wholly_applied(update, goal.before, goal.after) {
      describes(goal, result)
    }
  }

  update.changes.map(change => Record {
    setting: change.setting,
    before: device.read(change.setting),
    after: change.value,
  })
}
