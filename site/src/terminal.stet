// A terminal that works through a script, and whose plug can be pulled at any moment.
import ./cell { Setting }
import ./device { Device, Fate }
import ./procedure { Procedure }
import ./proofs/alike { after_recovery_step }
import ./proofs/ending { max_page_steps, max_steps_for, recovery_steps_left, update_steps_left }
import ./proofs/recovering { finished_recovery_has_arrived, leaves_no_work }
import ./proofs/replaying
import ./proofs/running {
  any_erase_is_quiet, any_moment_is_safe, erases_safely, goal_of, is_at_rest, is_on_track,
  others_are_ready,
}
import ./proofs/safety { page_of }
import ./proofs/trust { trusts_only_whole_records }
import ./proofs/writing { has_answered, has_erasing_left }
import ./recovery { Recovery }
import ./script { Change, Script, Values, max_updates }
import ./writer { Writer }

// What's running, with all that it has in RAM.
pub type Memory = writing(Writer) | recovering(Recovery)

pub type Terminal {
  pub readonly script: Script,
  pub readonly procedure: Procedure,
  pub readonly device: Device,
  pub readonly memory: Memory,
  // The host keeps these two, so they outlast a cut. They're the position of the latest update that
  // it offered, and how many it has been told are saved.
  pub readonly current: Size,
  pub readonly acknowledged: Size,
  // The update that each page serves. It's for the bench to show, and recovery never sees it.
  pub readonly served: List<Size>,
}
  claim @current < @script.updates.size and @current <= @acknowledged <= @current + 1
  // With the full procedure, however many cuts there have been, recovery leaves storage as it
  // should be after some whole number of updates, which include all that were acknowledged.
  claim if @procedure.is_full() and @memory is :recovering(recovery) and recovery.next is none {
    @device.flash.settings == @script.states[@current + 1]
      or (@device.flash.settings == @script.states[@current] and @acknowledged <= @current)
  }
  // With the full procedure, storage stays just as the earlier updates left it while a page is
  // erased, and through any cuts and recoveries that follow.
  claim if @procedure.is_full() and is_erasing_page(@procedure, @served, @current) {
    @device.flash.settings == @script.states[@current]
      and every write in @device.cache { write is not :setting(_, _) }
  }
  // Nor is an earlier update ever redone or undone. Recovery holds no record at all after a cut
  // erase, and otherwise only the latest update's old and new values.
  claim if @procedure.is_full() and @memory is :recovering(recovery) {
    every record in recovery.records {
      not is_erasing_page(@procedure, @served, @current)
        and record.before == @script.states[@current][record.setting]
        and record.after == @script.states[@current + 1][record.setting]
    }
  }
  // Whichever flushes are skipped, recovery acts on no record or mark that's half-written.
  claim if @memory is :recovering(recovery) { trusts_only_whole_records(recovery, @device) }
  // Once a recovery has finished, no later cut or step changes flash. So running recovery twice
  // leaves the same values as running it once, whichever flushes are skipped.
  claim if @memory is :recovering(recovery) and recovery.next is none {
    is_at_rest(@memory, @device)
  }
  claim every pub method {
    if is_at_rest(old @memory, old @device) {
      is_at_rest(@memory, @device) and @device == old @device
    }
  }
  // The rest are what the proofs of those need from one step to the next.
  claim @served.size
    == @device.flash.journal.size
    == @procedure.journal.page_count(@script.updates.size)
  claim every page, update in @served {
    @procedure.journal.page_for(update) == page and (update <= @current or update == page)
  }
  claim match @memory {
    :writing(writer) => (@acknowledged > @current) == has_answered(writer, @procedure.order)
      and is_erasing_page(@procedure, @served, @current) == has_erasing_left(writer)
    :recovering(recovery) => leaves_no_work(recovery, @device)
  }
  claim if @procedure.is_full() {
    goal = goal_of(@script, @procedure.journal, @current)
    if is_erasing_page(@procedure, @served, @current) {
      @acknowledged == @current and erases_safely(goal, @memory, @device)
    } else {
      (@acknowledged <= @current or page_of(goal, @device.flash).is_committed())
        and is_on_track(goal, @memory, @device, @procedure.order)
    }
  }
  claim if @procedure.is_full() and @memory is :writing(_) {
    others_are_ready(@script, @served, @current, @device.flash)
  }
  // A step adds at most one write to the cache, so no step can run out of room.
  claim @device.cache.size + steps_left_in(@script, @procedure, @memory, @current)
    <= max_steps_for(max_updates, :one_page)
  claim every pub method { @script == old @script and @procedure == old @procedure }

pub fn Terminal.new(script: Script, procedure: Procedure) -> Terminal {
  claim never panics
  claim result.script == script and result.procedure == procedure
  claim result.steps_left() <= max_steps_for(script.updates.size, procedure.journal)

  pages = procedure.journal.page_count(script.updates.size)
  Terminal {
    script,
    procedure,
    device: Device(script.states[0], pages),
    memory: :writing(Writer()),
    current: 0,
    acknowledged: 0,
    served: List.filled_by(pages, page => page),
  }
}

// Takes the next step, of the script or of a recovery, if there is one.
pub fn Terminal.step(edit self) {
  claim never panics
  claim terminates
  claim if old @has_next_step() { @steps_left() < old @steps_left() }
  claim if not old @has_next_step() { self == old self }
  claim (@memory is :recovering(_)) == (old @memory is :recovering(_))

  // The host's count is true: it changes at an acknowledgment, and at no other step.
  claim @current == old @upcoming()
  claim @acknowledged
    == if old @memory is :writing(writer) and writer.next is some(:acknowledge) {
      @current + 1
    } else {
      old @acknowledged
    }

  // A recovery hands no page on, so a cut erase counts as one however often it's recovered from.
  claim if old @memory is :recovering(_) { @served == old @served }

  claim if old @memory is :recovering(recovery) {
    (stepped, device) = after_recovery_step(recovery, old @device, @procedure)
    @memory == :recovering(stepped) and @device == device
  }

  if @is_between_updates() { @begin_next_update() }
  @step_firmware()
}

fn Terminal.step_firmware(edit self) {
  page = @current_page()
  match edit @memory {
    :writing(writer) => {
      if writer.next is some(:acknowledge) { @acknowledged = @current + 1 }
      if writer.next is some(:flush_erased_close) { @served[page] = @current }
      writer.step(edit @device, @script.updates[@current], page, @procedure)
    }
    :recovering(recovery) => {
      recovery.step(edit @device, @procedure)

      // This is where rule 1 comes from.
      proof finished_recovery_has_arrived(
        goal_of(@script, @procedure.journal, @current),
        recovery,
        @device,
      )
    }
  }
}

fn Terminal.begin_next_update(edit self) {
  require @is_between_updates()

  @current += 1
  earlier = @served[@procedure.journal.page_for(@current)]
  @memory =
    :writing(if earlier == @current { Writer() } else { Writer.reusing(@script.updates[earlier]) })
}

pub fn Terminal.current_page(self) -> Size { @procedure.journal.page_for(@current) }

// The latest update has been received, but its page hasn't passed to it. A cut leaves this as it
// is.
pub fn Terminal.is_erasing(self) -> Bool { is_erasing_page(@procedure, @served, @current) }

fn is_erasing_page(procedure: Procedure, served: [Size], current: Size) -> Bool {
  served.get(procedure.journal.page_for(current)) != current
}

fn Terminal.is_between_updates(self) -> Bool {
  @memory is :writing(writer) and writer.next is none and @current + 1 < @script.updates.size
}

// The update that the script's next step belongs to.
pub fn Terminal.upcoming(self) -> Size {
  if @is_between_updates() { @current + 1 } else { @current }
}

// `fates` says what becomes of each write that's waiting in the cache.
pub fn Terminal.pull_plug(edit self, fates: [Fate]) {
  claim never panics
  claim terminates

  // A recovery always starts, and takes at most this many steps.
  claim @has_next_step() and @steps_left() <= max_page_steps * @device.flash.journal.size

  // Memory is wiped, and the host forgets nothing.
  claim @device == (old @device).after_cut(fates)
  claim @device.cache.is_empty() and @memory == :recovering(Recovery())
  claim @acknowledged == old @acknowledged and @current == old @current and @served == old @served

  spec goal = goal_of(@script, @procedure.journal, @current)
  proof any_moment_is_safe(goal, @memory, @device, @procedure.order)
  proof any_erase_is_quiet(goal, @memory, @device)
  @device.lose_power(fates)
  @memory = :recovering(Recovery())
}

pub fn Terminal.after_cut(take self, fates: [Fate]) -> Terminal {
  claim never panics
  claim terminates
  claim result.device == @device.after_cut(fates) and result.device.cache.is_empty()
  claim result.memory == :recovering(Recovery())
  claim result.script == @script and result.procedure == @procedure
  claim result.current == @current and result.acknowledged == @acknowledged

  @pull_plug(fates)
  self
}

// The terminal at the end of the script or of its recovery, if there are no more cuts.
pub fn Terminal.finished(take self) -> Terminal {
  claim never panics
  claim terminates
  claim result == replaying.after_steps(self, @steps_left()) and not result.has_next_step()
  claim result.script == @script and result.procedure == @procedure
  claim result.is_recovered() == (@memory is :recovering(_))
  claim if is_at_rest(@memory, @device) { result.device == @device }

  spec var steps = 0
  while @has_next_step() {
    decreases @steps_left()
    invariant self == replaying.after_steps(old self, steps)
      and 0 <= steps <= old @steps_left() - @steps_left()
    invariant if is_at_rest(old @memory, old @device) {
      is_at_rest(@memory, @device) and @device == old @device
    }

    invariant (@memory is :recovering(_)) == (old @memory is :recovering(_))

    @step()
    spec steps += 1
  }

  proof replaying.stays_at_the_end(old self, steps, old @steps_left())
  self
}

pub fn Terminal.has_next_step(self) -> Bool {
  // With no cut, every update is acknowledged, and the full procedure stores them all.
  claim if @memory is :writing(_) and not result {
    @acknowledged == @script.updates.size
      and if @procedure.is_full() { @device.flash.settings == @script.states.last() }
  }

  match @memory {
    :writing(writer) => writer.next is not none or @is_between_updates()
    :recovering(recovery) => recovery.next is not none
  }
}

// The most steps that there can still be, unless the plug is pulled.
pub spec fn Terminal.steps_left(self) -> Int {
  claim result >= 0

  steps_left_in(@script, @procedure, @memory, @current)
}

spec fn steps_left_in(script: Script, procedure: Procedure, memory: Memory, current: Size) -> Int {
  match memory {
    :writing(writer) => update_steps_left(writer, procedure.order)
      + max_steps_for(script.updates.size - current - 1, procedure.journal)
    :recovering(recovery) =>
      recovery_steps_left(recovery, procedure.journal.page_count(script.updates.size))
  }
}

pub fn Terminal.is_recovered(self) -> Bool {
  @memory is :recovering(recovery) and recovery.next is none
}

// Whether a setting's stored value can only be the remains of a torn write. Its bits don't say,
// since a real value may begin with 0xFFFF too. But nothing else leaves one that was never sent.
pub fn Terminal.is_torn(self, setting: Setting, value: u32) -> Bool {
  claim never panics

  // No value that the script began with, or that has been sent since, is called torn.
  claim if value == @script.states[0][setting] { not result }
  claim every at in 0..=@current {
    if @script.updates[at].changes.has(Change { setting, value }) { not result }
  }

  claim if @procedure.is_full() and @is_recovered() and value == @device.flash.settings[setting] {
    not result
  }

  @script.states[..@current + 2].all(state => state[setting] != value)
}

// What storage would hold if the power were cut now, and a whole recovery ran.
pub fn Terminal.after_another_recovery(self) -> Values {
  claim never panics
  claim terminates

  // Running recovery twice leaves the same values as running it once, whichever flushes are
  // skipped.
  claim if @is_recovered() { result == @device.flash.settings }

  @after_cut([]).finished().device.flash.settings
}
