// Finds the worst that a cut can do at each point in a script. The search reads from the top:
//
//     try_point                    one cut here, or two if one can't fail
//       worst_by_one_cut           for each choice of fates:
//         failure_from               let the recovery finish, and judge it
//       worst_by_two_cuts          for each choice of fates for the first:
//         worst_beginning_with       unless such a recovery is known to survive a cut:
//           worst_in_recovery          after each of its steps, worst_by_one_cut
//
// The choices come from a FateSearch. Of several that are equally bad, the first is shown.
import ./device { Fate }
import ./fate_search { FateSearch }
import ./history { Cut, frames_from }
import ./procedure { Procedure }
import ./proofs/replaying { after_steps, ending_of, stays_at_the_end }
import ./proofs/sweeping {
  a_worse_verdict_covers_a_milder, another_cut_is_no_worse, choices_left, is_left_with, is_no_worse,
  is_one_cut, is_pending, is_same_setup, is_search_of, is_two_cuts, one_cut_is_no_worse,
  one_cut_spoils_the_recovery, really_happens, recovers, remains_are_all_there_is, shown_for,
  survives_another_cut, survives_one_cut, survives_two_cuts, the_mildest_and_worst_verdicts,
  two_cuts_are_no_worse,
}
import ./recovery { Work, work_on }
import ./script { Script, Values }
import ./terminal { Terminal }
import ./verdict { FailureKind, Promise, Verdict, promise_of, verdict_on }

// The cuts that lead to a failure, which the bench can replay.
pub data Failure { cuts: List<Cut>, verdict: Verdict }

pub fn Failure.kind(self) -> FailureKind {
  @verdict.failure_kind() else panic("a failure's verdict is never sound")
}

// All that matters of what a cut leaves. The fates of a page's erases multiply into thousands of
// journals, but recovery can tell only a few dozen of them apart.
pub data Remains { settings: Values, work: List<Work?>, promise: Promise }

pub type Sweep {
  pub readonly frames: List<Terminal>,
  // Many cuts leave the same remains. These are the ones that are known to recover, and known to do
  // so even if that recovery is cut.
  sound: Set<Remains> = Set(),
  sound_if_cut: Set<Remains> = Set(),
}
  // There's a frame for every point in the script.
  claim not @frames.is_empty() and not @frames[@frames.size - 1].has_next_step()
  claim every steps in 0..@frames.size {
    @frames[steps] == after_steps(@frames[0], steps) and is_same_setup(@frames[steps], @frames[0])
  }
  // What it remembers is true, however those remains came about.
  claim every cut: Terminal, remains: Remains {
    if is_left_with(cut, remains, @frames[0]) and @sound.has(remains) { recovers(cut) }
  }
  claim every cut: Terminal, remains: Remains {
    if is_left_with(cut, remains, @frames[0]) and @sound_if_cut.has(remains) {
      survives_another_cut(cut)
    }
  }
  claim every method { @frames == old @frames }

pub fn Sweep.new(script: Script, procedure: Procedure) -> Sweep {
  claim result.frames[0] == Terminal(script, procedure)

  Sweep { frames: frames_from(Terminal(script, procedure)) }
}

// There's one before the first step, and one after each.
pub fn Sweep.point_count(self) -> Size { @frames.size }

// Returns the worst failure that a cut here can cause. It only tries two cuts if one can't fail,
// since one is the easier to follow.
pub fn Sweep.try_point(edit self, steps: Size) -> Failure? {
  require steps < @point_count()
  spec start = old @frames[0]
  spec point = old @frames[steps]
  claim never panics
  claim terminates

  // It finds a failure just when there is one, with as few cuts as will do, and those cuts cause
  // it.
  claim (result is none) == (survives_one_cut(point) and survives_two_cuts(point))
  claim if result is some(failure) {
    failure.cuts.size == (if survives_one_cut(point) { 2 } else { 1 })
      and failure.cuts[0].steps == steps
      and really_happens(failure, start)
  }

  // No other way of making that many cuts ends in a worse failure.
  claim if result is some(failure) {
    if failure.cuts.size == 1 {
      one_cut_is_no_worse(point, failure.verdict)
    } else {
      two_cuts_are_no_worse(point, failure.verdict)
    }
  }

  // If a cut here can leave an update half applied, nobody is told anything milder.
  claim every fates: List<Fate> {
    if fates.size == point.device.cache.size
        and ending_of(point.after_cut(fates)).whole == :broken {
      result is some(failure) and failure.verdict.whole == :broken
    }
  }

  claim if start.procedure.is_full() { result is none }

  terminal = copy @frames[steps]
  @worst_by_one_cut(terminal, steps) else @worst_by_two_cuts(terminal, steps)
}

fn Sweep.worst_by_one_cut(edit self, terminal: Terminal, steps: Size) -> Failure? {
  proved require is_same_setup(terminal, @frames[0])
  claim (result is none) == survives_one_cut(terminal)
  claim if result is some(failure) {
    is_one_cut(failure, terminal, steps) and not terminal.procedure.is_full()
  }

  claim one_cut_is_no_worse(terminal, shown_for(result))

  var worst: Failure? = none, search = FateSearch(terminal, :one_cut)
  while not cannot_be_worse(worst) {
    decreases choices_left(search, terminal.device.cache.size)
    invariant every fates: List<Fate> {
      if fates.size == terminal.device.cache.size
          and not is_pending(search.branches, terminal, fates) {
        is_no_worse(ending_of(terminal.after_cut(fates)), shown_for(worst))
      }
    }

    fates = search.next(terminal, verdict_of(worst)) else break
    worst = worse_of(worst, @failure_from(terminal, Cut { steps, fates }))
  }

  worst
}

// What this one cut leads to, once its recovery has finished.
fn Sweep.failure_from(edit self, terminal: Terminal, cut: Cut) -> Failure? {
  proved require is_same_setup(terminal, @frames[0])
    and cut.fates.size == terminal.device.cache.size
  claim (result is none) == recovers(terminal.after_cut(cut.fates))
  claim if result is some(failure) {
    is_one_cut(failure, terminal, cut.steps) and not terminal.procedure.is_full()
  }

  remains = remains_after(terminal, cut.fates)

  // An earlier cut with these remains left a terminal that recovers just as this one does.
  proof remains_are_all_there_is(terminal.after_cut(cut.fates), remains, @frames[0])
  if @sound.has(remains) { return none }
  verdict = verdict_on(terminal.after_cut(cut.fates).finished())
  if not verdict.is_sound() { return Failure { cuts: [cut], verdict } }
  _ = @sound.add(remains)
  none
}

fn Sweep.worst_by_two_cuts(edit self, terminal: Terminal, steps: Size) -> Failure? {
  proved require is_same_setup(terminal, @frames[0])
  claim (result is none) == survives_two_cuts(terminal)
  claim if result is some(failure) {
    is_two_cuts(failure, terminal, steps) and not terminal.procedure.is_full()
  }

  claim two_cuts_are_no_worse(terminal, shown_for(result))

  var worst: Failure? = none, search = FateSearch(terminal, :two_cuts)
  while not cannot_be_worse(worst) {
    decreases choices_left(search, terminal.device.cache.size)
    invariant @frames == old @frames and is_search_of(search, terminal, :two_cuts)
    invariant if worst is some(failure) {
      is_two_cuts(failure, terminal, steps)
        and not terminal.procedure.is_full()
        and not survives_two_cuts(terminal)
    }

    invariant every fates: List<Fate> {
      if fates.size == terminal.device.cache.size
          and not is_pending(search.branches, terminal, fates) {
        another_cut_is_no_worse(terminal.after_cut(fates), shown_for(worst))
      }
    }

    proof a_worse_verdict_covers_a_milder()
    fates = search.next(terminal, verdict_of(worst)) else break
    worst = worse_of(worst, @worst_beginning_with(terminal, Cut { steps, fates }))
  }

  proof the_mildest_and_worst_verdicts(shown_for(worst))
  worst
}

// The worst pair of cuts that has this one first.
fn Sweep.worst_beginning_with(edit self, terminal: Terminal, cut: Cut) -> Failure? {
  proved require is_same_setup(terminal, @frames[0])
    and cut.fates.size == terminal.device.cache.size
  claim if result is some(failure) {
    is_two_cuts(failure, terminal, cut.steps) and not terminal.procedure.is_full()
  }

  claim (result is none) == survives_another_cut(terminal.after_cut(cut.fates))
  claim another_cut_is_no_worse(terminal.after_cut(cut.fates), shown_for(result))

  remains = remains_after(terminal, cut.fates)
  proof remains_are_all_there_is(terminal.after_cut(cut.fates), remains, @frames[0])
  if @sound_if_cut.has(remains) { return none }
  if @worst_in_recovery(terminal.after_cut(cut.fates)) is some(second) {
    return Failure { ..second, cuts: [cut] + second.cuts }
  }

  _ = @sound_if_cut.add(remains)
  none
}

// The worst that one cut can do after any step of this recovery.
fn Sweep.worst_in_recovery(edit self, take terminal: Terminal) -> Failure? {
  proved require is_same_setup(terminal, @frames[0]) and terminal.has_next_step()
  claim terminates
  claim (result is none) == survives_another_cut(terminal)
  claim if result is some(failure) {
    failure.cuts is [cut]
      and is_one_cut(failure, after_steps(terminal, cut.steps), cut.steps)
      and not terminal.procedure.is_full()
  }

  claim another_cut_is_no_worse(terminal, shown_for(result))

  var steps = 0, worst: Failure? = none
  while terminal.has_next_step() {
    decreases terminal.steps_left()
    invariant 0 <= steps <= old terminal.steps_left() - terminal.steps_left()
    invariant terminal == after_steps(old terminal, steps) and is_same_setup(terminal, old terminal)
    invariant every tried in 1..=steps {
      if worst is none { survives_one_cut(after_steps(old terminal, tried)) }
    }

    invariant every tried in 1..=steps {
      one_cut_is_no_worse(after_steps(old terminal, tried), shown_for(worst))
    }

    invariant if worst is some(failure) {
      failure.cuts is [cut]
        and is_one_cut(failure, after_steps(old terminal, cut.steps), cut.steps)
        and not terminal.procedure.is_full()
        and not survives_another_cut(old terminal)
    }

    terminal.step()
    steps += 1
    found = @worst_by_one_cut(terminal, steps)
    proof if found is not none { one_cut_spoils_the_recovery(old terminal, steps) }

    worst = worse_of(worst, found)
    if cannot_be_worse(worst) { return worst }
  }

  prove every later: Size {
    if later >= steps { after_steps(old terminal, later) == terminal }
  } by {
    stays_at_the_end(old terminal, steps, later)
  }

  worst
}

// Of two that are equally bad, the first is kept.
fn worse_of(take first: Failure?, take second: Failure?) -> Failure? {
  if verdict_of(second).severity() > verdict_of(first).severity() { second } else { first }
}

// A search can stop at such a failure.
fn cannot_be_worse(finding: Failure?) -> Bool {
  verdict_of(finding).failure_kind() == :half_applied
}

fn verdict_of(finding: Failure?) -> Verdict {
  finding?.verdict else Verdict { whole: :kept, survival: :kept }
}

// Most cuts are only looked up, so this doesn't copy the whole terminal.
fn remains_after(terminal: Terminal, fates: [Fate]) -> Remains {
  claim is_left_with(terminal.after_cut(fates), result, terminal)

  flash = terminal.device.after_cut(fates).flash
  Remains {
    settings: flash.settings,
    work: flash.journal.map(work_on),
    promise: promise_of(terminal),
  }
}
