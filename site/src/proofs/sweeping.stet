// What a sweep is looking for, said by pulling a terminal's plug in every way, with no shortcuts
// and nothing remembered.
import ../device { Fate }
import ../history { Cut }
import ../recovery { Recovery, work_on }
import ../sweep { Failure, Remains }
import ../terminal { Terminal }
import ../verdict { Verdict, promise_of }
import ./alike { a_cut_keeps_them_alike, are_alike, steps_keep_them_alike, they_end_alike }
import ./replaying { after_cuts, after_steps, ending_of }

pub spec fn recovers(cut: Terminal) -> Bool { ending_of(cut).is_sound() }

// Recovery is sound if the plug is pulled now, whatever becomes of each waiting write.
pub spec fn survives_one_cut(terminal: Terminal) -> Bool {
  opaque
  every fates: List<Fate> {
    if fates.size == terminal.device.cache.size { recovers(terminal.after_cut(fates)) }
  }
}

// The same goes for pulling it after any step of this recovery.
pub spec fn survives_another_cut(cut: Terminal) -> Bool {
  opaque
  every steps: Size {
    if steps >= 1 { survives_one_cut(after_steps(cut, steps)) }
  }
}

pub spec fn survives_two_cuts(terminal: Terminal) -> Bool {
  opaque
  every fates: List<Fate> {
    if fates.size == terminal.device.cache.size { survives_another_cut(terminal.after_cut(fates)) }
  }
}

// Making the failure's cuts, and letting the last recovery finish, gives its verdict.
pub spec fn really_happens(failure: Failure, start: Terminal) -> Bool {
  ending_of(after_cuts(start, failure.cuts)) == failure.verdict and not failure.verdict.is_sound()
}

// From worst to mildest, an update is half applied, is lost or half applied, or is lost.
pub spec fn is_no_worse(verdict: Verdict, shown: Verdict) -> Bool {
  verdict.is_sound()
    or (not shown.is_sound() and match shown.whole {
      :broken => true
      :unclear => verdict.whole != :broken
      :kept => verdict.whole == :kept
    })
}

// Pulling the plug now ends no worse than `shown`, whatever becomes of each waiting write.
pub spec fn one_cut_is_no_worse(terminal: Terminal, shown: Verdict) -> Bool {
  opaque
  every fates: List<Fate> {
    if fates.size == terminal.device.cache.size {
      is_no_worse(ending_of(terminal.after_cut(fates)), shown)
    }
  }
}

// The same goes for pulling it after any step of this recovery.
pub spec fn another_cut_is_no_worse(cut: Terminal, shown: Verdict) -> Bool {
  opaque
  every steps: Size {
    if steps >= 1 { one_cut_is_no_worse(after_steps(cut, steps), shown) }
  }
}

pub spec fn two_cuts_are_no_worse(terminal: Terminal, shown: Verdict) -> Bool {
  opaque
  every fates: List<Fate> {
    if fates.size == terminal.device.cache.size {
      another_cut_is_no_worse(terminal.after_cut(fates), shown)
    }
  }
}

// The rest are what the proof needs along the way.

pub spec fn is_one_cut(failure: Failure, terminal: Terminal, steps: Int) -> Bool {
  failure.cuts is [cut]
    and cut.steps == steps
    and cut.fates.size == terminal.device.cache.size
    and ending_of(terminal.after_cut(cut.fates)) == failure.verdict
    and not failure.verdict.is_sound()
}

pub spec fn is_two_cuts(failure: Failure, terminal: Terminal, steps: Int) -> Bool {
  failure.cuts is [first, second]
    and first.steps == steps
    and first.fates.size == terminal.device.cache.size
    and ending_of(
      after_steps(terminal.after_cut(first.fates), second.steps).after_cut(second.fates)
    ) == failure.verdict
    and not failure.verdict.is_sound()
}

pub spec fn is_same_setup(terminal: Terminal, start: Terminal) -> Bool {
  terminal.script == start.script and terminal.procedure == start.procedure
}

// `cut` has just lost power, and these are its remains.
pub spec fn is_left_with(cut: Terminal, remains: Remains, start: Terminal) -> Bool {
  is_same_setup(cut, start)
    and cut.memory == :recovering(Recovery())
    and cut.device.cache.is_empty()
    and cut.device.flash.settings == remains.settings
    and cut.device.flash.journal.map(work_on) == remains.work
    and promise_of(cut) == remains.promise
}

// So what was found for one such terminal goes for the next.
pub proof fn remains_are_all_there_is(cut: Terminal, remains: Remains, start: Terminal) {
  require is_left_with(cut, remains, start)
  claim every other: Terminal {
    if is_left_with(other, remains, start) {
      recovers(other) == recovers(cut) and survives_another_cut(other) == survives_another_cut(cut)
    }
  } by {
    prove are_alike(other, cut) and are_alike(cut, other)
    they_end_alike(other, cut)

    // Each survives another cut if the other does.
    both_survive_another_cut(other, cut)
    both_survive_another_cut(cut, other)
  }
}

proof fn both_survive_one_cut(a: Terminal, b: Terminal) {
  require are_alike(a, b)
  claim if survives_one_cut(a) { survives_one_cut(b) }

  prove every fates: List<Fate> {
    recovers(a.after_cut(fates)) == recovers(b.after_cut(fates))
  } by {
    a_cut_keeps_them_alike(a, b, fates)
    they_end_alike(a.after_cut(fates), b.after_cut(fates))
  }
}

proof fn both_survive_another_cut(a: Terminal, b: Terminal) {
  require are_alike(a, b)
  claim if survives_another_cut(a) { survives_another_cut(b) }

  prove every steps: Size {
    if survives_one_cut(after_steps(a, steps)) { survives_one_cut(after_steps(b, steps)) }
  } by {
    steps_keep_them_alike(a, b, steps)
    both_survive_one_cut(after_steps(a, steps), after_steps(b, steps))
  }
}

pub proof fn one_cut_spoils_the_recovery(cut: Terminal, steps: Size) {
  require steps >= 1 and not survives_one_cut(after_steps(cut, steps))
  claim not survives_another_cut(cut)
}

// So the cuts that were tried earlier needn't be tried again when a worse failure turns up.
pub proof fn a_worse_verdict_covers_a_milder() {
  claim every cut: Terminal, shown: Verdict {
    if survives_another_cut(cut) { another_cut_is_no_worse(cut, shown) }
  }

  claim every cut: Terminal, shown: Verdict, worse: Verdict {
    if another_cut_is_no_worse(cut, shown) and is_no_worse(shown, worse) {
      another_cut_is_no_worse(cut, worse)
    }
  }
}
