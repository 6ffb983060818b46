// What a sweep is looking for, said by pulling a terminal's plug in every way, with no shortcuts
// and nothing remembered.
import ../cell { max_settings }
import ../device { Fate }
import ../fate_search { FateSearch }
import ../history { Cut }
import ../outlook { Branch, CutCount }
import ../recovery { Recovery, work_on }
import ../sweep { Failure, Remains }
import ../terminal { Terminal }
import ../verdict { Verdict, judge, promise_of }
import ../script { Change, Values }
import ./alike { a_cut_keeps_them_alike, are_alike, steps_keep_them_alike, they_end_alike }
import ./confining {
  Limits, a_cut_stays_confined, ends_confined, is_among, is_confined, restores_only,
  starts_confined, steps_stay_confined,
}
import ./hardware { after_writes }
import ./replaying { after_cuts, after_steps, ending_of, every_recovery_ends }

pub spec fn recovers(cut: Terminal) -> Bool { ending_of(cut).is_sound() }

// Recovery is sound if the plug is pulled now, whatever becomes of each waiting write.
pub spec fn survives_one_cut(terminal: Terminal) -> Bool {
  opaque
  every fates: List<Fate> {
    if fates.size == terminal.device.cache.size { recovers(terminal.after_cut(fates)) }
  }
}

// The same goes for pulling it after any step of this recovery.
pub spec fn survives_another_cut(cut: Terminal) -> Bool {
  opaque
  every steps: Size {
    if steps >= 1 { survives_one_cut(after_steps(cut, steps)) }
  }
}

pub spec fn survives_two_cuts(terminal: Terminal) -> Bool {
  opaque
  every fates: List<Fate> {
    if fates.size == terminal.device.cache.size { survives_another_cut(terminal.after_cut(fates)) }
  }
}

// Making the failure's cuts, and letting the last recovery finish, gives its verdict.
pub spec fn really_happens(failure: Failure, start: Terminal) -> Bool {
  ending_of(after_cuts(start, failure.cuts)) == failure.verdict and not failure.verdict.is_sound()
}

// From worst to mildest, an update is half applied, is lost or half applied, or is lost. This is
// worded on the ticks and not on `FailureKind`, so that a slip there can't change it too.
pub spec fn is_no_worse(verdict: Verdict, shown: Verdict) -> Bool {
  verdict.is_sound()
    or (not shown.is_sound() and match shown.whole {
      :broken => true
      :unclear => verdict.whole != :broken
      :kept => verdict.whole == :kept
    })
}

// Pulling the plug now ends no worse than `shown`, whatever becomes of each waiting write.
pub spec fn one_cut_is_no_worse(terminal: Terminal, shown: Verdict) -> Bool {
  opaque
  every fates: List<Fate> {
    if fates.size == terminal.device.cache.size {
      is_no_worse(ending_of(terminal.after_cut(fates)), shown)
    }
  }
}

// The same goes for pulling it after any step of this recovery.
pub spec fn another_cut_is_no_worse(cut: Terminal, shown: Verdict) -> Bool {
  opaque
  every steps: Size {
    if steps >= 1 { one_cut_is_no_worse(after_steps(cut, steps), shown) }
  }
}

pub spec fn two_cuts_are_no_worse(terminal: Terminal, shown: Verdict) -> Bool {
  opaque
  every fates: List<Fate> {
    if fates.size == terminal.device.cache.size {
      another_cut_is_no_worse(terminal.after_cut(fates), shown)
    }
  }
}

// The rest are what the proof needs along the way.

// A point with no failure is shown as sound.
pub spec fn shown_for(finding: Failure?) -> Verdict {
  finding?.verdict else Verdict { whole: :kept, survival: :kept }
}

pub spec fn is_one_cut(failure: Failure, terminal: Terminal, steps: Int) -> Bool {
  failure.cuts is [cut]
    and cut.steps == steps
    and cut.fates.size == terminal.device.cache.size
    and ending_of(terminal.after_cut(cut.fates)) == failure.verdict
    and not failure.verdict.is_sound()
}

pub spec fn is_two_cuts(failure: Failure, terminal: Terminal, steps: Int) -> Bool {
  failure.cuts is [first, second]
    and first.steps == steps
    and first.fates.size == terminal.device.cache.size
    and ending_of(
      after_steps(terminal.after_cut(first.fates), second.steps).after_cut(second.fates)
    ) == failure.verdict
    and not failure.verdict.is_sound()
}

pub spec fn is_same_setup(terminal: Terminal, start: Terminal) -> Bool {
  terminal.script == start.script and terminal.procedure == start.procedure
}

// `cut` has just lost power, and these are its remains.
pub spec fn is_left_with(cut: Terminal, remains: Remains, start: Terminal) -> Bool {
  is_same_setup(cut, start)
    and cut.memory == :recovering(Recovery())
    and cut.device.cache.is_empty()
    and cut.device.flash.settings == remains.settings
    and cut.device.flash.journal.map(work_on) == remains.work
    and promise_of(cut) == remains.promise
}

// So what was found for one such terminal goes for the next.
pub proof fn remains_are_all_there_is(cut: Terminal, remains: Remains, start: Terminal) {
  require is_left_with(cut, remains, start)
  claim every other: Terminal {
    if is_left_with(other, remains, start) {
      recovers(other) == recovers(cut) and survives_another_cut(other) == survives_another_cut(cut)
    }
  } by {
    they_end_alike(other, cut)

    // Each survives another cut if the other does.
    both_survive_another_cut(other, cut)
    both_survive_another_cut(cut, other)
  }
}

proof fn both_survive_one_cut(a: Terminal, b: Terminal) {
  require are_alike(a, b)
  claim if survives_one_cut(a) { survives_one_cut(b) }

  prove every fates: List<Fate> {
    recovers(a.after_cut(fates)) == recovers(b.after_cut(fates))
  } by {
    a_cut_keeps_them_alike(a, b, fates)
    they_end_alike(a.after_cut(fates), b.after_cut(fates))
  }
}

proof fn both_survive_another_cut(a: Terminal, b: Terminal) {
  require are_alike(a, b)
  claim if survives_another_cut(a) { survives_another_cut(b) }

  prove every steps: Size {
    if survives_one_cut(after_steps(a, steps)) { survives_one_cut(after_steps(b, steps)) }
  } by {
    steps_keep_them_alike(a, b, steps)
    both_survive_one_cut(after_steps(a, steps), after_steps(b, steps))
  }
}

pub proof fn one_cut_spoils_the_recovery(cut: Terminal, steps: Size) {
  require steps >= 1 and not survives_one_cut(after_steps(cut, steps))
  claim not survives_another_cut(cut)
}

// So the cuts that were tried earlier needn't be tried again when a worse failure turns up.
pub proof fn a_worse_verdict_covers_a_milder() {
  claim every cut: Terminal, shown: Verdict {
    if survives_another_cut(cut) { another_cut_is_no_worse(cut, shown) }
  }

  claim every cut: Terminal, shown: Verdict, worse: Verdict {
    if another_cut_is_no_worse(cut, shown) and is_no_worse(shown, worse) {
      another_cut_is_no_worse(cut, worse)
    }
  }
}

// Only a sound recovery is no worse than a sound one, and none is worse than a half-applied update.
pub proof fn the_mildest_and_worst_verdicts(shown: Verdict) {
  claim every cut: Terminal {
    if shown.is_sound() and another_cut_is_no_worse(cut, shown) { survives_another_cut(cut) }
  }

  claim every cut: Terminal {
    if shown.whole == :broken { another_cut_is_no_worse(cut, shown) }
  }
}

// These fates leave flash as the branch has it, once they've got as far.
pub spec fn passes_through(branch: Branch, terminal: Terminal, fates: [Fate]) -> Bool {
  device = terminal.device
  branch.fates.size <= device.cache.size
    and after_writes(device.flash, device.cache, branch.fates.size, fates, :lost) == branch.flash
}

pub spec fn is_branch_of(branch: Branch, terminal: Terminal) -> Bool {
  passes_through(branch, terminal, branch.fates)
}

pub spec fn is_pending(pending: [Branch], terminal: Terminal, fates: [Fate]) -> Bool {
  any branch in pending { passes_through(branch, terminal, fates) }
}

pub spec fn is_search_of(search: FateSearch, terminal: Terminal, cuts: CutCount) -> Bool {
  search.cuts == cuts
    and (every fates in search.simple { fates.size == terminal.device.cache.size })
    and every branch in search.branches { is_branch_of(branch, terminal) }
}

// The most simple fates and branches that a search of `count` writes can still come to.
pub spec fn choices_left(search: FateSearch, count: Int) -> Int {
  search.simple.size + search.branches.sum(branch => tree_size(count - branch.fates.size))
}

spec fn tree_size(writes: Int) -> Int {
  claim result >= 1

  if writes <= 0 { 1 } else { 1 + 3 * tree_size(writes - 1) }
}

pub spec fn is_ruled_out(cut: Terminal, shown: Verdict, cuts: CutCount) -> Bool {
  match cuts {
    :one_cut => is_no_worse(ending_of(cut), shown)
    :two_cuts => another_cut_is_no_worse(cut, shown)
  }
}

// Each setting is as it's stored, or as one of the changes leaves it.
pub spec fn is_mix(mix: Values, stored: Values, changes: [Change]) -> Bool {
  every setting in 0..max_settings {
    mix[setting] == stored[setting] or changes.has(Change { setting, value: mix[setting] })
  }
}

pub spec fn no_mix_is_worse(terminal: Terminal, limits: Limits, shown: Verdict) -> Bool {
  every stored: Values {
    if is_among(stored, limits.possible) {
      is_no_worse(judge(terminal.script, promise_of(terminal), stored), shown)
    }
  }
}

proof fn a_confined_recovery_is_no_worse(terminal: Terminal, limits: Limits, shown: Verdict) {
  require is_confined(terminal, limits) and no_mix_is_worse(terminal, limits, shown)
  claim is_no_worse(ending_of(terminal), shown)

  ends_confined(terminal, limits)
  every_recovery_ends(terminal, terminal.steps_left())
}

// So a cut needn't be followed, if no mix of the values that it may end with is worse.
pub proof fn a_cut_within_limits_is_no_worse(cut: Terminal, limits: Limits, shown: Verdict) {
  require cut.memory == :recovering(Recovery()) and no_mix_is_worse(cut, limits, shown)
  require is_among(cut.device.flash.settings, limits.possible)
    and restores_only(cut.device.flash, limits)
  claim is_no_worse(ending_of(cut), shown)
  claim if limits.may_tear or not cut.procedure.skips(:restored) {
    another_cut_is_no_worse(cut, shown)
  }

  // The recovery starts within the limits, and neither its steps nor a second cut take it out.
  starts_confined(cut, limits)
  a_confined_recovery_is_no_worse(cut, limits, shown)
  prove every steps: Size, fates: List<Fate> {
    if limits.may_tear or not cut.procedure.skips(:restored) {
      is_no_worse(ending_of(after_steps(cut, steps).after_cut(fates)), shown)
    }
  } by {
    steps_stay_confined(cut, limits, steps)
    every_recovery_ends(cut, steps)
    a_cut_stays_confined(after_steps(cut, steps), limits, fates)
    a_confined_recovery_is_no_worse(after_steps(cut, steps).after_cut(fates), limits, shown)
  }
}
