// Tries a cut at every point in a script. At each one it tries every fate of every waiting write,
// and then does the same at every point in the recovery that follows.
import ./device { Fate, Flash }
import ./history { Cut, frames_from }
import ./procedure { Procedure }
import ./script { Script }
import ./terminal { Terminal }
import ./verdict { Promise, Verdict, promise_of, verdict_on }

// The cuts that lead to a failure, which the bench can replay.
pub data Failure { cuts: List<Cut>, verdict: Verdict }

// All that a cut leaves of a terminal and its host.
pub data Remains { flash: Flash, promise: Promise }

pub type Sweep {
  frames: List<Terminal>,
  // Many cuts leave the same remains. These are the ones that are known to recover, and known to do
  // so even if that recovery is cut.
  sound: Set<Remains> = Set(),
  sound_if_cut: Set<Remains> = Set(),
}

pub fn Sweep.new(script: Script, procedure: Procedure) -> Sweep {
  Sweep { frames: frames_from(Terminal(script, procedure)) }
}

// There's one before the first step, and one after each.
pub fn Sweep.point_count(self) -> Size { @frames.size }

// Returns the first failure that it finds. One that needs a single cut is preferred, as the easier
// to follow.
pub fn Sweep.try_point(edit self, steps: Size) -> Failure? {
  terminal = copy @frames[steps]
  @try_cut(terminal, steps) else @try_two_cuts(terminal, steps)
}

fn Sweep.try_cut(edit self, terminal: Terminal, steps: Size) -> Failure? {
  for fates in likely_fates(terminal.device.cache.size) {
    if @try_fates(terminal, Cut { steps, fates }) is some(failure) { return failure }
  }

  for fates in all_fates(terminal.device.cache.size) {
    if @try_fates(terminal, Cut { steps, fates }) is some(failure) { return failure }
  }

  none
}

fn Sweep.try_fates(edit self, terminal: Terminal, cut: Cut) -> Failure? {
  remains = remains_after(terminal, cut.fates)
  if @sound.has(remains) { return none }
  verdict = verdict_on(terminal.after_cut(cut.fates).finished())
  if not verdict.is_sound() { return Failure { cuts: [cut], verdict } }
  _ = @sound.add(remains)
  none
}

fn Sweep.try_two_cuts(edit self, terminal: Terminal, steps: Size) -> Failure? {
  for fates in all_fates(terminal.device.cache.size) {
    remains = remains_after(terminal, fates)
    if @sound_if_cut.has(remains) { continue }
    if @try_cutting_recovery(terminal.after_cut(fates)) is some(second) {
      return Failure { ..second, cuts: [Cut { steps, fates }] + second.cuts }
    }

    _ = @sound_if_cut.add(remains)
  }

  none
}

fn Sweep.try_cutting_recovery(edit self, take terminal: Terminal) -> Failure? {
  var steps = 0
  while terminal.has_next_step() {
    terminal.step()
    steps += 1
    if @try_cut(terminal, steps) is some(failure) { return failure }
  }

  none
}

// Most cuts are only looked up, so this doesn't copy the whole terminal.
fn remains_after(terminal: Terminal, fates: [Fate]) -> Remains {
  Remains { flash: terminal.device.after_cut(fates).flash, promise: promise_of(terminal) }
}

// With several flushes skipped, the cache can hold far too many writes to try every combination.
// But then one write that's out of step with the rest is enough to fail, so those go first.
fn likely_fates(count: Size) -> List<List<Fate>> {
  var lists = List<List<Fate>>()
  for usual in [Fate.lost, Fate.landed] {
    for odd in [Fate.lost, Fate.landed, Fate.torn] {
      for at in 0..count {
        lists.push(List.filled_by(count, other => if other == at { odd } else { usual }))
      }
    }
  }

  lists
}

fn all_fates(count: Size) -> List<List<Fate>> {
  var lists: List<List<Fate>> = [[]]
  for _ in 0..count {
    lists = lists.flat_map(start => Fate.all.map(fate => start + [fate]))
  }

  lists
}
