// Tries a cut at every point in a script. At each one it tries every fate of every waiting write,
// and then does the same at every point in the recovery that follows.
import ./device { Device, Fate, Flash }
import ./history { Cut, frames_from }
import ./procedure { Procedure }
import ./recovery { Recovery, recover }
import ./script { Script }
import ./terminal { Terminal }
import ./verdict { Promise, Verdict, judge, promise_of }

// The cuts that lead to a failure, which the bench can replay.
pub data Failure { cuts: List<Cut>, verdict: Verdict }

pub type Sweep {
  script: Script,
  procedure: Procedure,
  frames: List<Terminal>,
  // Recovery depends on nothing but flash, and many cuts leave the same flash. These are the
  // states that are known to recover, and known to do so even if that recovery is cut.
  sound: Set<(Flash, Promise)> = Set(),
  sound_if_cut: Set<(Flash, Promise)> = Set(),
}

pub fn Sweep.new(script: Script, procedure: Procedure) -> Sweep {
  Sweep { script, procedure, frames: frames_from(Terminal(script, procedure)) }
}

// There's one before the first step, and one after each.
pub fn Sweep.point_count(self) -> Size { @frames.size }

// Returns the first failure that it finds. One that needs a single cut is preferred, as the easier
// to follow.
pub fn Sweep.try_point(edit self, steps: Size) -> Failure? {
  (device, promise) = (copy @frames[steps].device, promise_of(@frames[steps]))
  @try_cut(device, steps, promise) else @try_two_cuts(device, steps, promise)
}

fn Sweep.try_cut(edit self, device: Device, steps: Size, promise: Promise) -> Failure? {
  for fates in likely_fates(device.cache.size) {
    if @try_fates(device, Cut { steps, fates }, promise) is some(failure) { return failure }
  }

  for fates in all_fates(device.cache.size) {
    if @try_fates(device, Cut { steps, fates }, promise) is some(failure) { return failure }
  }

  none
}

fn Sweep.try_fates(edit self, device: Device, cut: Cut, promise: Promise) -> Failure? {
  var after = after_cut(device, cut.fates)
  state = (copy after.flash, promise)
  if @sound.has(state) { return none }
  recover(edit after, @procedure)
  verdict = judge(@script, promise, after.flash.settings)
  if not verdict.is_sound() { return Failure { cuts: [cut], verdict } }
  _ = @sound.add(state)
  none
}

fn Sweep.try_two_cuts(edit self, device: Device, steps: Size, promise: Promise) -> Failure? {
  for fates in all_fates(device.cache.size) {
    after = after_cut(device, fates)
    if @sound_if_cut.has((after.flash, promise)) { continue }
    if @try_cutting_recovery(after, promise) is some(second) {
      return Failure { ..second, cuts: [Cut { steps, fates }] + second.cuts }
    }

    _ = @sound_if_cut.add((after.flash, promise))
  }

  none
}

fn Sweep.try_cutting_recovery(edit self, take device: Device, promise: Promise) -> Failure? {
  var recovery = Recovery(), steps = 0
  while recovery.next is not none {
    invariant recovery.is_within(device)

    recovery.step(edit device, @procedure)
    steps += 1
    if @try_cut(device, steps, promise) is some(failure) { return failure }
  }

  none
}

fn after_cut(device: Device, fates: [Fate]) -> Device {
  var after = copy device
  after.lose_power(fates)
  after
}

// With several flushes skipped, the cache can hold far too many writes to try every combination.
// But then one write that's out of step with the rest is enough to fail, so those go first.
fn likely_fates(count: Size) -> List<List<Fate>> {
  var lists = List<List<Fate>>()
  for usual in [Fate.lost, Fate.landed] {
    for odd in [Fate.lost, Fate.landed, Fate.torn] {
      for at in 0..count {
        lists.push(List.filled_by(count, other => if other == at { odd } else { usual }))
      }
    }
  }

  lists
}

fn all_fates(count: Size) -> List<List<Fate>> {
  var lists: List<List<Fate>> = [[]]
  for _ in 0..count {
    lists = lists.flat_map(start => Fate.all.map(fate => start + [fate]))
  }

  lists
}
