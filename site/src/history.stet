// What someone has done at the bench. Everything on the page is replayed from this, so going back
// is as easy as going forward.
import ./device { Fate, Write }
import ./proofs/replaying { after_cuts, after_steps, stays_at_the_end }
import ./terminal { Terminal }

// A cut that came after `steps` steps of the script, or of the recovery from the cut before.
pub data Cut { steps: Size, fates: List<Fate> }

// `steps` counts from the latest cut, or from the start if there has been none.
pub data History { cuts: List<Cut> = [], steps: Size = 0 }

// How far the script got.
pub fn History.script_steps(self) -> Size { @cuts.first()?.steps else @steps }

pub fn History.pull_plug(edit self, fates: [Fate]) {
  @cuts.push(Cut { steps: @steps, fates })
  @steps = 0
}

// Takes back one step or one cut.
pub fn History.go_back(edit self) {
  if @steps > 0 { @steps -= 1 } else if @cuts.pop() is some(cut) { @steps = cut.steps }
}

// All that followed the cut depended on this write, so it's forgotten.
pub fn History.change_fate(edit self, cut: Size, write: Size, fate: Fate) {
  @cuts[cut].fates[write] = fate
  @cuts.truncate(cut + 1)
  @steps = 0
}

// The plainest way to be caught midwrite: the chip has done all but the newest write, and tears
// that.
pub fn midwrite(write_count: Size) -> List<Fate> {
  List.filled_by(write_count, at => if at + 1 == write_count { Fate.torn } else { Fate.landed })
}

// What a cut found in the cache, and what became of each write.
pub data Outage { steps: Size, caught: List<(Write, Fate)> }

// `frames` has the terminal just after the latest cut, and then after each step from there on.
pub data Replay { outages: List<Outage>, frames: List<Terminal> }

pub fn replay(start: Terminal, cuts: [Cut]) -> Replay {
  // The bench shows just what the terminal does under these cuts.
  claim result.frames == frames_from(after_cuts(start, cuts))

  var terminal = start, outages = List<Outage>()
  for done, cut in cuts {
    for steps in 0..cut.steps {
      invariant terminal == after_steps(after_cuts(start, cuts[..done]), steps)

      terminal.step()
    }

    cache = terminal.device.cache
    caught = List.filled_by(cache.size, at => (cache[at], cut.fates[at]))
    outages.push(Outage { steps: cut.steps, caught })
    terminal.pull_plug(cut.fates)
  }

  Replay { outages, frames: frames_from(terminal) }
}

pub fn frames_from(start: Terminal) -> List<Terminal> {
  // The script and every recovery run to their end, whichever flushes are skipped.
  claim never panics
  claim terminates
  claim 1 <= result.size <= start.steps_left() + 1 and result[0] == start
  claim not result[result.size - 1].has_next_step() and result.last() == start.finished()
  claim every frame in result {
    frame.script == start.script and frame.procedure == start.procedure
  }

  claim every steps in 0..result.size { result[steps] == after_steps(start, steps) }
  claim result[result.size - 1].is_recovered() == (start.memory is :recovering(_))

  var terminal = start, frames: List<Terminal> = [start]
  while terminal.has_next_step() {
    decreases terminal.steps_left()
    invariant frames.size + terminal.steps_left() <= start.steps_left() + 1
    invariant every steps in 0..frames.size { frames[steps] == after_steps(start, steps) }
    invariant frames.first() == start and frames.last() == terminal
    invariant (terminal.memory is :recovering(_)) == (start.memory is :recovering(_))

    terminal.step()
    frames.push(terminal)
  }

  proof stays_at_the_end(start, frames.size - 1, start.steps_left())
  frames
}
