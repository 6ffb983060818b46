// Where some steps and cuts lead, by taking them one at a time on a terminal.
import ../history { Cut }
import ../terminal { Terminal }
import ../verdict { Verdict, verdict_on }

// A spec function can't make a call that edits a terminal, so this one is ordinary code.
pub fn after_step(start: Terminal) -> Terminal {
  claim never panics
  claim terminates
  claim if not start.has_next_step() { result == start }

  var terminal = start
  terminal.step()
  terminal
}

pub spec fn after_steps(start: Terminal, count: Int) -> Terminal {
  if count <= 0 { start } else { after_step(after_steps(start, count - 1)) }
}

pub spec fn after_cuts(start: Terminal, cuts: [Cut]) -> Terminal {
  cut = cuts.last() else return start
  after_steps(after_cuts(start, cuts[..cuts.size - 1]), cut.steps).after_cut(cut.fates)
}

// The verdict once every step that's left has been taken.
pub spec fn ending_of(terminal: Terminal) -> Verdict {
  verdict_on(after_steps(terminal, terminal.steps_left()))
}

// Steps past the end do nothing.
pub proof fn stays_at_the_end(start: Terminal, end: Int, later: Int) {
  require 0 <= end <= later and not after_steps(start, end).has_next_step()
  claim after_steps(start, later) == after_steps(start, end)

  if later > end { stays_at_the_end(start, end, later - 1) }
}

// A recovery changes nothing that the host knows, and uses up a step each time until it ends.
pub proof fn every_recovery_ends(start: Terminal, count: Int) {
  require start.memory is :recovering(_) and count >= 0

  spec now = after_steps(start, count)
  claim now.memory is :recovering(_)
    and now.script == start.script
    and now.procedure == start.procedure
  claim now.current == start.current and now.acknowledged == start.acknowledged
  claim not now.has_next_step() or now.steps_left() + count <= start.steps_left()
  claim if count >= start.steps_left() { not now.has_next_step() }

  if count > 0 { every_recovery_ends(start, count - 1) }
}
