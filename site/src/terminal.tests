import ./examples { Example }
import ./procedure { Order }

fn after_steps(count: Int, procedure: Procedure) -> Terminal {
  var terminal = Terminal(Example.morning.script(), procedure)
  for _ in 0..count { terminal.step() }
  terminal
}

fn finish(edit terminal: Terminal) {
  while terminal.has_next_step() { terminal.step() }
}

test "with no cut, the 38 steps apply and acknowledge every update" {
  var terminal = after_steps(37, Procedure { order: each(Order.all) })
  expect terminal.has_next_step()
  terminal.step()
  expect not terminal.has_next_step() and not terminal.is_recovered()
  expect terminal.device.flash.settings[..5] == [2, 7733, 392, 0, 10000]
  expect terminal.acknowledged == 3
}

test "an update is acknowledged by its seventh step, and not before" {
  expect after_steps(6, Procedure {}).acknowledged == 0
  expect after_steps(7, Procedure {}).acknowledged == 1
}

test "a cut while storing is redone" {
  var terminal = after_steps(9, Procedure {})
  terminal.pull_plug([:torn, :lost])
  finish(edit terminal)
  expect terminal.is_recovered() and terminal.device.flash.settings[..2] == [2, 7733]
}

test "a cut while storing ahead of the mark is undone" {
  var terminal = after_steps(6, Procedure { order: :store_first })
  terminal.pull_plug([:landed, :torn])
  finish(edit terminal)
  expect terminal.device.flash.settings[..2] == [1, 4021]
}

test "without the flush after the records, a mark can vouch for a record that's lost" {
  var terminal = after_steps(5, Procedure { skipped: [:records] })
  terminal.pull_plug([:landed, :lost, :landed])
  finish(edit terminal)
  expect terminal.device.flash.settings[..2] == [2, 4021]
}

test "any cuts leave a state that the host can accept" (
  order: Order,
  steps: u8,
  cuts: List<(List<Fate>, u8)>,
) {
  var terminal = after_steps(steps % 39, Procedure { order })
  for (fates, more_steps) in cuts {
    terminal.pull_plug(fates)
    for _ in 0..more_steps % 12 { terminal.step() }
  }

  finish(edit terminal)
  acceptable = terminal.script.states[terminal.acknowledged..terminal.current + 2]
  expect acceptable.has(terminal.device.flash.settings)
}

test "once a recovery has finished, more cuts and recoveries leave flash alone" (
  procedure: Procedure,
  steps: u8,
  fates: List<Fate>,
  later_cuts: List<u8>,
) {
  var terminal = after_steps(steps % 39, procedure)
  terminal.pull_plug(fates)
  finish(edit terminal)
  once = copy terminal.device.flash
  for more_steps in later_cuts {
    terminal.pull_plug(fates)
    for _ in 0..more_steps % 4 { terminal.step() }
  }

  finish(edit terminal)
  expect terminal.device.flash == once and terminal.after_another_recovery() == once.settings
}

// The claims would let an unacknowledged update go one way if its recovery is cut, and the other if
// it isn't.
test "with the full procedure, a recovery that's cut ends as an uncut one would" (
  order: Order,
  steps: u8,
  fates: List<Fate>,
  later_cuts: List<(u8, List<Fate>)>,
) {
  var terminal = after_steps(steps % 39, Procedure { order }).after_cut(fates)
  uncut = terminal.finished().device.flash.settings
  for (more_steps, more_fates) in later_cuts {
    for _ in 0..more_steps % 12 { terminal.step() }
    terminal.pull_plug(more_fates)
  }

  expect terminal.finished().device.flash.settings == uncut
}

test "another recovery really runs, so it shows what an unfinished one would leave" {
  terminal = after_steps(9, Procedure {})
  expect terminal.device.flash.settings[..2] == [1, 4021]
  expect terminal.after_another_recovery()[..2] == [2, 7733]
}
