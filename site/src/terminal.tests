import ./examples { Example }
import ./helpers { largest_script }
import ./history { frames_from }
import ./parser { parse }
import ./procedure { Flush, JournalSize, Order }

fn after_steps(count: Int, procedure: Procedure) -> Terminal {
  var terminal = Terminal(Example.morning.script(), procedure)
  for _ in 0..count { terminal.step() }
  terminal
}

// Any point in the script, whose length depends on the journal's size.
fn some_point(steps: u8, procedure: Procedure) -> Terminal {
  frames = frames_from(Terminal(Example.morning.script(), procedure))
  frames[steps % frames.size]
}

fn finish(edit terminal: Terminal) {
  while terminal.has_next_step() { terminal.step() }
}

test "with no cut, the 38 steps apply and acknowledge every update" {
  var terminal = after_steps(37, Procedure { order: each(Order.all) })
  expect terminal.has_next_step()
  terminal.step()
  expect not terminal.has_next_step() and not terminal.is_recovered()
  expect terminal.device.flash.settings[..5] == [2, 7733, 392, 0, 10000]
  expect terminal.acknowledged == 3
}

test "an update is acknowledged by its seventh step, and not before" {
  expect after_steps(6, Procedure {}).acknowledged == 0
  expect after_steps(7, Procedure {}).acknowledged == 1
}

test "a cut while storing is redone" {
  var terminal = after_steps(9, Procedure {})
  terminal.pull_plug([:torn, :lost])
  finish(edit terminal)
  expect terminal.is_recovered() and terminal.device.flash.settings[..2] == [2, 7733]
}

test "a cut while storing ahead of the mark is undone" {
  var terminal = after_steps(6, Procedure { order: :store_first })
  terminal.pull_plug([:landed, :torn])
  finish(edit terminal)
  expect terminal.device.flash.settings[..2] == [1, 4021]
}

test "without the flush after the records, a mark can vouch for a record that's lost" {
  var terminal = after_steps(5, Procedure { skipped: [:records] })
  terminal.pull_plug([:landed, :lost, :landed])
  finish(edit terminal)
  expect terminal.device.flash.settings[..2] == [2, 4021]
}

test "any cuts leave an allowed state" (
  order: Order,
  journal: JournalSize,
  steps: u8,
  cuts: List<(List<Fate>, u8)>,
) {
  var terminal = some_point(steps, Procedure { order, journal })
  for (fates, more_steps) in cuts {
    terminal.pull_plug(fates)
    for _ in 0..more_steps % 12 { terminal.step() }
  }

  finish(edit terminal)
  allowed = terminal.script.states[terminal.acknowledged..terminal.current + 2]
  expect allowed.has(terminal.device.flash.settings)
}

test "once a recovery has finished, more cuts and recoveries leave flash alone" (
  procedure: Procedure,
  steps: u8,
  fates: List<Fate>,
  later_cuts: List<u8>,
) {
  var terminal = some_point(steps, procedure)
  terminal.pull_plug(fates)
  finish(edit terminal)
  once = copy terminal.device.flash
  for more_steps in later_cuts {
    terminal.pull_plug(fates)
    for _ in 0..more_steps % 4 { terminal.step() }
  }

  finish(edit terminal)
  expect terminal.device.flash == once and terminal.after_another_recovery() == once.settings
}

// The claims would let an unacknowledged update go one way if its recovery is cut, and the other if
// it isn't.
test "with the full procedure, a recovery that's cut ends as an uncut one would" (
  order: Order,
  journal: JournalSize,
  steps: u8,
  fates: List<Fate>,
  later_cuts: List<(u8, List<Fate>)>,
) {
  var terminal = some_point(steps, Procedure { order, journal }).after_cut(fates)
  uncut = terminal.finished().device.flash.settings
  for (more_steps, more_fates) in later_cuts {
    for _ in 0..more_steps % 12 { terminal.step() }
    terminal.pull_plug(more_fates)
  }

  expect terminal.finished().device.flash.settings == uncut
}

test "another recovery really runs, so it shows what an unfinished one would leave" {
  terminal = after_steps(9, Procedure {})
  expect terminal.device.flash.settings[..2] == [1, 4021]
  expect terminal.after_another_recovery()[..2] == [2, 7733]
}

test "updates take the pages in turn, and a page passes on at its erase's last flush" {
  script = parse(largest_script())
  frames = frames_from(Terminal(script, Procedure { journal: :two_pages, order: each(Order.all) }))
  expect frames.size == 105
  for steps, frame in frames {
    expect frame.served == match steps {
      0..=40 => [0, 1]
      41..=64 => [2, 1]
      65..=88 => [2, 3]
      else => [4, 3]
    }

    expect frame.is_erasing() == (steps is 33..=40 | 57..=64 | 81..=88)
  }
}

test "whatever is skipped, a page is blank when it passes to the next update" {
  procedure = Procedure { journal: :one_page, skipped: Flush.all }
  expect after_steps(18, procedure).device.cache.size == 10
  terminal = after_steps(19, procedure)
  expect terminal.device.cache.is_empty() and terminal.device.flash.journal[0].is_blank()
}

test "with the full procedure, no cut of an erase or of its recovery changes a setting" (
  order: Order,
  cuts: List<(List<Fate>, u8)>,
) {
  for steps in [13, 14, 15, 16, 17, 18, 33, 34, 35, 36, 37, 38, 39] {
    var terminal = after_steps(steps, Procedure { order, journal: :one_page })
    before = terminal.script.states[terminal.current]
    for (fates, more_steps) in cuts {
      terminal.pull_plug(fates)
      for _ in 0..more_steps % 7 {
        terminal.step()
        expect not terminal.device.cache.any(write => write is :setting(_, _))
      }

      expect terminal.device.flash.settings == before
    }
  }
}

// The examples have no value that begins with 0xFFFF, so there the bits do say which are torn.
test "a stored value is called torn just when a tear left it" (
  procedure: Procedure,
  steps: u8,
  cuts: List<(List<Fate>, u8)>,
) {
  var terminal = some_point(steps, procedure)
  for (fates, more_steps) in cuts {
    terminal.pull_plug(fates)
    for _ in 0..more_steps % 12 { terminal.step() }
    for setting, value in terminal.device.flash.settings {
      expect terminal.is_torn(setting, value) == (value >= 0xFFFF_0000)
    }
  }
}
