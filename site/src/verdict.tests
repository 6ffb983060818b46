import ./examples { Example }
import ./history { frames_from }
import ./parser { parse }
import ./procedure { Flush, Procedure }

const sound = Verdict { whole: :kept, survival: :kept }
const lost = Verdict { whole: :kept, survival: :broken }
const half_applied = Verdict { whole: :broken, survival: :kept }
const half_applied_and_lost = Verdict { whole: :broken, survival: :broken }

// The first update has been acknowledged, and the second hasn't.
const midway = Promise { offered: 2, acknowledged: 1 }

fn judged(stored: Values) -> Verdict { judge(Example.morning.script(), midway, stored) }

test "an update that wasn't acknowledged may be applied or absent" {
  expect judged([2, 7733, 826, 50, 100, 0, 0, 0]) == sound
  expect judged([2, 7733, 392, 9000, 15000, 0, 0, 0]) == sound
}

test "an acknowledged update may not be absent, even under a later one" {
  expect judged([1, 4021, 826, 50, 100, 0, 0, 0]) == lost
  expect judged([1, 4021, 392, 9000, 15000, 0, 0, 0]) == lost
}

test "part of an update, or garbage, is never whole" {
  expect judged([2, 7733, 392, 50, 100, 0, 0, 0]) == half_applied
  expect judged([2, 7733, 0xFFFF_0188, 50, 100, 0, 0, 0]) == half_applied
  expect judged([2, 4021, 826, 50, 100, 0, 0, 0]) == half_applied_and_lost
}

test "a failure's kind goes by whether each update is whole, and a sound verdict has none" {
  unclear = Verdict { whole: :unclear, survival: each(Tick.unclear, Tick.broken) }
  verdicts = [sound, lost, unclear, half_applied, half_applied_and_lost]
  expect verdicts.map(verdict => verdict.failure_kind())
    == [none, some(:lost), some(:lost_or_half_applied), some(:half_applied), some(:half_applied)]
}

test "differences are from the nearest allowed state" {
  expect differences(Example.morning.script(), midway, [2, 7733, 392, 9000, 100, 0, 0, 0])
    == [Difference { setting: 4, found: 100, wanted: 15000 }]
}

test "with nothing acknowledged, nothing can be lost" {
  promise = Promise { offered: 1, acknowledged: 0 }
  expect judge(Example.morning.script(), promise, [0xFFFF_0002, 4021, 826, 50, 100, 0, 0, 0])
    == half_applied
}

test "a setting that two updates change may have the newer value, but not an older one" {
  (script, promise) = (Example.morning.script(), Promise { offered: 3, acknowledged: 2 })
  expect judge(script, promise, [2, 7733, 392, 0, 15000, 0, 0, 0]) == half_applied
  expect judge(script, promise, [2, 7733, 392, 50, 15000, 0, 0, 0]) == half_applied_and_lost
}

test "values that a lost update or half of one would leave are blamed on neither" {
  script = parse("a = 1\nb = 0\nupdate There\na = 2\nupdate Back\na = 1\nb = 5")
  stored: Values = [1, 0, 0, 0, 0, 0, 0, 0]
  expect judge(script, midway, stored) == Verdict { whole: :unclear, survival: :unclear }

  // Once the second is acknowledged, it hasn't survived either way.
  expect judge(script, Promise { offered: 2, acknowledged: 2 }, stored)
    == Verdict { whole: :unclear, survival: :broken }

  // Until the second is offered, it can't be to blame.
  expect judge(script, Promise { offered: 1, acknowledged: 1 }, stored) == lost
}

test "a lost update isn't excused by a later one that the terminal hasn't received" {
  script = parse("a = 1\nupdate There\na = 2\nupdate And back\na = 1")
  var terminal = copy frames_from(Terminal(script, Procedure { skipped: Flush.all }))[10]
  terminal.pull_plug([:lost, :lost, :lost, :lost])
  expect not judge(script, promise_of(terminal), terminal.device.flash.settings).is_sound()
}
