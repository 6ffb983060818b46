import ./examples { Example }

const sound = Verdict { is_whole: true, keeps_acknowledged: true }
const lost = Verdict { is_whole: true, keeps_acknowledged: false }
const split = Verdict { is_whole: false, keeps_acknowledged: true }
const split_and_lost = Verdict { is_whole: false, keeps_acknowledged: false }

// The first update has been acknowledged, and the second hasn't.
const midway = Promise { offered: 2, acknowledged: 1 }

fn judged(stored: Values) -> Verdict { judge(Example.morning.script(), midway, stored) }

test "an update that wasn't acknowledged may be applied or absent" {
  expect judged([2, 7733, 826, 50, 100, 0, 0, 0]) == sound
  expect judged([2, 7733, 392, 9000, 15000, 0, 0, 0]) == sound
}

test "an acknowledged update may not be absent, even under a later one" {
  expect judged([1, 4021, 826, 50, 100, 0, 0, 0]) == lost
  expect judged([1, 4021, 392, 9000, 15000, 0, 0, 0]) == lost
}

test "part of an update, or garbage, is never whole" {
  expect judged([2, 7733, 392, 50, 100, 0, 0, 0]) == split
  expect judged([2, 7733, 0xFFFF_0188, 50, 100, 0, 0, 0]) == split
  expect judged([2, 4021, 826, 50, 100, 0, 0, 0]) == split_and_lost
}

test "differences are from the nearest acceptable state" {
  expect differences(Example.morning.script(), midway, [2, 7733, 392, 9000, 100, 0, 0, 0])
    == [Difference { setting: 4, found: 100, wanted: 15000 }]
}
