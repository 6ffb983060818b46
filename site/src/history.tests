import ./examples { Example }
import ./helpers { largest_script }
import ./parser { parse }
import ./procedure { Flush, Procedure }

expect midwrite(0).is_empty()
expect midwrite(3) == [:landed, :landed, :torn]

test "going back takes back steps and cuts, one at a time" {
  var history = History { steps: 9 }
  history.pull_plug([:lost, :torn])
  history.steps = 1
  expect history.script_steps() == 9
  history.go_back()
  expect history.cuts.size == 1 and history.steps == 0
  history.go_back()
  expect history == History { steps: 9 }
}

test "there's nothing before the start" {
  var history = History {}
  history.go_back()
  expect history == History {}
}

test "changing a fate forgets all that came after that cut" {
  var history = History {
    cuts: [Cut { steps: 9, fates: [:lost, :lost] }, Cut { steps: 4, fates: [:torn] }],
    steps: 2,
  }

  history.change_fate(0, 1, :landed)
  expect history == History { cuts: [Cut { steps: 9, fates: [:lost, :landed] }] }
}

test "a replay has what each cut caught, and the whole of the last recovery" {
  start = Terminal(Example.firmware.script(), Procedure {})
  replayed =
    replay(start, [Cut { steps: 9, fates: [:lost, :landed] }, Cut { steps: 4, fates: [:torn] }])
  expect replayed.outages == [
    Outage { steps: 9, caught: [(:setting(0, 1), :lost), (:setting(1, 320), :landed)] },
    Outage { steps: 4, caught: [(:setting(0, 1), :torn)] },
  ]

  expect replayed.frames.size == 9
  expect replayed.frames[0].device.flash.settings[..2] == [0xFFFF_0001, 320]
  expect replayed.frames[8].device.flash.settings[..2] == [1, 320]
}

test "the longest script takes 16 steps an update, and the longest recovery 10 a page" {
  start = Terminal(parse(largest_script()), Procedure { skipped: Flush.all })
  expect frames_from(start).size == 5 * 16 + 1

  // Every write lands but the close marks, which leaves all five pages open.
  fates = List.filled_by(50, at => if at % 10 == 9 { Fate.lost } else { Fate.landed })
  expect replay(start, [Cut { steps: 80, fates }]).frames.size == 5 * 10 + 1
}
