// Compares the sweep with two slow searches, which drive the bench's own terminal through every
// fate.
//
// Each covers what the other can't. `square_by_brute_force` remembers nothing, so it doesn't
// suppose, as the sweep does, that cuts which leave the same flash end alike. But that limits it to
// two cuts. `square_by_any_cuts` does suppose it, and so can go on to see whether a third cut would
// find more.
import ./device { Flash }
import ./examples { Example }
import ./history { frames_from, replay }
import ./parser { parse }
import ./procedure { JournalSize, Order, Procedure }
import ./script { Script }
import ./sweep { Sweep }
import ./sweep_helpers {
  SmallUpdates, every_choice_of_fates, findings, procedure_numbered, small_script, untearable,
}
import ./terminal { Terminal }
import ./verdict { Verdict, judge, promise_of, verdict_on }
import ./wording { failure_text }

// This is README.md's order, so that it doesn't rest on the code's severities.
const mildest_first: List<Text> = [
  "An acknowledged update is lost",
  "An update is lost or half applied",
  "An update is half applied",
]

const worst_rank = 3

data Square { cuts: Int, rank: Int }

fn rank_of(verdict: Verdict) -> Int {
  kind = verdict.failure_kind() else panic("the bench sees no failure")
  1 + (mildest_first.find(failure_text(kind)) else panic("the heading has no rank"))
}

// How badly a recovery ended, or 0 if it didn't fail. This has its own idea of a failure, and only
// asks the bench what to call one.
fn rank_at_end(last: Terminal) -> Int {
  allowed = last.script.states[last.acknowledged..last.current + 2]
  if allowed.has(last.device.flash.settings) { 0 } else { rank_of(verdict_on(last)) }
}

fn swept_squares(script: Script, procedure: Procedure) -> List<Square?> {
  findings(script, procedure).map(finding => {
    finding.map(failure => Square { cuts: failure.cuts.size, rank: rank_of(failure.verdict) })
  })
}

fn square_by_brute_force(terminal: Terminal) -> Square? {
  for cuts in 1..=2 {
    rank = worst_rank_by(terminal, cuts)
    if rank > 0 { return Square { cuts, rank } }
  }

  none
}

fn worst_rank_by(terminal: Terminal, cuts_left: Int) -> Int {
  var worst = 0
  for fates in every_choice_of_fates(terminal) {
    var cut = copy terminal
    cut.pull_plug(fates)
    while cut.has_next_step() {
      cut.step()
      if cuts_left > 1 { worst = max(worst, worst_rank_by(cut, cuts_left - 1)) }
    }

    worst = max(worst, rank_at_end(cut))
    if worst == worst_rank { break }
  }

  worst
}

// Tries one cut, then two, and so on, until some fail or more cuts can leave nothing new in flash.
fn square_by_any_cuts(start: Terminal) -> Square? {
  var seen = Set<Flash>(), moments: List<Terminal> = [start], cuts = 0, rank = 0
  while not moments.is_empty() and rank == 0 {
    cuts += 1
    for moment in replace(edit moments, []) {
      for fates in every_choice_of_fates(moment) {
        var cut = copy moment
        cut.pull_plug(fates)
        if not seen.add(cut.device.flash) { continue }
        moments.append(frames_from(cut))
        rank = max(rank, rank_at_end(moments[moments.size - 1]))
        if rank == worst_rank { return Square { cuts, rank } }
      }
    }
  }

  if rank > 0 { Square { cuts, rank } } else { none }
}

test "for every procedure, the sweep agrees with a slow search" {
  set_time_limit(2m)
  script = parse("a = 1\nb = 2\nupdate Both\na = 3\nb = 4\nupdate One back\na = 1")
  procedure = procedure_numbered(
    each(Order.all),
    each(JournalSize.page_each, JournalSize.one_page),
    each(0..64),
  )
  expect swept_squares(script, procedure)
    == frames_from(Terminal(script, procedure)).map(square_by_brute_force)
}

test "with two pages, the sweep agrees with a slow search for every procedure" {
  set_time_limit(2m)
  script = parse("a = 1\nb = 2\nupdate Both\na = 3\nb = 4\nupdate Back\na = 1\nupdate Last\nb = 5")
  procedure = procedure_numbered(each(Order.all), :two_pages, each(0..64))
  expect swept_squares(script, procedure)
    == frames_from(Terminal(script, procedure)).map(square_by_brute_force)
}

// The page says "Always recovers" of a point that survives two cuts.
test "for any script, the sweep finds the worst of the fewest cuts, and a third finds no more" (
  updates: SmallUpdates,
  order: Order,
  skips: u8,
) {
  set_time_limit(2m)
  script = small_script(updates)
  procedure = procedure_numbered(order, each(JournalSize.all), skips % 64)
  expect swept_squares(script, procedure)
    == frames_from(Terminal(script, procedure)).map(square_by_any_cuts)
}

// Tearing either of the first two leaves one of the last two.
type Lookalike = u8 where it < 4
const lookalikes = [0, 1, untearable, untearable + 1]

test "where a torn value can equal a real one, the sweep agrees with a slow search" (
  values: [Lookalike; 5],
  order: Order,
  skips: u8,
) {
  set_time_limit(2m)
  [a, b, c, d, e] = values.map(value => lookalikes[value]) else panic("there are five values")
  script = parse("a = {a}\nb = {b}\nupdate Both\na = {c}\nb = {d}\nupdate One\na = {e}")
  procedure =
    procedure_numbered(order, each(JournalSize.page_each, JournalSize.one_page), skips % 64)
  expect swept_squares(script, procedure)
    == frames_from(Terminal(script, procedure)).map(square_by_any_cuts)
}

// The page starts a new sweep partway along a row if it's interrupted.
test "a square has the same cuts, whichever points were swept before it" (
  updates: SmallUpdates,
  order: Order,
  skips: u8,
) {
  set_time_limit(2m)
  script = small_script(updates)
  procedure = procedure_numbered(order, each(JournalSize.all), skips % 64)
  for steps, finding in findings(script, procedure) {
    var fresh = Sweep(script, procedure)
    expect fresh.try_point(steps) == finding
  }
}

test "for every procedure, each failure happens again when it's replayed" {
  set_time_limit(2m)
  script = Example.morning.script()
  procedure = procedure_numbered(each(Order.all), each(JournalSize.all), each(0..64))
  for finding in findings(script, procedure) {
    failure = finding else continue
    last = replay(Terminal(script, procedure), failure.cuts).frames.last() else panic("no frames")
    expect judge(script, promise_of(last), last.device.flash.settings) == failure.verdict
    expect not failure.verdict.is_sound()
  }
}
