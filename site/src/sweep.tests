import ./device { Flash }
import ./examples { Example }
import ./fate_search { simple_fates }
import ./helpers { largest_script, lock_and_unlock, set_and_clear }
import ./history { replay }
import ./parser { parse }
import ./procedure { Flush, JournalSize, Order }
import ./sweep_helpers {
  LongUpdates, SmallUpdates, every_choice_of_fates, findings, long_script, procedure_numbered,
  script_of, small_script, untearable,
}
import ./sweep_text { spare_text }
import ./verdict { judge }
import ./wording { failure_text }

const half_applied = "An update is half applied"
const either = "An update is lost or half applied"
const lost = "An acknowledged update is lost"

fn failing_points(order: Order, skipped: List<Flush>) -> List<Int> {
  found = findings(Example.firmware.script(), Procedure { order, skipped })
  found.filter_map(finding => finding.map(failure => Int(failure.cuts[0].steps)))
}

test "the full procedure never fails" {
  found = findings(each(Example.all).script(), Procedure {
    order: each(Order.all),
    journal: each(JournalSize.all),
  })

  expect found.all(finding => finding is none)
}

// These were worked out by hand, from the twelve steps that writer.tests lists.
test "each skipped flush fails just where it was needed" {
  expect failing_points(:mark_first, [:records]) == [5]
  expect failing_points(:mark_first, [:commit]) == [7, 8, 9]
  expect failing_points(:mark_first, [:settings]) == [11]
  expect failing_points(:mark_first, [:close]).is_empty()
  expect failing_points(:mark_first, [:restored]) == [2, 3, 4, 5, 6, 7, 8, 9, 10, 11]

  expect failing_points(:store_first, [:records]) == [5, 6]
  expect failing_points(:store_first, [:commit]) == [10, 11]
  expect failing_points(:store_first, [:settings]).is_empty()
  expect failing_points(:store_first, [:close]).is_empty()
}

test "skipping recovery's flush takes two cuts to show" {
  found = findings(Example.firmware.script(), Procedure { skipped: [:restored] })
  expect found[9]?.cuts.size == 2
}

// The failing points, by their heading and the number of cuts that they need.
fn squares(
  script: Script,
  skipped: List<Flush>,
  journal: JournalSize = :page_each,
) -> Map<(Text, Int), List<Int>> {
  var points = Map<(Text, Int), List<Int>>()
  for steps, finding in findings(script, Procedure { journal, skipped }) {
    failure = finding else continue
    points.get_or_insert((failure_text(failure.kind()), failure.cuts.size), []).push(steps)
  }

  points
}

test "without the settings' flush, an update can be half applied and not just lost" {
  found = squares(Example.morning.script(), [:settings])
  expect found.size == 1 and found.get((half_applied, 1)) == [11, 25, 37]
}

test "a point that needs two cuts shows the worst pair" {
  found = squares(Example.morning.script(), [:restored])
  expect found.size == 1
  points = List.filled_by(39, steps => Int(steps))
  expect found.get((half_applied, 2)) == points.filter(steps => steps is 2..=11 | 14..=25 | 28..=37)
}

test "a point shows a lost update if nothing worse can happen there" {
  found = squares(Example.morning.script(), [:commit])
  expect found.size == 1 and found.get((lost, 1)) == [7, 8, 9, 20, 21, 22, 23, 33, 34, 35]
}

test "a half-applied update is worse than one that may be" {
  found = squares(parse(lock_and_unlock), [:records])
  expect found.size == 1 and found.get((half_applied, 1)) == [15]
}

test "a point is left unclear if nothing worse can happen there" {
  found = squares(parse(set_and_clear), [:records])
  expect found.size == 1 and found.get((either, 1)) == [25]
}

test "a failure by one cut comes before a worse one by two" {
  found = squares(Example.firmware.script(), [:commit, :restored])
  expect found.size == 2 and found.get((lost, 1)) == [7, 8, 9]
  expect found.get((half_applied, 2)) == [2, 3, 4, 5, 6, 10, 11]
}

test "with one page, an erase fails only where the page can open with old records on it" {
  script = Example.morning.script()
  unclosed = squares(script, [:close], journal: :one_page)
  expect unclosed.size == 1 and unclosed.get((half_applied, 1)) == [16, 37]
  reopened = squares(script, [:erased], journal: :one_page)
  expect reopened.size == 1 and reopened.get((half_applied, 1)) == [18, 39]
}

test "with two pages, a close mark is in flash long before its page is erased" {
  script = Example.morning.script()
  expect squares(script, [:close], journal: :two_pages).is_empty()
  reopened = squares(script, [:erased], journal: :two_pages)
  expect reopened.size == 1 and reopened.get((half_applied, 1)) == [32]
}

test "a script that reuses no page has the same map at any size" {
  (example, journal) = each(
    (Example.settlement, JournalSize.two_pages),
    (Example.firmware, JournalSize.two_pages),
    (Example.firmware, JournalSize.one_page),
  )

  (script, order) = (example.script(), each(Order.all))
  rows = Procedure { order, journal }.comparisons(script.updates.size)
  expect rows.map(row => findings(script, row))
    == Procedure { order }.comparisons(script.updates.size).map(row => findings(script, row))
}

test "the full procedure fails nowhere in the largest script, however its pages are reused" {
  (journal, points) = each((JournalSize.one_page, 113), (JournalSize.two_pages, 105))
  found = findings(parse(largest_script()), Procedure { order: each(Order.all), journal })
  expect found.size == points and found.all(finding => finding is none)
}

test "the largest script can be swept with every flush skipped" {
  text =
    "a = 0\nb = 0\nc = 0\nd = 0\n" + "update Same again\na = 0\nb = 0\nc = 0\nd = 0\n".repeat(5)
  found = findings(parse(text), Procedure { order: each(Order.all), skipped: Flush.all })
  expect found.size == 81 and found[80] is not none
}

const mildest_first: List<Text> = [lost, either, half_applied]
const worst_rank = 3

fn rank_of(verdict: Verdict) -> Int {
  kind = verdict.failure_kind() else panic("the bench sees no failure")
  1 + (mildest_first.find(failure_text(kind)) else panic("the heading has no rank"))
}

// How badly a recovery ended, or 0 if it didn't fail. This has its own idea of a failure, and only
// asks the bench what to call one.
fn rank_at_end(last: Terminal) -> Int {
  allowed = last.script.states[last.acknowledged..last.current + 2]
  if allowed.has(last.device.flash.settings) { 0 } else { rank_of(verdict_on(last)) }
}

// The slow way: it drives the bench's own terminal, and remembers nothing.
fn worst_by(terminal: Terminal, cuts_left: Int) -> Int {
  var worst = 0
  for fates in every_choice_of_fates(terminal) {
    var cut = copy terminal
    cut.pull_plug(fates)
    while cut.has_next_step() {
      cut.step()
      if cuts_left > 1 { worst = max(worst, worst_by(cut, cuts_left - 1)) }
    }

    worst = max(worst, rank_at_end(cut))
    if worst == worst_rank { break }
  }

  worst
}

data Square { cuts: Int, rank: Int }

fn slow_square(terminal: Terminal) -> Square? {
  for cuts in 1..=2 {
    rank = worst_by(terminal, cuts)
    if rank > 0 { return Square { cuts, rank } }
  }

  none
}

test "for every procedure, the sweep agrees with a slow search" {
  set_time_limit(2m)
  script = parse("a = 1\nb = 2\nupdate Both\na = 3\nb = 4\nupdate One back\na = 1")
  procedure = procedure_numbered(
    each(Order.all),
    each(JournalSize.page_each, JournalSize.one_page),
    each(0..64),
  )
  expect swept_squares(script, procedure)
    == frames_from(Terminal(script, procedure)).map(slow_square)
}

test "with two pages, the sweep agrees with a slow search for every procedure" {
  set_time_limit(2m)
  script = parse("a = 1\nb = 2\nupdate Both\na = 3\nb = 4\nupdate Back\na = 1\nupdate Last\nb = 5")
  procedure = procedure_numbered(each(Order.all), :two_pages, each(0..64))
  expect swept_squares(script, procedure)
    == frames_from(Terminal(script, procedure)).map(slow_square)
}

fn swept_squares(script: Script, procedure: Procedure) -> List<Square?> {
  findings(script, procedure).map(finding => {
    finding.map(failure => Square { cuts: failure.cuts.size, rank: rank_of(failure.verdict) })
  })
}

// Tries one cut, then two, and so on, until some fail or more cuts can leave nothing new in flash.
fn worst_by_fewest_cuts(start: Terminal) -> Square? {
  var seen = Set<Flash>(), moments: List<Terminal> = [start], cuts = 0, rank = 0
  while not moments.is_empty() and rank == 0 {
    cuts += 1
    for moment in replace(edit moments, []) {
      for fates in every_choice_of_fates(moment) {
        var cut = copy moment
        cut.pull_plug(fates)
        if not seen.add(cut.device.flash) { continue }
        moments.append(frames_from(cut))
        rank = max(rank, rank_at_end(moments[moments.size - 1]))
        if rank == worst_rank { return Square { cuts, rank } }
      }
    }
  }

  if rank > 0 { Square { cuts, rank } } else { none }
}

// The page says "Always recovers" of a point that survives two cuts.
test "for any script, the sweep finds the worst of the fewest cuts, and a third finds no more" (
  updates: SmallUpdates,
  order: Order,
  skips: u8,
) {
  set_time_limit(2m)
  script = small_script(updates)
  procedure = procedure_numbered(order, each(JournalSize.all), skips % 64)
  expect swept_squares(script, procedure)
    == frames_from(Terminal(script, procedure)).map(worst_by_fewest_cuts)
}

// The page starts a new sweep partway along a row if it's interrupted.
test "a square has the same cuts, whichever points were swept before it" (
  updates: SmallUpdates,
  order: Order,
  skips: u8,
) {
  set_time_limit(2m)
  script = small_script(updates)
  procedure = procedure_numbered(order, each(JournalSize.all), skips % 64)
  for steps, finding in findings(script, procedure) {
    var fresh = Sweep(script, procedure)
    expect fresh.try_point(steps) == finding
  }
}

test "for every procedure, each failure happens again when it's replayed" {
  set_time_limit(2m)
  script = Example.morning.script()
  procedure = procedure_numbered(each(Order.all), each(JournalSize.all), each(0..64))
  for finding in findings(script, procedure) {
    failure = finding else continue
    last = replay(Terminal(script, procedure), failure.cuts).frames.last() else panic("no frames")
    expect judge(script, promise_of(last), last.device.flash.settings) == failure.verdict
    expect not failure.verdict.is_sound()
  }
}

test "a lost update isn't excused by a later one that the terminal hasn't received" {
  script = parse("a = 1\nupdate There\na = 2\nupdate And back\na = 1")
  var terminal = copy frames_from(Terminal(script, Procedure { skipped: Flush.all }))[10]
  terminal.pull_plug([:lost, :lost, :lost, :lost])
  expect not judge(script, promise_of(terminal), terminal.device.flash.settings).is_sound()
}

// Its cache can hold 50 writes, which is far too many to try in every combination.
test "the largest script can be swept under every procedure" {
  set_time_limit(2m)
  (journal, points) =
    each((JournalSize.page_each, 81), (JournalSize.two_pages, 105), (JournalSize.one_page, 113))
  procedure = procedure_numbered(each(Order.all), journal, each(0..64))
  expect findings(parse(largest_script()), procedure).size == points
}

// So a long cache's recipe is a simple one, and the search stops there. A page's six erases may
// wait behind two marks, with no setting among them to tear.
test "simple fates half apply an update in any cut of more than six writes, or eight with erases" (
  updates: LongUpdates,
  order: Order,
) {
  set_time_limit(2m)
  script = long_script(updates)
  journal = each(JournalSize.all)
  for skips in 0..64 {
    var sweep = Sweep(script, procedure_numbered(order, journal, skips))
    for steps, frame in copy sweep.frames {
      cache = frame.device.cache
      if cache.size <= (if frame.is_erasing() { 8 } else { 6 }) { continue }
      expect simple_fates(cache).any(fates => {
        sweep.failure_from(frame, Cut { steps, fates })?.kind() == :half_applied
      })
    }
  }
}

// None of this point's 6,561 fates can fail, even if it's cut again. Page 1 is passed over, or has
// any of its 4 records to redo or undo. Page 2 has 3 states.
test "the recoveries from a cut of eight writes are only searched once for each kind" {
  script = long_script([[0; 4], [0; 4], [0; 4]])
  skipped: List<Flush> = [:commit, :close, :erased]
  var sweep = Sweep(script, Procedure { order: :store_first, journal: :two_pages, skipped })
  expect sweep.frames[40].device.cache.size == 8 and sweep.try_point(40) is none
  frame = copy sweep.frames[40]
  for fates in every_choice_of_fates(frame) {
    expect sweep.worst_beginning_with(frame, Cut { steps: 40, fates }) is none
  }

  expect sweep.sound_if_cut.size == (1 + 16 * 2) * 3
}

test "a script whose values can't be torn, and never change, fails nowhere" {
  set_time_limit(2m)
  script = long_script(List.filled(5, [0; 4]), base: 0xFFFF_FFFF)
  procedure = procedure_numbered(each(Order.all), each(JournalSize.all), each(0..64))
  expect findings(script, procedure).all(finding => finding is none)
}

test "an update of one setting that can't be torn is lost at worst" {
  text = "a = 0xFFFFFFF0\n" + List.filled_by(5, at => "update Go\na = 0xFFFFFFF{at + 1}\n").join("")
  found = squares(parse(text), Flush.all)
  expect found.size == 1 and found.get((lost, 1)) == List.filled_by(45, at => Int(at) + 6)
}

test "a second cut is found behind 40 writes that can do no harm" {
  same = "update Same\na = 0xFFFFFFFF\nb = 0xFFFFFFFF\nc = 0xFFFFFFFF\nd = 0xFFFFFFFF\n"
  script = parse(
    "a = 0xFFFFFFFF\nb = 0xFFFFFFFF\nc = 0xFFFFFFFF\nd = 0xFFFFFFFF\ne = 1\n"
      + same.repeat(4)
      + "update Last\ne = 2"
  )

  // Step 66 journals e, and only a recovery that skips its flush can leave that torn.
  expect squares(script, Flush.all).get((half_applied, 2)) == [66, 67, 68, 69]
  expect squares(script, [:records, :commit, :settings, :close]).keys().all(kind => kind.1 == 1)
}

// This takes seconds if a long cache's settings are lost before they're landed.
test "a failure that needs an early write and a late record is found without a long search" {
  text = """
    s0 = 0xFFFF0001; s1 = 0xFFFF0001; s2 = 0xFFFF0000; s3 = 0xFFFF0000
    s4 = 0xFFFF0000; s5 = 0xFFFF0000; s6 = 0xFFFF0001; s7 = 0xFFFF0001
    update A; s4 = 0xFFFF0000; s5 = 0xFFFF0001
    update B; s5 = 0xFFFF0001; s6 = 0xFFFF0001; s2 = 0xFFFF0000
    update C; s1 = 0xFFFF0001; s7 = 0xFFFF0001; s4 = 0xFFFF0000; s6 = 0xFFFF0001
    update D; s1 = 0xFFFF0001
    update E; s5 = 0xFFFF0000; s2 = 0xFFFF0000; s3 = 0xFFFF0001; s6 = 0xFFFF0001
    """

  var sweep = Sweep(parse(text.replace(";", "\n")), Procedure { skipped: Flush.all })
  expect sweep.try_point(63)?.kind() == :half_applied

  (frame, milder) = (sweep.frames[63], Verdict { whole: :unclear, survival: :unclear })
  var search = FateSearch { ..FateSearch(frame, :one_cut), simple: [] }

  // The last two writes' nine fates are all tried.
  offered = List.filled_by(9, _ => search.next(frame, milder))
  expect offered.any(next => {
    next is some(fates)
      and verdict_on(frame.after_cut(fates).finished()).failure_kind() == :half_applied
  })
}

test "any script of values that can't be torn is swept under every procedure" (
  updates: LongUpdates,
  order: Order,
  skips: u8,
) {
  set_time_limit(2m)
  script = long_script(updates, base: untearable)
  journal = each(JournalSize.all)

  // The cache is longest with the first four flushes skipped.
  for number in [skips % 64, (skips % 64) | 15] {
    procedure = procedure_numbered(order, journal, number)
    expect findings(script, procedure).size == frames_from(Terminal(script, procedure)).size
  }
}

// Tearing either of the first two leaves one of the last two.
type Lookalike = u8 where it < 4
const lookalikes = [0, 1, untearable, untearable + 1]

test "where a torn value can equal a real one, the sweep agrees with a slow search" (
  values: [Lookalike; 5],
  order: Order,
  skips: u8,
) {
  set_time_limit(2m)
  [a, b, c, d, e] = values.map(value => lookalikes[value]) else panic("there are five values")
  script = parse("a = {a}\nb = {b}\nupdate Both\na = {c}\nb = {d}\nupdate One\na = {e}")
  procedure =
    procedure_numbered(order, each(JournalSize.page_each, JournalSize.one_page), skips % 64)
  expect swept_squares(script, procedure)
    == frames_from(Terminal(script, procedure)).map(worst_by_fewest_cuts)
}

// Some of these tear alike, some tear into others, and some can't be torn.
type Awkward = u8 where it < 8
const awkward = [0, 1, 2, 0x1_0000, 0xFFFE_FFFF, untearable, untearable + 1, 0xFFFF_FFFF]

// The same updates of the same settings, but with three starting values from this list, and then
// two for each update.
fn with_values(updates: SmallUpdates, values: [Int]) -> Script {
  script_of(values[..3], List.filled_by(updates.size, update => {
    changes = updates[update]
    List.filled_by(changes.size, at => (Int(changes[at].0), values[3 + 2 * update + at]))
  }))
}

test "recovery is never credited for a flush that the same updates need with other values" (
  updates: SmallUpdates,
  drawn: [[Awkward; 9]; 2],
  order: Order,
) {
  set_time_limit(2m)
  plain = with_values(updates, List.filled_by(9, at => Int(at)))
  scripts = [plain] + drawn.map(picks => with_values(updates, picks.map(pick => awkward[pick])))
  for procedure in Procedure { order, journal: each(JournalSize.all) }.comparisons(updates.size) {
    [flush] = procedure.skipped else continue
    spare = scripts.filter(script => findings(script, procedure).all(finding => finding is none))
    credited = spare.filter(script => {
      spare_text(flush, procedure.journal, script).ends_with("Recovery makes up for it.")
    })

    // Recovery gets the credit in some script just if the flush is spare in all of them.
    expect credited.is_empty() == (spare.size < scripts.size)
  }
}
