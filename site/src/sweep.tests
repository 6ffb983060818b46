// The sweep's answers for particular scripts. sweep_model.tests compares it with slow searches, and
// sweep_speed.tests gives it the longest caches.
import ./examples { Example }
import ./helpers { largest_script, lock_and_unlock, set_and_clear }
import ./parser { parse }
import ./procedure { Flush, JournalSize, Order }
import ./sweep_helpers { every_choice_of_fates, findings, long_script }

test "the full procedure never fails" {
  found = findings(each(Example.all).script(), Procedure {
    order: each(Order.all),
    journal: each(JournalSize.all),
  })

  expect found.all(finding => finding is none)
}

test "the full procedure fails nowhere in the largest script, however its pages are reused" {
  (journal, points) = each((JournalSize.one_page, 113), (JournalSize.two_pages, 105))
  found = findings(parse(largest_script()), Procedure { order: each(Order.all), journal })
  expect found.size == points and found.all(finding => finding is none)
}

// Where each skipped flush fails.

fn failing_points(order: Order, skipped: List<Flush>) -> List<Int> {
  found = findings(Example.firmware.script(), Procedure { order, skipped })
  found.filter_map(finding => finding.map(failure => Int(failure.cuts[0].steps)))
}

// These were worked out by hand, from the twelve steps that writer.tests lists.
test "each skipped flush fails just where it was needed" {
  expect failing_points(:mark_first, [:records]) == [5]
  expect failing_points(:mark_first, [:commit]) == [7, 8, 9]
  expect failing_points(:mark_first, [:settings]) == [11]
  expect failing_points(:mark_first, [:close]).is_empty()
  expect failing_points(:mark_first, [:restored]) == [2, 3, 4, 5, 6, 7, 8, 9, 10, 11]

  expect failing_points(:store_first, [:records]) == [5, 6]
  expect failing_points(:store_first, [:commit]) == [10, 11]
  expect failing_points(:store_first, [:settings]).is_empty()
  expect failing_points(:store_first, [:close]).is_empty()
}

test "skipping recovery's flush takes two cuts to show" {
  found = findings(Example.firmware.script(), Procedure { skipped: [:restored] })
  expect found[9]?.cuts.size == 2
}

// Which failure a square shows.

// The failing points, by their kind of failure and the number of cuts that they need.
fn squares(
  script: Script,
  skipped: List<Flush>,
  journal: JournalSize = :page_each,
) -> Map<(FailureKind, Int), List<Int>> {
  var points = Map<(FailureKind, Int), List<Int>>()
  for steps, finding in findings(script, Procedure { journal, skipped }) {
    failure = finding else continue
    points.get_or_insert((failure.kind(), failure.cuts.size), []).push(steps)
  }

  points
}

test "without the settings' flush, an update can be half applied and not just lost" {
  found = squares(Example.morning.script(), [:settings])
  expect found.size == 1 and found.get((:half_applied, 1)) == [11, 25, 37]
}

test "a point that needs two cuts shows the worst pair" {
  found = squares(Example.morning.script(), [:restored])
  expect found.size == 1
  points = List.filled_by(39, steps => Int(steps))
  expect found.get((:half_applied, 2))
    == points.filter(steps => steps is 2..=11 | 14..=25 | 28..=37)
}

test "a point shows a lost update if nothing worse can happen there" {
  found = squares(Example.morning.script(), [:commit])
  expect found.size == 1 and found.get((:lost, 1)) == [7, 8, 9, 20, 21, 22, 23, 33, 34, 35]
}

test "a half-applied update is worse than one that may be" {
  found = squares(parse(lock_and_unlock), [:records])
  expect found.size == 1 and found.get((:half_applied, 1)) == [15]
}

test "a point shows lost or half applied if nothing worse can happen there" {
  found = squares(parse(set_and_clear), [:records])
  expect found.size == 1 and found.get((:lost_or_half_applied, 1)) == [25]
}

test "a failure by one cut comes before a worse one by two" {
  found = squares(Example.firmware.script(), [:commit, :restored])
  expect found.size == 2 and found.get((:lost, 1)) == [7, 8, 9]
  expect found.get((:half_applied, 2)) == [2, 3, 4, 5, 6, 10, 11]
}

// Pages that are reused.

test "with one page, an erase fails only where the page can open with old records on it" {
  script = Example.morning.script()
  unclosed = squares(script, [:close], journal: :one_page)
  expect unclosed.size == 1 and unclosed.get((:half_applied, 1)) == [16, 37]
  reopened = squares(script, [:erased], journal: :one_page)
  expect reopened.size == 1 and reopened.get((:half_applied, 1)) == [18, 39]
}

test "with two pages, a close mark is in flash long before its page is erased" {
  script = Example.morning.script()
  expect squares(script, [:close], journal: :two_pages).is_empty()
  reopened = squares(script, [:erased], journal: :two_pages)
  expect reopened.size == 1 and reopened.get((:half_applied, 1)) == [32]
}

test "a script that reuses no page has the same map at any size" {
  (example, journal) = each(
    (Example.settlement, JournalSize.two_pages),
    (Example.firmware, JournalSize.two_pages),
    (Example.firmware, JournalSize.one_page),
  )

  (script, order) = (example.script(), each(Order.all))
  rows = Procedure { order, journal }.comparisons(script.updates.size)
  expect rows.map(row => findings(script, row))
    == Procedure { order }.comparisons(script.updates.size).map(row => findings(script, row))
}

// Values that can't be torn.

test "an update of one setting that can't be torn is lost at worst" {
  text = "a = 0xFFFFFFF0\n" + List.filled_by(5, at => "update Go\na = 0xFFFFFFF{at + 1}\n").join("")
  found = squares(parse(text), Flush.all)
  expect found.size == 1 and found.get((:lost, 1)) == List.filled_by(45, at => Int(at) + 6)
}

test "a second cut is found behind 40 writes that can do no harm" {
  same = "update Same\na = 0xFFFFFFFF\nb = 0xFFFFFFFF\nc = 0xFFFFFFFF\nd = 0xFFFFFFFF\n"
  script = parse(
    "a = 0xFFFFFFFF\nb = 0xFFFFFFFF\nc = 0xFFFFFFFF\nd = 0xFFFFFFFF\ne = 1\n"
      + same.repeat(4)
      + "update Last\ne = 2"
  )

  // Step 66 journals e, and only a recovery that skips its flush can leave that torn.
  expect squares(script, Flush.all).get((:half_applied, 2)) == [66, 67, 68, 69]
  expect squares(script, [:records, :commit, :settings, :close]).keys().all(kind => kind.1 == 1)
}

// What the sweep remembers.

// None of this point's 6,561 fates can fail, even if it's cut again. Page 1 is passed over, or has
// any of its 4 records to redo or undo. Page 2 has 3 states.
test "the recoveries from a cut of eight writes are only searched once for each kind" {
  script = long_script([[0; 4], [0; 4], [0; 4]])
  skipped: List<Flush> = [:commit, :close, :erased]
  var sweep = Sweep(script, Procedure { order: :store_first, journal: :two_pages, skipped })
  expect sweep.frames[40].device.cache.size == 8 and sweep.try_point(40) is none
  frame = copy sweep.frames[40]
  for fates in every_choice_of_fates(frame) {
    expect sweep.worst_beginning_with(frame, Cut { steps: 40, fates }) is none
  }

  expect sweep.sound_if_cut.size == (1 + 16 * 2) * 3
}
