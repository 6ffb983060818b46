// Sweeps the longest caches. One can hold 50 writes, which is far too many to try in every
// combination, so these only end in time if the search rules most of them out.
import ./helpers { largest_script }
import ./history { frames_from }
import ./parser { parse }
import ./procedure { Flush, JournalSize, Order, Procedure }
import ./sweep_helpers { LongUpdates, findings, long_script, procedure_numbered, untearable }
import ./terminal { Terminal }

test "the largest script can be swept with every flush skipped" {
  text =
    "a = 0\nb = 0\nc = 0\nd = 0\n" + "update Same again\na = 0\nb = 0\nc = 0\nd = 0\n".repeat(5)
  found = findings(parse(text), Procedure { order: each(Order.all), skipped: Flush.all })
  expect found.size == 81 and found[80] is not none
}

test "the largest script can be swept under every procedure" {
  set_time_limit(2m)
  (journal, points) =
    each((JournalSize.page_each, 81), (JournalSize.two_pages, 105), (JournalSize.one_page, 113))
  procedure = procedure_numbered(each(Order.all), journal, each(0..64))
  expect findings(parse(largest_script()), procedure).size == points
}

// A tear leaves these values whole, so a cut of 50 writes may have no simple fates that half apply
// an update, and the search has to go through the tree.
test "a script whose values can't be torn, and never change, fails nowhere" {
  set_time_limit(2m)
  script = long_script(List.filled(5, [0; 4]), base: 0xFFFF_FFFF)
  procedure = procedure_numbered(each(Order.all), each(JournalSize.all), each(0..64))
  expect findings(script, procedure).all(finding => finding is none)
}

test "any script of values that can't be torn is swept under every procedure" (
  updates: LongUpdates,
  order: Order,
  skips: u8,
) {
  set_time_limit(2m)
  script = long_script(updates, base: untearable)
  journal = each(JournalSize.all)

  // The cache is longest with the first four flushes skipped.
  for number in [skips % 64, (skips % 64) | 15] {
    procedure = procedure_numbered(order, journal, number)
    expect findings(script, procedure).size == frames_from(Terminal(script, procedure)).size
  }
}
