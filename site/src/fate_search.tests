import ./history { frames_from }
import ./parser { parse }
import ./procedure { Flush, JournalSize, Order, Procedure }
import ./sweep { Sweep }
import ./sweep_helpers { LongUpdates, long_script, procedure_numbered }
import ./verdict { verdict_on }

fn half_applies(terminal: Terminal, fates: [Fate]) -> Bool {
  verdict_on(terminal.after_cut(fates).finished()).failure_kind() == :half_applied
}

// So a long cache's recipe is a simple one, and the search stops there. A page's six erases may
// wait behind two marks, with no setting among them to tear.
test "simple fates half apply an update in any cut of more than six writes, or eight with erases" (
  updates: LongUpdates,
  order: Order,
) {
  set_time_limit(2m)
  script = long_script(updates)
  journal = each(JournalSize.all)
  for skips in 0..64 {
    for frame in frames_from(Terminal(script, procedure_numbered(order, journal, skips))) {
      cache = frame.device.cache
      if cache.size <= (if frame.is_erasing() { 8 } else { 6 }) { continue }
      expect simple_fates(cache).any(fates => half_applies(frame, fates))
    }
  }
}

// This takes seconds if a long cache's settings are lost before they're landed.
test "a failure that needs an early write and a late record is found without a long search" {
  text = """
    s0 = 0xFFFF0001; s1 = 0xFFFF0001; s2 = 0xFFFF0000; s3 = 0xFFFF0000
    s4 = 0xFFFF0000; s5 = 0xFFFF0000; s6 = 0xFFFF0001; s7 = 0xFFFF0001
    update A; s4 = 0xFFFF0000; s5 = 0xFFFF0001
    update B; s5 = 0xFFFF0001; s6 = 0xFFFF0001; s2 = 0xFFFF0000
    update C; s1 = 0xFFFF0001; s7 = 0xFFFF0001; s4 = 0xFFFF0000; s6 = 0xFFFF0001
    update D; s1 = 0xFFFF0001
    update E; s5 = 0xFFFF0000; s2 = 0xFFFF0000; s3 = 0xFFFF0001; s6 = 0xFFFF0001
    """

  var sweep = Sweep(parse(text.replace(";", "\n")), Procedure { skipped: Flush.all })
  expect sweep.try_point(63)?.kind() == :half_applied

  (frame, milder) = (sweep.frames[63], Verdict { whole: :unclear, survival: :unclear })
  var search = FateSearch { ..FateSearch(frame, :one_cut), simple: [] }

  // With only the tree to go on, the last two writes' nine fates are all tried.
  offered = List.filled_by(9, _ => search.next(frame, milder))
  expect offered.any(next => next is some(fates) and half_applies(frame, fates))
}
