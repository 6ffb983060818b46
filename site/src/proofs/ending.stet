// Why the script and every recovery come to an end, whichever flushes are skipped. Each of these
// is a limit on the steps that are left, and gets smaller with every step.
import ../procedure { JournalSize, Order }
import ../recovery { Recovery }
import ../script { max_changes }
import ../writer { Writer }

// Each change is journaled and stored. There are also two marks, four flushes, and two words with
// the host.
pub const max_update_steps = 2 * max_changes + 8

// Reusing a page adds an erase for each record and each mark, and two flushes.
pub const max_erase_steps = max_changes + 4

// A page is inspected, read and decided on, and each record is restored. Then come a flush, the
// close mark and another flush.
pub const max_page_steps = max_changes + 6

// The most steps that this many whole updates can take.
pub spec fn max_steps_for(updates: Int, journal: JournalSize) -> Int {
  updates * max_update_steps + if journal == :page_each { 0 } else { updates * max_erase_steps }
}

pub spec fn update_steps_left(writer: Writer, order: Order) -> Int {
  // The three steps that commit and acknowledge an update come before its stores, or after them.
  (after_stores, after_answer) = if order == :mark_first { (2, max_changes + 3) } else { (5, 2) }
  match writer.next {
    some(:receive) => max_update_steps + if writer.stale is none { 0 } else { max_erase_steps }
    some(:erase_record(at)) => max_update_steps + max_erase_steps - 1 - at
    some(:erase_commit) => max_update_steps + 3
    some(:flush(:erased)) => max_update_steps + 2
    some(:erase_close) => max_update_steps + 1
    some(:flush_erased_close) => max_update_steps
    some(:journal(at)) => max_update_steps - 1 - at
    some(:flush(:records)) => max_update_steps - 1 - max_changes
    some(:commit) => after_answer + 3
    some(:flush(:commit)) => after_answer + 2
    some(:acknowledge) => after_answer + 1
    some(:store(at)) => after_stores + 1 + max_changes - at
    some(:flush(:settings)) => after_stores + 1
    some(:close) => 2
    some(:flush(:close | :restored)) => 1
    none => 0
  }
}

pub spec fn recovery_steps_left(recovery: Recovery, pages: Int) -> Int {
  step = recovery.next else return 0
  (pages - recovery.page - 1) * max_page_steps + match step {
    :inspect => max_page_steps
    :read => max_page_steps - 1
    :decide => max_page_steps - 2
    :restore(at) => max_page_steps - 3 - at
    :flush_restored => 3
    :close => 2
    :flush_close => 1
  }
}
