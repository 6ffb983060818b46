// The choices that the firmware's author can make.

// Whether an update's commit mark is written before its settings are stored, or after.
pub type Order = mark_first | store_first

// Each flush is named for the writes that it waits for. `restored` is the one in recovery, and
// `erased` comes before a reused page's close mark is erased.
pub type Flush = records | commit | settings | close | restored | erased

pub type JournalSize = page_each | two_pages | one_page

// No page is kept that no update would use.
pub fn JournalSize.page_count(self, update_count: Size) -> Size {
  match self {
    :page_each => update_count
    :two_pages => min(2, update_count)
    :one_page => 1
  }
}

pub fn JournalSize.reuses_a_page(self, update_count: Size) -> Bool {
  @page_count(update_count) < update_count
}

// Updates take the pages in turn.
pub fn JournalSize.page_for(self, update: Size) -> Size {
  match self {
    :page_each => update
    :two_pages => update % 2
    :one_page => 0
  }
}

pub data Procedure {
  order: Order = :mark_first,
  journal: JournalSize = :page_each,
  skipped: List<Flush> = [],
}

pub fn Procedure.is_full(self) -> Bool {
  claim result == every flush: Flush { not @skips(flush) }

  @skipped.is_empty()
}

pub fn Procedure.skips(self, flush: Flush) -> Bool { @skipped.has(flush) }

// The skipped flushes are kept in one order, so that equal procedures compare as equal.
pub fn Procedure.with_skipped(self, flush: Flush, is_skipped: Bool) -> Procedure {
  claim result.order == @order and result.journal == @journal and result.skips(flush) == is_skipped
  claim every other: Flush { other == flush or result.skips(other) == @skips(other) }

  skipped = Flush.all.filter(other => if other == flush { is_skipped } else { @skips(other) })
  Procedure { ..self, skipped }
}

// There are no erased records to flush unless a page is reused.
pub fn Procedure.can_skip(self, flush: Flush, update_count: Size) -> Bool {
  flush != :erased or @journal.reuses_a_page(update_count)
}

// A flush that a script of this length never comes to counts as made.
pub fn Procedure.as_run(self, update_count: Size) -> Procedure {
  Procedure { ..self, skipped: @skipped.filter(flush => @can_skip(flush, update_count)) }
}

// What the sweep compares: the full procedure, each flush skipped alone, and this one if it's
// neither.
pub fn Procedure.comparisons(self, update_count: Size) -> List<Procedure> {
  var procedures: List<Procedure> = [Procedure { ..self, skipped: [] }]
  for flush in Flush.all {
    if @can_skip(flush, update_count) { procedures.push(Procedure { ..self, skipped: [flush] }) }
  }

  if not procedures.has(self) { procedures.push(self) }
  procedures
}
