// The choices that the firmware's author can make.

// Whether an update's commit mark is written before its settings are stored, or after.
pub type Order = mark_first | store_first

// Each flush is named for the writes that it waits for. `restored` is the one in recovery.
pub type Flush = records | commit | settings | close | restored

pub data Procedure { order: Order = :mark_first, skipped: List<Flush> = [] }

pub fn Procedure.is_full(self) -> Bool { @skipped.is_empty() }

pub fn Procedure.skips(self, flush: Flush) -> Bool { @skipped.has(flush) }
