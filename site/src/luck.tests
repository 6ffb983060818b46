import ./procedure { JournalSize, Order, Procedure }
import ./sweep_helpers { SmallUpdates, findings, script_of, untearable }
import ./sweep_text { spare_text }

// Some of these tear alike, some tear into others, and some can't be torn.
type Awkward = u8 where it < 8
const awkward = [0, 1, 2, 0x1_0000, 0xFFFE_FFFF, untearable, untearable + 1, 0xFFFF_FFFF]

// The same updates of the same settings, but with three starting values from this list, and then
// two for each update.
fn with_values(updates: SmallUpdates, values: [Int]) -> Script {
  script_of(values[..3], List.filled_by(updates.size, update => {
    changes = updates[update]
    List.filled_by(changes.size, at => (Int(changes[at].0), values[3 + 2 * update + at]))
  }))
}

test "recovery is never credited for a flush that the same updates need with other values" (
  updates: SmallUpdates,
  drawn: [[Awkward; 9]; 2],
  order: Order,
) {
  set_time_limit(2m)
  plain = with_values(updates, List.filled_by(9, at => Int(at)))
  scripts = [plain] + drawn.map(picks => with_values(updates, picks.map(pick => awkward[pick])))
  for procedure in Procedure { order, journal: each(JournalSize.all) }.comparisons(updates.size) {
    [flush] = procedure.skipped else continue
    spare = scripts.filter(script => findings(script, procedure).all(finding => finding is none))
    credited = spare.filter(script => {
      spare_text(flush, procedure.journal, script).ends_with("Recovery makes up for it.")
    })

    // Recovery gets the credit in some script just if the flush is spare in all of them.
    expect credited.is_empty() == (spare.size < scripts.size)
  }
}
