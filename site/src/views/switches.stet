// The procedure's order and journal, and a switch for each of its flushes.
import ../bench
import ../procedure { Flush, JournalSize, Order }
import ../wording { flushed, journal_text, order_text }

pub view Switches() {
  <section class="panel switches" aria-label="Procedure">
    <div role="group" aria-label="Order">
      <h2 class="overline">"Order"</h2>
      <div class="segmented">
        for order in Order.all {
          <button aria-pressed={order == bench.procedure.order} on.click={bench.set_order(order)}>
            {order_text(order)}
          </button>
        }
      </div>
    </div>
    <div role="group" aria-label="Journal">
      <h2 class="overline">"Journal"</h2>
      <div class="segmented">
        for journal in JournalSize.all {
          <button
            aria-pressed={journal == bench.procedure.journal}
            on.click={bench.set_journal(journal)}
          >
            {journal_text(journal)}
          </button>
        }
      </div>
    </div>
    <div class="flushes" role="group" aria-label="Flushes">
      <h2 class="overline">"Flush after…"</h2>
      <div class="choices">
        for flush in Flush.all {
          <label class.skipped={bench.procedure.skips(flush)}>
            <input
              type="checkbox"
              role="switch"
              checked={not bench.procedure.skips(flush)}
              disabled={not bench.procedure.can_skip(flush, bench.script.updates.size)}
              on.change={bench.set_skipped(flush, not checked)}
            />
            {flushed(flush)}
          </label>
        }
      </div>
    </div>
    if bench.procedure.is_full() {
      <span class="badge success">"Full procedure"</span>
    } else {
      <span class="badge danger">
        "{bench.procedure.skipped.size.with_noun("flush", "flushes")} skipped"
      </span>
    }
  </section>
}
