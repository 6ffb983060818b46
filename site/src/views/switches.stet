// The procedure's order, and a switch for each of its flushes.
import ../bench
import ../procedure { Flush, Order }
import ../wording { flushed, order_text }

pub view Switches() {
  <section class="panel switches" aria-label="Procedure">
    <div role="group" aria-label="Order">
      <h2 class="overline">"Order"</h2>
      <div class="segmented">
        for order in Order.all {
          <button aria-pressed={order == bench.procedure.order} on.click={bench.set_order(order)}>
            {order_text(order)}
          </button>
        }
      </div>
    </div>
    <div class="flushes" role="group" aria-label="Flushes">
      <h2 class="overline">"Flush after writing…"</h2>
      <div class="choices">
        for flush in Flush.all {
          if flush == :erased { continue }
          <label class.skipped={bench.procedure.skips(flush)}>
            <input
              type="checkbox"
              role="switch"
              checked={not bench.procedure.skips(flush)}
              on.change={bench.set_skipped(flush, not checked)}
            />
            {flushed(flush)}
          </label>
        }
      </div>
    </div>
    if bench.procedure.is_full() {
      <span class="badge success">"Full procedure"</span>
    } else {
      <span class="badge danger">
        "{bench.procedure.skipped.size.with_noun("flush", "flushes")} skipped"
      </span>
    }
  </section>
}
