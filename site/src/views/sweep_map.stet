// The sweep's results, with a row for each procedure and a square for each cut point.
import icons { Icon }
import ../bench
import ../procedure { Procedure }
import ../sweep { Failure }
import ../sweep_text { point_names, spare_text }
import ../sweeper { Row }
import ../wording { failure_text, procedure_text }

pub view SweepPanel() {
  <section id="sweep" class="panel" aria-label="Sweep">
    <div class="intro">
      <div>
        <h2>"Sweep every cut point"</h2>
        <p class="note">
          "At each of this script's {sweeper.point_count} cut points, the sweep loses, tears and lands the waiting writes and erases in every combination that could matter. Where none of those fails, it cuts each recovery at every step too. "
          "A square shows the worst failure that one cut can cause there, or that two can if one can't. "
          "A half-applied update is the worst, then one that's lost or half applied, and then a lost one."
        </p>
      </div>
      if not sweeper.is_wanted {
        <button class="primary" on.click={sweeper.start()}>
          <Icon name={icons.scan_search}/>"Run the sweep"
        </button>
      }
      <p class="progress" role="status">
        if sweeper.is_finished {
          "Done. Choose any square to replay it."
        } else if sweeper.is_wanted {
          "Sweeping…"
        }
      </p>
    </div>
    <div class="map" class.long={bench.reuses_a_page}>
      <Headings/>
      for row in sweeper.rows key row.procedure { <MapRow row={row}/> }
    </div>
    <Legend/>
    if sweeper.is_finished { <SpareFlushes/> }
  </section>
}

view Headings() {
  <div class="map-head" aria-hidden="true">
    <span></span>
    <div class="squares">
      <span></span>
      for at, update in bench.script.updates key at {
        <span
          class="update"
          style.flex-grow={bench.script_steps.count(step => step.upcoming() == at)}
        >
          <span>"{at + 1}. {update.title}"</span>
        </span>
      }
    </div>
  </div>
}

view MapRow(row: Row) {
  live failures = row.failures().size
  live procedure = row.procedure
  live names = point_names(bench.script, @procedure)

  <div
    class="map-row"
    class.current={row.procedure == bench.procedure}
    role="group"
    aria-label={procedure_text(row.procedure)}
  >
    <span class="name">{procedure_text(row.procedure)}</span>
    <div class="squares">
      for steps in 0..sweeper.point_count {
        if steps < row.findings.size {
          <Square
            procedure={@procedure}
            steps={steps}
            name={@names[steps]}
            failure={row.findings[steps]}
          />
        } else {
          <span class="square" class.opening={opens_an_update(steps)}></span>
        }
      }
      for number in 1..=bench.script.updates.size {
        <span class="line-number" aria-hidden="true" style.grid-row={number}>"{number}"</span>
      }
    </div>
    <span class="tally" class.danger={@failures > 0} class.success={@failures == 0}>
      if @failures > 0 {
        "{@failures} of {sweeper.point_count} fail"
      } else if row.findings.size == sweeper.point_count {
        "none fails"
      }
    </span>
  </div>
}

// The squares are for a pointer. The table of failures has the same replays for the keyboard.
view Square(procedure: Procedure, steps: Size, name: Str, failure: Failure?) {
  live kind = failure.map(found => found.kind())
  live result = @kind.map(failure_text) else "Always recovers"
  live cuts = if failure?.cuts.size == 2 { ", after a second cut" } else { "" }
  live label = "Step {steps}, {name}: {@result}{@cuts}"

  <button
    class="plain square"
    class.safe={failure is none}
    class.half-applied={@kind == :half_applied}
    class.lost={@kind == :lost}
    class.lost-or-half-applied={@kind == :lost_or_half_applied}
    class.twice={failure?.cuts.size == 2}
    class.opening={opens_an_update(steps)}
    tabindex="-1"
    aria-label={@label}
    data-tip={@label}
    on.click={show_on_bench(procedure, steps, failure)}
  ></button>
}

// The point comes just after an update other than the first is received.
fn opens_an_update(steps: Size) -> Bool {
  bench.script_steps.get(steps - 1) is some(before) and before.upcoming() != before.current
}

pub fn show_on_bench(procedure: Procedure, steps: Size, failure: Failure?) {
  if failure is some(found) {
    bench.load(procedure, found.cuts)
  } else {
    bench.load(procedure, [])
    bench.go_to(steps)
    bench.pull_plug()
  }

  Window.scroll_to("top")
  Window.focus("step")
}

view Legend() {
  <ul class="bare legend note">
    <li><span class="square safe"></span>"Always recovers"</li>
    <li><span class="square half-applied"></span>"An update is half applied"</li>
    <li><span class="square lost"></span>"An acknowledged update is lost"</li>
    <li><span class="square lost-or-half-applied"></span>"The values could mean either"</li>
    <li><span class="square half-applied twice"></span>"Only if recovery is cut too"</li>
  </ul>
}

// A row with no failures looks like a fault in the sweep, unless it's explained.
view SpareFlushes() {
  for row in sweeper.rows key row.procedure {
    if row.procedure.skipped is [flush] and row.failures().is_empty() {
      <p class="spare">{spare_text(flush, row.procedure.journal, bench.script)}</p>
    }
  }
}
