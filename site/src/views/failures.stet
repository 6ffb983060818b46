// Each failure that the sweep found, with the cuts that cause it.
import fields
import extra/data_table { DataTable, Query }
import ../bench
import ../history { replay }
import ../procedure { Procedure }
import ../sweep { Failure }
import ../sweep_text { point_names, recipe_text }
import ../sweeper
import ../terminal { Terminal }
import ../wording { failure_text, procedure_text }
import ./sweep_map { show_on_bench }

// `row` is the procedure's position in the sweep.
data Line { row: Size, procedure: Text, step: Size, title: Text, recipe: Text, result: Text }
Line is fields.Fields

pub view FailureTable() {
  var query = Query { page_size: 10 }

  live columns = [
    data_table.column("procedure", "Procedure", filter: true),
    data_table.column("step", "Cut after step"),
    data_table.column("title", "Which is", sortable: false),
    data_table.column("recipe", "What the cut does", sortable: false),
    data_table.column("result", "Result", filter: true),
    data_table.actions_column("Replay", width: 96),
  ]

  live table = data_table.table(
    all_lines(),
    line => "{line.row}-{line.step}",
    @columns,
    @query,
    on.query: @query = value,
  )

  <section class="panel failures" aria-label="Failures">
    <h2>"Failures"</h2>
    <DataTable table={@table} label="Failures" empty="No cut point fails.">
      view cell(line, field) {
        match field {
          "recipe" => <span class="recipe">{line.recipe}</span>
          "actions" => <button
            class="small"
            aria-label="Replay step {line.step}, {line.procedure}"
            on.click={show_line(line)}
          >
            "Replay"
          </button>
          else => "{@table.cell_text(line, field)}"
        }
      }
    </DataTable>
  </section>
}

fn all_lines() -> List<Line> {
  var lines = List<Line>()
  for at, row in sweeper.rows {
    names = point_names(bench.script, row.procedure)
    for failure in row.failures() { lines.push(line_for(at, row.procedure, failure, names)) }
  }

  lines
}

fn line_for(row: Size, procedure: Procedure, failure: Failure, names: [Text]) -> Line {
  step = failure.cuts[0].steps
  Line {
    row,
    procedure: procedure_text(procedure),
    step,
    title: names[step],
    recipe: recipe_text(
      replay(Terminal(bench.script, procedure), failure.cuts).outages,
      bench.script,
    ),
    result: failure_text(failure.kind()),
  }
}

fn show_line(line: Line) {
  row = sweeper.rows[line.row]
  show_on_bench(row.procedure, line.step, row.findings[line.step])
}
