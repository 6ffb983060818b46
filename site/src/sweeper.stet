// Runs the sweep a little at a time, and keeps what it finds.
import ./bench
import ./procedure { Procedure }
import ./script { Script }
import ./sweep { Failure, Sweep }

const points_a_frame = 2

// One procedure's results so far, by the number of steps before the cut.
pub data Row { procedure: Procedure, findings: List<Failure?> }

pub fn Row.failures(self) -> List<Failure> { @findings.filter_map(finding => finding) }

// Once it has been asked for, the sweep follows every change to the script or the procedure.
pub var is_wanted = false
var swept_script: Script? = none
var findings = Map<Procedure, List<Failure?>>()

live procedures = bench.procedure.comparisons(bench.script.updates.size)

pub live point_count = bench.script_steps.size + 1
pub live rows = @procedures.map(procedure => Row { procedure, findings: findings_for(procedure) })
pub live is_finished = @rows.all(row => row.findings.size == @point_count)

fn findings_for(procedure: Procedure) -> List<Failure?> {
  if @swept_script == bench.script { @findings.get(procedure) else [] } else { [] }
}

pub fn start() { @is_wanted = true }

task work {
  run while @is_wanted
  restart on bench.script, @procedures

  if @swept_script != bench.script {
    @swept_script = bench.script
    @findings.clear()
  }

  for procedure in copy @procedures {
    var sweep = Sweep(bench.script, procedure)
    for steps in findings_for(procedure).size..sweep.point_count() {
      @findings.get_or_insert(procedure, []).push(sweep.try_point(steps))
      if steps % points_a_frame == 0 { _ = await Window.next_frame() }
    }
  }
}
