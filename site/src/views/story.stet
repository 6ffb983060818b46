// Says what has just happened.
import ../bench
import ../narration { damage_text }
import ./drawing { TerminalDrawing }
import ./outcome { Outcome }

pub view Story() {
  <section class="panel story" aria-label="What happened">
    <TerminalDrawing/>
    <div class="words" role="status">
      if bench.verdict is some(verdict) {
        <Outcome verdict={verdict}/>
      } else if bench.latest_caption is some(told) {
        <p class="overline">
          "{if bench.was_cut { "Recovery step" } else { "Step" }} {bench.history.steps} of {bench.steps.size}"
        </p>
        <h2>{told.title}</h2>
        <p class="detail">{told.detail}</p>
      } else if bench.outages.last() is some(outage) {
        <p class="overline danger">"Power cut {bench.outages.size}"</p>
        <h2>"The power is off, and memory is wiped"</h2>
        <p class="detail">
          "{damage_text(outage)} Press Step to restore the power and begin recovery."
        </p>
      } else {
        <p class="overline">"Ready"</p>
        <h2>
          "{bench.script.updates.size.with_noun("update", "updates")} to save, and a plug that can go at any moment"
        </h2>
        <p class="detail">
          "Each update changes several settings that only make sense together. Press Step to follow one through the cache, the journal and storage, and pull the plug whenever it looks worst."
        </p>
      }
    </div>
  </section>
}
