// Volatile memory: the firmware's working data, and the writes that haven't reached flash.
import icons { Icon }
import ../bench
import ../cell { Record }
import ../wording { change_text, destination_text, write_text }

pub view RamPanel() {
  live cache = bench.terminal.device.cache

  <section class="panel ram" class.wiped={bench.is_power_off} aria-label="Volatile memory">
    <div class="panel-head">
      <h2><Icon name={icons.memory_stick}/>"Volatile memory"</h2>
      <span class="note">
        if bench.is_power_off { "Wiped" } else { "Lost in a cut" }
      </span>
    </div>
    <h3 class="overline">"Working memory"</h3>
    <div class="working">
      match bench.terminal.memory {
        :writing(writer) => <Records records={writer.records}/>
        :recovering(recovery) => {
          <Records records={recovery.records}/>
          if recovery.remedy is some(remedy) {
            <p class="mono plan">"Plan: {remedy.name} page {recovery.page + 1}"</p>
          }
        }
      }
    </div>
    <h3 class="overline">"Write cache"</h3>
    <div class="cache">
      if @cache.is_empty() { <p class="note vacant">"No writes are waiting."</p> }
      <ol class="bare">
        for at, write in @cache key at {
          <li class.erase={write is :erase(_, _, _)}>
            <span class="mono">{write_text(write, bench.script)}</span>
            <span class="note">" → {destination_text(write)}"</span>
          </li>
        }
      </ol>
    </div>
  </section>
}

view Records(records: [Record]) {
  if records.is_empty() { <p class="note vacant">"Empty."</p> }
  <ul class="bare">
    for at, record in records key at {
      <li class="mono">
        <span>"{bench.script.names[record.setting]} "</span>
        <span>{change_text(record, bench.script)}</span>
      </li>
    }
  </ul>
}
