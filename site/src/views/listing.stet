// The steps of whatever the firmware is running, with the latest one marked.
import icons { Icon }
import ../bench
import ../narration { Kind, caption }
import ./cut_card { CutCard }

pub view Listing() {
  live update = bench.terminal.current

  <section class="panel" aria-label="Firmware">
    <div class="panel-head">
      <h2><Icon name={icons.list_ordered}/>"Firmware"</h2>
      <span class="note">
        if bench.was_cut {
          "Recovery"
        } else {
          "Update {@update + 1} of {bench.script.updates.size}"
        }
      </span>
    </div>
    for at, outage in bench.outages key at { <CutCard cut={at} outage={outage}/> }
    <ol class="bare steps">
      for at, step in bench.steps key at {
        if not bench.was_cut and step.upcoming() != @update { continue }
        told = caption(step)
        <li
          class="kind-{told.kind.name}"
          class.taken={at < bench.history.steps}
          aria-current={if at + 1 == bench.history.steps { "step" } else { none }}
        >
          <span class="count">{at + 1}</span>
          <KindIcon kind={told.kind}/>
          <span class="what">{told.title}</span>
        </li>
      }
    </ol>
  </section>
}

view KindIcon(kind: Kind) {
  match kind {
    :think => <Icon name={icons.dot}/>
    :write => <Icon name={icons.pencil}/>
    :erase => <Icon name={icons.eraser}/>
    :flush => <Icon name={icons.arrow_down_to_line}/>
    :skipped => <Icon name={icons.ban}/>
    :answer => <Icon name={icons.check}/>
  }
}
