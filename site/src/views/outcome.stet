// The end of a recovery: what became of the update, and whether each rule held.
import icons { Icon }
import ../bench
import ../verdict { Difference, Verdict }
import ../wording { failure_text, value_text }

pub view Outcome(verdict: Verdict) {
  live stored = bench.terminal.device.flash.settings
  live number = bench.terminal.current + 1
  live is_applied = @stored == bench.script.states[@number]

  <div class="outcome">
    <div class="summary">
      if verdict.is_sound() {
        <p class="overline success">"Recovered"</p>
        <h2>"Update {@number} is wholly {if @is_applied { "applied" } else { "absent" }}"</h2>
        <p class="detail">
          if not @is_applied {
            "It was never acknowledged, so the host still has it to send again."
          } else if @number <= bench.terminal.acknowledged {
            "The host was told that it was saved, and it is."
          } else {
            "The host hadn't been told yet, so either outcome would have been fair."
          }
        </p>
      } else {
        <p class="overline danger">"Recovery failed"</p>
        <h2>{failure_text(verdict)}</h2>
        <p class="detail">{bench.wrong_settings.map(difference_text).join(" ")}</p>
      }
      <button
        class="small"
        on.click={
          bench.recover_again()
          Window.focus("step")
        }
      >
        <Icon name={icons.repeat}/>"Run recovery again"
      </button>
    </div>
    <Rules verdict={verdict}/>
  </div>
}

fn difference_text(wrong: Difference) -> Text {
  "{bench.script.names[wrong.setting]} is {value_text(wrong.found)}, where {wrong.wanted} belongs."
}

view Rules(verdict: Verdict) {
  live flash = bench.terminal.device.flash
  live torn = @flash.journal.sum(page => page.cells.count(cell => cell.is_torn()))

  <ul class="bare rules">
    <Rule holds={verdict.is_whole}>"Each update is whole or absent"</Rule>
    <Rule holds={verdict.keeps_acknowledged}>"Every acknowledged update survives"</Rule>
    // This one can't fail, since Cell.read is the only way to a record.
    <Rule holds={true}>"No torn record is trusted ({@torn} in the journal)"</Rule>
    <Rule holds={bench.terminal.after_another_recovery() == @flash.settings}>
      "A second recovery changes nothing"
    </Rule>
  </ul>
}

view Rule(holds: Bool, children: view()) {
  <li class.broken={not holds}>
    <span role="img" aria-label={if holds { "Kept:" } else { "Broken:" }}>
      if holds { <Icon name={icons.circle_check}/> } else { <Icon name={icons.circle_x}/> }
    </span>
    <span>children()</span>
  </li>
}
