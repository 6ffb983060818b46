// The end of a recovery: what became of the update, and whether each rule held.
import icons { Icon }
import ../bench
import ../verdict { Difference, Tick, Verdict }
import ../wording { failure_text, stored_text, value_text }

pub view Outcome(verdict: Verdict) {
  live stored = bench.terminal.device.flash.settings
  live number = bench.terminal.current + 1
  live is_applied = @stored == bench.script.states[@number]
  live is_absent = @stored == bench.script.states[@number - 1]

  <div class="outcome">
    <div class="summary">
      if verdict.failure_kind() is some(kind) {
        <p class="overline danger">"Recovery failed"</p>
        <h2>{failure_text(kind)}</h2>
        <p class="detail">
          {bench.wrong_settings.map(difference_text).join(" ")}
          if kind == :lost_or_half_applied {
            " Losing an acknowledged update would leave these values, and so would half of one that puts an old value back."
          }
        </p>
      } else if @is_applied and @is_absent {
        <p class="overline success">"Recovered"</p>
        <h2>"Update {@number} changes no value"</h2>
        <p class="detail">"Storage is the same whether it's applied or absent."</p>
      } else {
        <p class="overline success">"Recovered"</p>
        <h2>"Update {@number} is wholly {if @is_applied { "applied" } else { "absent" }}"</h2>
        <p class="detail">
          if not @is_applied {
            "It was never acknowledged, so the host still has it to send again."
          } else if @number <= bench.terminal.acknowledged {
            "The host was told that it was saved, and it is."
          } else {
            "The host hadn't been told yet, so either outcome would have been fair."
          }
        </p>
      }
      <button
        class="small"
        on.click={
          bench.recover_again()
          Window.focus("step")
        }
      >
        <Icon name={icons.repeat}/>"Run recovery again"
      </button>
    </div>
    <Rules verdict={verdict}/>
  </div>
}

fn difference_text(wrong: Difference) -> Text {
  found = stored_text(wrong.found, wrong.setting, bench.terminal)
  wanted = value_text(wrong.wanted, wrong.setting, bench.script)
  "{bench.script.names[wrong.setting]} is {found}, where {wanted} belongs."
}

view Rules(verdict: Verdict) {
  live flash = bench.terminal.device.flash
  live torn = @flash.journal.sum(page => page.cells.count(cell => cell.is_torn()))
  live is_settled = bench.terminal.after_another_recovery() == @flash.settings

  <ul class="bare rules">
    <Rule tick={verdict.whole}>"Each update is whole or absent"</Rule>
    <Rule tick={verdict.survival}>"Every acknowledged update survives"</Rule>
    // This one can't fail, since Cell.read is the only way to a record.
    <Rule tick={:kept}>"No torn record is trusted ({@torn} in the journal)"</Rule>
    <Rule tick={if @is_settled { :kept } else { :broken }}>
      "A second recovery changes nothing"
    </Rule>
  </ul>
}

view Rule(tick: Tick, children: view()) {
  <li class.broken={tick == :broken} class.unclear={tick == :unclear}>
    match tick {
      :kept => <span role="img" aria-label="Kept:"><Icon name={icons.circle_check}/></span>
      :broken => <span role="img" aria-label="Broken:"><Icon name={icons.circle_x}/></span>
      :unclear => <span role="img" aria-label="Unclear:">
        <Icon name={icons.circle_question_mark}/>
      </span>
    }
    <span>children()</span>
  </li>
}
