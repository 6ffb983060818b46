// What one cut caught in the cache. Each write's fate can be changed, to ask "what if?".
import icons { Icon }
import ../bench
import ../device { Fate }
import ../history { Outage }
import ../wording { destination_text, write_text }

pub view CutCard(cut: Size, outage: Outage) {
  live step_name = if cut == 0 { "step" } else { "recovery step" }

  <div class="cut-card">
    <h3>
      <Icon name={icons.zap}/>
      if outage.steps == 0 {
        "Cut before the first step"
      } else {
        "Cut after {@step_name} {outage.steps}"
      }
    </h3>
    <p class="note">
      if outage.caught.is_empty() {
        "No writes were waiting."
      } else if outage.caught.any(caught => caught.0 is :erase(_, _, _)) {
        "Choose how far each write or erase had got."
      } else {
        "Choose how far each write had got."
      }
    </p>
    <div class="writes">
      for at, (write, fate) in outage.caught key at {
        what = write_text(write, bench.script)
        <div class="caught" role="group" aria-label="{what}, for {destination_text(write)}">
          <span class="what" class.erase={write is :erase(_, _, _)}>{what}</span>
          <span class="fates">
            for choice in Fate.all {
              <button
                class="plain fate-{choice.name}"
                aria-pressed={choice == fate}
                on.click={if choice != fate { bench.change_fate(cut, at, choice) }}
              >
                {choice.name}
              </button>
            }
          </span>
        </div>
      }
    </div>
  </div>
}
