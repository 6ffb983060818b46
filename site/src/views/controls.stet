// The buttons that drive the terminal, and a timeline of the script.
import icons { Icon }
import ../bench
import ../narration { caption }

pub view Controls() {
  live is_finished = not bench.terminal.has_next_step()

  <section class="panel controls" aria-label="Controls">
    <div class="transport">
      <button
        class="icon"
        aria-label="Start over"
        data-tip="Start over"
        data-tip-keys="R"
        disabled={not bench.can_go_back}
        on.click={bench.go_to(0)}
      >
        <Icon name={icons.rotate_ccw}/>
      </button>
      <button
        class="icon"
        aria-label="Back"
        data-tip="Back"
        data-tip-keys="←"
        disabled={not bench.can_go_back}
        on.click={bench.go_back()}
      >
        <Icon name={icons.step_back}/>
      </button>
      <button id="step" class="primary" disabled={@is_finished} on.click={bench.step()}>
        <Icon name={icons.step_forward}/>"Step"
      </button>
      <button class="play" disabled={@is_finished} on.click={bench.toggle_playing()}>
        if bench.is_playing {
          <Icon name={icons.pause}/><span class="word">"Pause"</span>
        } else {
          <Icon name={icons.play}/><span class="word">"Play"</span>
        }
      </button>
    </div>
    <Timeline/>
    <button
      class="plug"
      disabled={bench.is_power_off}
      on.click={
        bench.pull_plug()
        Window.focus("step")
      }
    >
      <Icon name={icons.unplug}/>"Pull the plug"
    </button>
  </section>
}

// The ticks are for a pointer. The buttons beside them reach the same points from the keyboard.
view Timeline() {
  live position = bench.history.script_steps()

  <div class="timeline" class.long={bench.reuses_a_page}>
    for update, contents in bench.script.updates key update {
      step_count = bench.script_steps.count(step => step.upcoming() == update)
      <div class="stretch" style.flex-grow={step_count} style.--steps={step_count}>
        <span class="title">"{update + 1}. {contents.title}"</span>
        <div class="ticks">
          for at, step in bench.script_steps key at {
            if step.upcoming() != update { continue }
            told = caption(step)
            <button
              class="plain tick kind-{told.kind.name}"
              class.taken={at < @position}
              class.cut={bench.was_cut and at + 1 == @position}
              tabindex="-1"
              aria-current={if at + 1 == @position { "step" } else { none }}
              aria-label="Go to step {at + 1}"
              data-tip="{at + 1}. {told.title}"
              on.click={bench.go_to(at + 1)}
            ></button>
          }
        </div>
      </div>
    }
  </div>
}
