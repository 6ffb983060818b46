// The keyboard's shortcuts.
import widgets/shortcuts { Command }
import ./bench

pub type Action = step | back | play | pull_plug | start_over

pub const commands: List<Command<Action>> = [
  Command { id: :step, label: "Step", keys: "right" },
  Command { id: :back, label: "Go back", keys: "left" },
  Command { id: :play, label: "Play or pause", keys: "p" },
  Command { id: :pull_plug, label: "Pull the plug", keys: "x" },
  Command { id: :start_over, label: "Start over", keys: "r" },
]

pub fn perform(chosen: Action) {
  match chosen {
    :step => bench.step()
    :back => bench.go_back()
    :play => bench.toggle_playing()
    :pull_plug => bench.pull_plug()
    :start_over => bench.go_to(0)
  }
}
