// The terminal as its owner sees it, with its display and its plug.
import ../bench

pub view TerminalDrawing() {
  live lines = display_lines()

  <svg
    class="terminal"
    class.off={bench.is_power_off}
    class.failed={bench.verdict is some(verdict) and not verdict.is_sound()}
    viewBox="0 0 240 130"
    role="img"
    aria-label={
      if bench.is_power_off {
        "The terminal is unplugged."
      } else {
        "The terminal shows {@lines.0} {@lines.1}."
      }
    }
  >
    <Cord/>
    <rect class="receipt" x="30" y="1" width="52" height="12" rx="1"/>
    <rect class="case" x="6" y="9" width="100" height="119" rx="12"/>
    <rect class="display" x="15" y="19" width="82" height="42" rx="4"/>
    <text x="56" y="37">{@lines.0}</text>
    <text x="56" y="52">{@lines.1}</text>
    for row in 0..4 {
      for column in 0..3 {
        <rect
          class="key key-{row}-{column}"
          x={18 + column * 27}
          y={68 + row * 14}
          width="22"
          height="10"
          rx="3"
        />
      }
    }
  </svg>
}

// The plug is a shortcut for a pointer. The controls have a button that does the same.
view Cord() {
  <path
    class="cord"
    d={
      if bench.is_power_off {
        "M104 106C136 106 118 80 150 76"
      } else {
        "M104 106C160 112 136 65 186 65"
      }
    }
  />
  <g class="plug" role="presentation" on.click={bench.pull_plug()}>
    <path class="pins" d="M210 59h20M210 71h20"/>
    <path class="grip" d="M218 51v28h-15q-9 0-13-9h-8v-10h8q4-9 13-9z"/>
  </g>
  <rect class="socket" x="218" y="34" width="14" height="62" rx="3"/>
  <path class="spark" d="M211 42l-11 20h7l-4 18 12-23h-7z"/>
}

fn display_lines() -> (Text, Text) {
  if bench.is_power_off { return ("", "") }
  if bench.verdict is some(verdict) {
    return if verdict.is_sound() { ("READY", "RECOVERED") } else { ("BAD", "SETTINGS") }
  }

  if bench.was_cut { return ("RECOVERING", "PLEASE WAIT") }
  if bench.history.steps == 0 { return ("READY", "TAP CARD") }
  if not bench.terminal.has_next_step() { return ("READY", "ALL SAVED") }
  ("UPDATE {bench.terminal.current + 1}/{bench.script.updates.size}", "KEEP ON")
}
