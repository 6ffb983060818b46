// The state of the bench: one terminal, and what has been done to it.
import ./device { Fate }
import ./examples { Example }
import ./history { Cut, History, frames_from, midwrite, replay }
import ./narration { caption }
import ./parser { mistake_in, parse }
import ./procedure { Flush, JournalSize, Order, Procedure }
import ./shelf
import ./terminal { Terminal }
import ./verdict { Difference, differences, promise_of, verdict_on }

const step_time = 900ms

// It's false for a moment after the page opens, until the saved script has been read.
pub var is_ready = false

pub var script_text = Text(Example.morning.text)
pub live script = parse(@script_text) catch _ { panic("only a script that can be read is used") }

// A skip that this script never comes to is remembered, and counts again once a page is reused.
var choices = Procedure {}
pub live procedure = @choices.as_run(@script.updates.size)
pub live reuses_a_page = @choices.journal.reuses_a_page(@script.updates.size)

pub var history = History {}
pub var is_playing = false

live start = Terminal(@script, @procedure)
live cuts = @history.cuts
live replayed = replay(@start, @cuts)

// The terminal before each step of the script, and before each step of whatever is running now.
pub live script_steps = before_each_step(frames_from(@start))
pub live steps = before_each_step(@replayed.frames)

pub live terminal = @replayed.frames[@history.steps]
pub live previous = @steps.get(@history.steps - 1)
pub live latest_caption = @previous.map(caption)
pub live can_go_back = @history != History {}

pub live outages = @replayed.outages
pub live was_cut = not @cuts.is_empty()
pub live is_power_off = @was_cut and @history.steps == 0

pub live verdict = if @terminal.is_recovered() { some(verdict_on(@terminal)) } else { none }

// The settings that a finished recovery has left wrong.
pub live wrong_settings: List<Difference> = if @terminal.is_recovered() {
  differences(@script, promise_of(@terminal), @terminal.device.flash.settings)
} else {
  []
}

// The saved script is only read as the page opens, so that another tab can't swap it partway
// through.
task open_saved_script {
  run while not shelf.is_loading

  if shelf.open() is some(text) { @script_text = text }
  @is_ready = true
}

fn before_each_step(frames: [Terminal]) -> List<Terminal> { frames[..frames.size - 1] }

pub fn step() {
  @is_playing = false
  advance()
}

pub fn go_back() {
  @is_playing = false
  @history.go_back()
}

// Goes to a point in the script, as if the power had never been cut.
pub fn go_to(steps_taken: Size) {
  @is_playing = false
  @history = History { steps: steps_taken }
}

pub fn pull_plug() {
  if @is_power_off { return }
  @is_playing = false
  @history.pull_plug(midwrite(@terminal.device.cache.size))
}

pub fn recover_again() {
  pull_plug()
  @is_playing = true
}

pub fn change_fate(cut: Size, write: Size, fate: Fate) {
  @is_playing = false
  @history.change_fate(cut, write, fate)
}

// Sets the bench to the moment just after the last of these cuts.
pub fn load(chosen: Procedure, made: [Cut]) {
  @is_playing = false
  @choices = chosen
  @history = History { cuts: made }
}

pub fn set_script(text: Str) {
  require mistake_in(text) is none

  go_to(0)
  @script_text = text
  shelf.keep_as_used(text)
}

pub fn set_order(order: Order) { set_procedure(Procedure { ..@choices, order }) }

pub fn set_journal(journal: JournalSize) {
  if journal == @choices.journal { return }
  go_to(0)
  @choices.journal = journal
}

pub fn set_skipped(flush: Flush, is_skipped: Bool) {
  set_procedure(@choices.with_skipped(flush, is_skipped))
}

// The order and the skips don't change the number of steps, so the place in the script is kept. The
// cuts aren't, since they'd now catch other writes.
fn set_procedure(chosen: Procedure) {
  if chosen == @choices { return }
  go_to(@history.script_steps())
  @choices = chosen
}

pub fn toggle_playing() {
  @is_playing = not @is_playing
  if @is_playing { advance() }
}

fn advance() {
  if @terminal.has_next_step() { @history.steps += 1 }
  if not @terminal.has_next_step() { @is_playing = false }
}

task play {
  run while @is_playing

  loop {
    await sleep(step_time)
    advance()
  }
}
