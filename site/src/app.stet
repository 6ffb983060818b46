import icons { Icon }
import widgets/dialog
import widgets/shortcuts
import widgets/tooltips
import ./bench
import ./keys
import ./sweeper
import ./views/controls { Controls }
import ./views/editor { EditButton }
import ./views/failures { FailureTable }
import ./views/flash { FlashPanel }
import ./views/help { HelpButton }
import ./views/listing { Listing }
import ./views/ram { RamPanel }
import ./views/story { Story }
import ./views/sweep_map { SweepPanel }
import ./views/switches { Switches }

// Nothing is drawn until the script is known, so that no other is shown or edited in its place.
view Page() {
  if bench.is_ready { <Workbench/> } else { <div class="placeholder"></div> }
}

view Workbench() {
  var listener = shortcuts.Listener()

  <main
    id="top"
    on.keydown={if @listener.press(event, keys.commands) is some(chosen) { keys.perform(chosen) }}
  >
    <header>
      <hgroup>
        <h1>"Pulling the Plug Midwrite"</h1>
        <p>
          "Step through a terminal's journaled writes. Cut the power anywhere, and see what survives."
        </p>
      </hgroup>
      <div class="actions">
        <HelpButton/>
        <EditButton/>
        <button
          class="raised"
          on.click={
            sweeper.start()
            Window.scroll_to("sweep")
          }
        >
          <Icon name={icons.scan_search}/>"Sweep"
        </button>
      </div>
    </header>
    <Controls/>
    <Story/>
    <div class="machine">
      <Listing/>
      <RamPanel/>
      <FlashPanel/>
    </div>
    <Switches/>
    <SweepPanel/>
    if sweeper.is_finished { <FailureTable/> }
    <tooltips.Tooltips/>
    <dialog.ConfirmDialog/>
  </main>
}
