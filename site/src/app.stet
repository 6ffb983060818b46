import widgets/tooltips
import ./sweeper
import ./views/controls { Controls }
import ./views/editor { EditButton }
import ./views/failures { FailureTable }
import ./views/flash { FlashPanel }
import ./views/listing { Listing }
import ./views/ram { RamPanel }
import ./views/story { Story }
import ./views/sweep_map { SweepPanel }
import ./views/switches { Switches }

view Page() {
  <main id="top">
    <header>
      <hgroup>
        <h1>"Pulling the Plug Midwrite"</h1>
        <p>
          "Step through a terminal's journaled writes. Cut the power anywhere, and see what survives."
        </p>
      </hgroup>
      <EditButton/>
    </header>
    <Controls/>
    <Story/>
    <div class="machine">
      <Listing/>
      <RamPanel/>
      <FlashPanel/>
    </div>
    <Switches/>
    <SweepPanel/>
    if sweeper.is_finished { <FailureTable/> }
    <tooltips.Tooltips/>
  </main>
}
