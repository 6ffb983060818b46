// What's really in flash: the stored settings, and the journal down to its bytes.
import icons { Icon }
import ../bench
import ../cell { Cell, Setting, erased }
import ../device { Page, Slot, close_slot, commit_slot }
import ../wording { change_text, stored_text }

// A longer value needs smaller type to fit the narrowest box.
const max_large_digits = 7

live flash = bench.terminal.device.flash
live cache = bench.terminal.device.cache

// What the latest step changed is lit up.
live earlier_flash = bench.previous?.device.flash else @flash

pub view FlashPanel() {
  <section class="panel flash" aria-label="Flash">
    <div class="panel-head">
      <h2><Icon name={icons.hard_drive}/>"Flash"</h2>
      <span class="note">
        "Kept in a cut. A dashed place has a write waiting in the cache, and a dotted one an erase."
      </span>
    </div>
    <h3 class="overline">"Stored settings"</h3>
    <dl class="settings">
      for setting, name in bench.script.names key setting {
        <StoredSetting setting={setting} name={name}/>
      }
    </dl>
    <h3 class="overline">"Journal"</h3>
    <div class="journal">
      for at, page in @flash.journal key at { <JournalPage at={at} page={page}/> }
    </div>
  </section>
}

view StoredSetting(setting: Setting, name: Str) {
  live value = @flash.settings[setting]
  live shown = stored_text(@value, setting, bench.terminal)

  <div
    class="place"
    class.torn={bench.terminal.is_torn(setting, @value)}
    class.wrong={bench.wrong_settings.any(wrong => wrong.setting == setting)}
    class.fresh={@value != @earlier_flash.settings[setting]}
    class.awaited={@cache.any(write => write is :setting(target, _) and target == setting)}
  >
    <dt>{name}</dt>
    <dd class.long={@shown.size > max_large_digits}>{@shown}</dd>
  </div>
}

view JournalPage(at: Size, page: Page) {
  live update = bench.terminal.served[at]

  <div class="page">
    <h4>
      "Page {at + 1} "
      if @update < bench.terminal.acknowledged {
        <span class="badge success" data-tip="The host has been told that this update is saved.">
          "acknowledged"
        </span>
      }
    </h4>
    <p class="note serves">"Serves update {@update + 1}"</p>
    <ol class="bare">
      // Slots that the update has no use for stay erased, and aren't drawn.
      for slot in 0..bench.script.updates[@update].changes.size {
        <JournalCell page={at} slot={slot} cell={page.cells[slot]} purpose="record"/>
      }
      <JournalCell
        page={at}
        slot={commit_slot}
        cell={page.cells[commit_slot]}
        purpose="commit mark"
      />
      <JournalCell page={at} slot={close_slot} cell={page.cells[close_slot]} purpose="close mark"/>
    </ol>
  </div>
}

view JournalCell(page: Size, slot: Slot, cell: Cell, purpose: Str) {
  <li
    class="place"
    class.blank={cell == erased}
    class.torn={cell.is_torn()}
    class.fresh={cell != @earlier_flash.journal[page].cells[slot]}
    class.awaited={@cache.any(
      write => write is :journal(its_page, its_slot, _) and its_page == page and its_slot == slot
    )}
    class.erasing={@cache.any(
      write => write is :erase(its_page, its_slot, _) and its_page == page and its_slot == slot
    )}
  >
    <span class="meaning">
      match cell.read() {
        some(:record(record)) => <span>"{bench.script.names[record.setting]} "</span><span>
          {change_text(record, bench.script)}
        </span>
        some(:commit) => <b>"COMMIT"</b>
        some(:close) => <b>"CLOSE"</b>
        none => if cell == erased { "no {purpose}" } else { "torn {purpose}" }
      }
    </span>
    <span
      class="bytes"
      data-tip="Tag, old value, new value, and the count of zero bits in those three"
    >
      {hex_fields(cell)}
    </span>
  </li>
}

fn hex_fields(cell: Cell) -> Text {
  bytes = cell.bytes().map(byte => Int(byte).hex(2).upper_ascii())
  "{bytes[0]} {bytes[1..5].join("")} {bytes[5..9].join("")} {bytes[9]}"
}
