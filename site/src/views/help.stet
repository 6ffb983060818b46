// What the bench assumes of the hardware, and how to drive it from the keyboard.
import icons { Icon }
import widgets/dialog
import widgets/shortcuts
import ../keys

pub view HelpButton() {
  var is_open = false

  <button class="ghost" on.click={@is_open = true}><Icon name={icons.info}/>"How it works"</button>
  if @is_open {
    <dialog.Dialog aria-label="How it works" class="help" on.close={@is_open = false}>
      <h2 tabindex="-1" autofocus>"How it works"</h2>
      <Explanation/>
      <h3>"Keys"</h3>
      <shortcuts.Sheet commands={keys.commands}/>
      <footer><button on.click={@is_open = false}>"Close"</button></footer>
    </dialog.Dialog>
  }
}

view Explanation() {
  <h3>"The hardware"</h3>
  <p>
    "Every write goes to a volatile cache, and the chip moves them to flash in any order. Only a flush waits for them. "
    "So a cut may lose a waiting write, land it, or tear it and leave half of its bytes erased."
  </p>
  <h3>"The journal"</h3>
  <p>
    "Each update uses a page, with a record of the old and new value for each change, a commit mark and a close mark. "
    "Each of those is drawn as its bytes: a tag, the old value, the new value and a count of the zero bits in those three. "
    "A torn write has too few zeros, so its count never matches."
  </p>
  <h3>"Recovery"</h3>
  <p>
    "A page that isn't closed is redone if it has a commit mark, and undone if it hasn't. "
    "The mark is taken to mean that the page's records are all there. "
    "The page is closed last, so a recovery that's cut just runs again."
  </p>
  <h3>"Reusing a page"</h3>
  <p>
    "With one or two pages, updates take them in turn, and a used page is erased first. "
    "An erase waits in the cache like a write, and a torn one wipes only the second half of its cell. "
    "The close mark is erased last, once the other erases are flushed, because it's all that keeps recovery away from the old records. "
    "Without it, recovery would redo or undo whichever of them were left, and could leave half of an update that was finished long ago."
  </p>
  <h3>"The two orders"</h3>
  <p>
    "Marking first answers the host sooner, and an undo finds the old values still in place. "
    "Storing first gives an undo real work, and changes which flushes matter. Sweep both to compare them."
  </p>
}
