// Every script that has been written in this browser, finished or not, and the one last used.
// They're in IndexedDB, since a killed browser can lose a minute of what's saved in localStorage.
import crc
import json { Json }
import page
import storage
import ./examples { Example }
import ./parser { mistake_in }
import ./wording { script_label }

pub data Kept { key id: Text, label: Text, text: Text }

// Each draft has an id of its own, so no other draft or tab can write over it. `place` gives the
// order that they were begun in. A deleted one stays with no text, so it isn't carried over again.
data Draft { place: Int, text: Text? }
Draft is Json

live drafts = storage.records<Draft>("scripts")
live chosen = storage.records<Text>("chosen")

pub live is_loading = @drafts.is_loading or @chosen.is_loading
live last_used = @chosen.all.get("script")

// The newest is first. They're numbered, since versions of a script often share a title.
pub live scripts = numbered(@drafts.all).reversed()

fn numbered(by_id: Map<Text, Draft>) -> List<Kept> {
  var listed = List<Kept>()
  for (_, id) in by_id.map((id, draft) => (draft.place, id)).sorted() {
    text = by_id.get(id)?.text else continue
    listed.push(Kept { id, label: "{listed.size + 1}. {script_label(text)}", text })
  }

  listed
}

// Call this once, when the shelf has loaded. It returns the script that was last used, unless that
// can no longer be read. Either way that script is listed, so it can be had from the editor.
pub fn open() -> Text? {
  carry_over()
  text = try @last_used
  keep_copy(text)
  if mistake_in(text) is none { text } else { none }
}

pub fn keep_draft(id: Str, text: Str) {
  place = @drafts.all.get(id)?.place else next_place()
  @drafts.set(id, Draft { place, text })
}

fn next_place() -> Int {
  1 + (@drafts.all.map((_, draft) => draft.place).max() else 0)
}

// Does nothing if the editor already offers this text.
fn keep_copy(text: Str) {
  if Example.all.any(example => example.text == text) { return }
  if not @drafts.all.any((_, draft) => draft.text == text) { keep_draft(page.uuid(), text) }
}

// It may have been deleted while the editor still had it open.
pub fn keep_as_used(text: Str) {
  keep_copy(text)
  @chosen.set("script", text)
}

pub fn delete(id: Str) { @drafts.change(id, draft => draft.text = none) }

// Earlier versions of the page used slots in localStorage. They kept each text by its id, in the
// order that they were begun.
data Saved { texts: Map<Text, Text> = Map() }
Saved is Json

live old_shelf = storage.slot("shelf", Saved {})
live old_last_used = storage.slot("script", Text(""))

// The slots are only read, since a crash could undo emptying them. A tab that still has an earlier
// version open may go on with its draft, so each text of a draft is carried over as its own script.
fn carry_over() {
  for draft_id, text in @old_shelf.value.texts {
    id = "{draft_id}-{crc.crc32(0, text)}"
    if not @drafts.all.has(id) { keep_draft(id, text) }
  }

  if @last_used is none and @old_last_used.found is some(text) { keep_as_used(text) }
}
