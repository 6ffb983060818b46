// Every script that has been written in this browser, finished or not, and the one last used.
// They're records, since a killed browser can lose a minute of what's saved in a slot.
import crc
import json { Json }
import page
import storage
import ./examples { Example }
import ./wording { script_label }

pub data Kept { key id: Text, label: Text, text: Text }

// Each draft has an id of its own, so no other draft or tab can write over it. `place` gives the
// order that they were begun in. A deleted one stays with no text, so it isn't carried over again.
data Entry { place: Int, text: Text? }
Entry is Json

live entries = storage.records<Entry>("scripts")
live chosen = storage.records<Text>("chosen")

pub live is_loading = @entries.is_loading or @chosen.is_loading
pub live last_used = @chosen.all.get("script")

// The newest is first. They're numbered, since versions of a script often share a title.
pub live scripts = numbered(@entries.all).reversed()

fn numbered(by_id: Map<Text, Entry>) -> List<Kept> {
  var listed = List<Kept>()
  for (_, id) in by_id.map((id, entry) => (entry.place, id)).sorted() {
    text = by_id.get(id)?.text else continue
    listed.push(Kept { id, label: "{listed.size + 1}. {script_label(text)}", text })
  }

  listed
}

pub fn keep_draft(id: Str, text: Str) {
  place = @entries.all.get(id)?.place else next_place()
  @entries.set(id, Entry { place, text })
}

fn next_place() -> Int {
  1 + (@entries.all.map((_, entry) => entry.place).max() else 0)
}

// Does nothing if the editor already offers this text.
pub fn keep_copy(text: Str) {
  if Example.all.any(example => example.text == text) { return }
  if not @entries.all.any((_, entry) => entry.text == text) { keep_draft(page.uuid(), text) }
}

// It may have been deleted while the editor still had it open.
pub fn keep_as_used(text: Str) {
  keep_copy(text)
  @chosen.set("script", text)
}

pub fn delete(id: Str) { @entries.change(id, entry => entry.text = none) }

// Earlier versions of the page kept each text by its id, in the order that they were begun.
data Saved { texts: Map<Text, Text> = Map() }
Saved is Json

live old_shelf = storage.slot("shelf", Saved {})
live old_last_used = storage.slot("script", Text(""))

// The slots are only read, since a crash could undo emptying them. A tab that still has an earlier
// version open may go on with its draft, so each text of a draft is carried over as its own script.
pub fn carry_over() {
  for draft_id, text in @old_shelf.value.texts {
    id = "{draft_id}-{crc.crc32(0, text)}"
    if not @entries.all.has(id) { keep_draft(id, text) }
  }

  if @last_used is none and @old_last_used.found is some(text) { keep_as_used(text) }
}
