// Every script that has been written in this browser, finished or not. Each draft has an id of its
// own, so no other draft or tab can write over it.
import json { Json }
import page
import storage
import ./examples { Example }
import ./wording { script_label }

pub data Kept { key id: Text, label: Text, text: Text }

// Each text by its id, in the order that they were begun.
data Saved { texts: Map<Text, Text> = Map() }
Saved is Json

live saved = storage.slot("shelf", Saved {})

// The newest is first. They're numbered, since versions of a script often share a title.
pub live scripts = numbered(@saved.value.texts).reversed()

fn numbered(texts: Map<Text, Text>) -> List<Kept> {
  var listed = List<Kept>()
  for id, text in texts {
    listed.push(Kept { id, label: "{listed.size + 1}. {script_label(text)}", text })
  }

  listed
}

pub fn keep_draft(id: Str, text: Str) { @saved.change(it => it.texts[id] = text) }

// Does nothing if the editor already offers this text.
pub fn keep_copy(text: Str) {
  if Example.all.any(example => example.text == text) { return }
  if not @saved.value.texts.any((_, kept) => kept == text) { keep_draft(page.uuid(), text) }
}

pub fn delete(id: Str) {
  @saved.change(it => it.texts.retain((other, _) => other != id))
}
