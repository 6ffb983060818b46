// What the page says of a sweep: the names of its points, its notes and its recipes.
import ./device { Fate, Write }
import ./history { Outage, frames_from }
import ./luck { luck_in }
import ./narration { caption }
import ./procedure { Flush, JournalSize, Procedure }
import ./script { Script }
import ./terminal { Terminal }
import ./wording { flushed, journal_text, write_text }

// A longer list of writes is only counted, but erases are always named.
const max_named = 4

// The name of each cut point in a script, which is that of the step before it.
pub fn point_names(script: Script, procedure: Procedure) -> List<Text> {
  frames = frames_from(Terminal(script, procedure))
  List.filled_by(frames.size, steps => {
    if steps == 0 { "The start" } else { caption(frames[steps - 1]).title }
  })
}

// The note for a flush that the sweep has skipped alone, without finding a failure.
pub fn spare_text(flush: Flush, journal: JournalSize, script: Script) -> Text {
  "Skipping the flush after {flushed(flush)}, and no other, breaks no rule in this script with {journal_text(journal).lower_ascii()}. {why_spare(script)}"
}

fn why_spare(script: Script) -> Text {
  match luck_in(script) {
    some(:untearable_value(setting)) => "That may be luck, since {script.names[setting]} has a value that a tear can't harm. Try values below 0xFFFF0000."
    some(:repeated_value(setting)) => "That may be luck, since {script.names[setting]} has the same value twice. Try values that all differ."
    none => "Recovery makes up for it."
  }
}

// How to cause a failure, as what each cut does to the writes that it catches.
pub fn recipe_text(outages: [Outage], script: Script) -> Text {
  var sentences = List<Text>()
  for at, outage in outages {
    if at > 0 {
      sentences.push("Then cut after recovery step {outage.steps}.")
    } else if outage.caught.is_empty() {
      sentences.push("No writes are waiting.")
    }

    for (verb, fate) in [("Lose", Fate.lost), ("Tear", Fate.torn), ("Land", Fate.landed)] {
      writes = outage.caught.filter(caught => caught.1 == fate).map(caught => caught.0)
      if not writes.is_empty() { sentences.push("{verb} {list_text(writes, script)}.") }
    }
  }

  sentences.join(" ")
}

// No write is made while an erase is waiting, so the erases come last.
fn list_text(waiting: [Write], script: Script) -> Text {
  write_count = waiting.count(write => write is not :erase(_, _, _))
  names = waiting.map(write => write_text(write, script))
  if write_count <= max_named { return names.join(", ") }
  (["{write_count} writes"] + names[write_count..]).join(", ")
}
