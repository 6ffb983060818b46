// Says what a step or a cut does, and why.
import ./device { Fate, Page, Slot, close_slot, commit_slot }
import ./history { Outage }
import ./procedure { Flush }
import ./recovery { Recovery, remedy_for, restored_value, trusted_records }
import ./terminal { Terminal }
import ./wording { assignment_text, cell_name, count_text, flushed, stored_text, value_text }
import ./writer { Writer }

// The timeline and the listing draw each kind of step in their own way.
pub type Kind = think | write | erase | flush | skipped | answer

pub data Caption { kind: Kind, title: Text, detail: Text }

// The caption of the step that `terminal` is about to take, which it must have.
pub fn caption(terminal: Terminal) -> Caption {
  match terminal.memory {
    :writing(writer) => writing(terminal, writer)
    :recovering(recovery) => recovering(terminal, recovery)
  }
}

fn writing(terminal: Terminal, writer: Writer) -> Caption {
  (names, number) = (terminal.script.names, terminal.upcoming() + 1)
  match writer.next else :receive {
    :receive => Caption {
      kind: :think,
      title: "Receive update {number}",
      detail: "The host sends “{terminal.script.updates[terminal.upcoming()].title}”. The firmware reads each old value into RAM, beside the new one.",
    }
    :erase_record(slot) => erasing(terminal, writer, slot)
    :erase_commit => erasing(terminal, writer, commit_slot)
    :erase_close => erasing(terminal, writer, close_slot)
    :flush_erased_close => Caption {
      kind: :flush,
      title: "Flush the erased close mark",
      detail: "The firmware waits for {count_text(terminal.device.cache)} to reach flash. Page {terminal.current_page() + 1} is now blank, and passes to update {number}.",
    }
    :journal(at) => {
      record = writer.records[at]
      before = value_text(record.before, record.setting, terminal.script)
      after = value_text(record.after, record.setting, terminal.script)
      Caption {
        kind: :write,
        title: "Journal {names[record.setting]}",
        detail: "The record has the old value, {before}, and the new one, {after}, so that recovery can go either way. For now it's only in the cache.",
      }
    }
    :commit => Caption {
      kind: :write,
      title: "Write the commit mark",
      detail: "The mark says that the page's records are complete. Once it's in flash, recovery will redo this update. Until then, it will undo it.",
    }
    :acknowledge => Caption {
      kind: :answer,
      title: "Acknowledge update {number}",
      detail: "The host is told that the update is saved, and won't send it again. From here on, it has to survive any cut.",
    }
    :store(at) => {
      record = writer.records[at]
      Caption {
        kind: :write,
        title: "Store {assignment_text(record.setting, record.after, terminal.script)}",
        detail: "This overwrites the setting in place. A cut could leave the old value, the new one or garbage, and only the journal can put that right.",
      }
    }
    :close => closing()
    :flush(flush) => flushing(terminal, flush, terminal.procedure.skips(flush))
  }
}

fn erasing(terminal: Terminal, writer: Writer, slot: Slot) -> Caption {
  page = terminal.current_page()
  earlier = terminal.served[page] + 1
  Caption {
    kind: :erase,
    title: "Erase the {cell_name(slot, writer.stale_setting(slot), terminal.script)}",
    detail: if slot == close_slot {
      "Once this mark is gone, recovery will act on whatever is left of update {earlier} on page {page + 1}. So the other erases had better reach flash first."
    } else if slot == commit_slot {
      "Without this mark, update {earlier} looks as if it never happened. Only the close mark on page {page + 1} keeps recovery from undoing it."
    } else {
      "Update {earlier} wrote it on page {page + 1}, which has to be blank before it's reused. The erase waits in the cache, so a cut could leave the cell whole, torn or blank."
    },
  }
}

fn recovering(terminal: Terminal, recovery: Recovery) -> Caption {
  (page, number) = (terminal.device.flash.journal[recovery.page], recovery.page + 1)
  match recovery.next else panic("recovery is finished") {
    :inspect => inspecting(page, number)
    :read => reading(page)
    :decide => deciding(page)
    :restore(at) => restoring(terminal, recovery, at)
    :flush_restored => flushing(terminal, :restored, terminal.procedure.skips(:restored))
    :close => closing()
    :flush_close => flushing(terminal, :close, false)
  }
}

fn inspecting(page: Page, number: Int) -> Caption {
  (state, detail) = if page.is_closed() {
    (
      "closed",
      "It has a whole close mark, so recovery takes it that its update needs no more work.",
    )
  } else if page.is_blank() {
    ("blank", "Nothing is written on it, so there's nothing to redo or undo.")
  } else {
    ("open", "It has been written to, but has no whole close mark. Its update may be unfinished.")
  }

  Caption { kind: :think, title: "Page {number} is {state}", detail }
}

fn reading(page: Page) -> Caption {
  whole = trusted_records(page).size.with_noun("whole record", "whole records")
  torn = page.cells.count(cell => cell.is_torn())
  Caption {
    kind: :think,
    title: "Check each record",
    detail: if torn == 0 {
      "Each ends with a count of its zero bits. Recovery finds {whole}, and nothing half-written."
    } else {
      "Each ends with a count of its zero bits. Recovery finds {whole}, and ignores {torn} whose count is wrong."
    },
  }
}

fn deciding(page: Page) -> Caption {
  (title, detail) = match remedy_for(page) {
    :redo => (
      "Commit mark found: redo",
      "The host may have been told that this update is saved, so every new value is written again.",
    )
    :undo => (
      "No commit mark: undo",
      "With no whole mark, recovery takes it that the host was promised nothing, and puts every old value back.",
    )
  }

  Caption { kind: :think, title, detail }
}

fn restoring(terminal: Terminal, recovery: Recovery, at: Size) -> Caption {
  record = recovery.records[at]
  remedy = recovery.decided_remedy()
  (verb, age) = if remedy == :redo { ("Redo", "new") } else { ("Undo", "old") }
  (found, wanted) = (terminal.device.read(record.setting), restored_value(record, remedy))
  Caption {
    kind: :write,
    title: "{verb} {assignment_text(record.setting, wanted, terminal.script)}",
    detail: if found == wanted {
      "Storage has that value already. Writing it again does no harm, which is why recovery can start over as often as it has to."
    } else {
      "Storage has {stored_text(found, record.setting, terminal)}. The record's {age} value replaces it, by way of the cache."
    },
  }
}

fn closing() -> Caption {
  Caption {
    kind: :write,
    title: "Write the close mark",
    detail: "Once this is in flash, recovery will pass over the page. So the settings had better get there first.",
  }
}

fn flushing(terminal: Terminal, flush: Flush, is_skipped: Bool) -> Caption {
  writes = count_text(terminal.device.cache)
  if is_skipped {
    return Caption {
      kind: :skipped,
      title: "Skip flushing {flushed(flush)}",
      detail: "The firmware carries on, with {writes} still in the cache. Whatever it writes next may reach flash first.",
    }
  }

  Caption {
    kind: :flush,
    title: "Flush {flushed(flush)}",
    detail: "The firmware waits for {writes} to reach flash. {what_it_secures(flush)}",
  }
}

table what_it_secures(flush: Flush) -> Str {
  :records  => "No setting or mark can now get there ahead of the records."
  :commit   => "This is the moment at which the update happens."
  :settings => "Storage now has the new values."
  :close    => "The next boot has no work to do on this page."
  :restored => "The page can now be closed safely."
  :erased   => "The page has nothing left to redo or undo, so its close mark can go."
}

pub fn damage_text(outage: Outage) -> Text {
  if outage.caught.is_empty() { return "The cache was empty, so flash is as it was." }
  tallies = Fate.all.filter_map(fate => {
    count = outage.caught.count(caught => caught.1 == fate)
    if count == 0 { none } else { "{count} {fate.name}" }
  })

  "The cut caught {count_text(outage.caught.map(caught => caught.0))} in the cache: {tallies.join(", ")}."
}
