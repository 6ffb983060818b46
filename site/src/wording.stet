// What the page calls values, writes and flushes.
import ./cell { Record, Setting }
import ./device { Slot, Write, commit_slot }
import ./parser { parse }
import ./procedure { Flush, JournalSize, Order, Procedure }
import ./script { Script }
import ./terminal { Terminal }
import ./verdict { FailureKind }

pub fn value_text(value: u32, setting: Setting, script: Script) -> Text {
  if script.hex_settings.has(setting) { hex_text(value) } else { "{value}" }
}

// For a value that was found in storage. A torn one is in hex, which shows its erased half.
pub fn stored_text(value: u32, setting: Setting, terminal: Terminal) -> Text {
  if terminal.is_torn(setting, value) {
    hex_text(value)
  } else {
    value_text(value, setting, terminal.script)
  }
}

fn hex_text(value: u32) -> Text { "0x{Int(value).hex(8).upper_ascii()}" }

pub fn change_text(record: Record, script: Script) -> Text {
  "{value_text(record.before, record.setting, script)} → {value_text(record.after, record.setting, script)}"
}

pub fn assignment_text(setting: Setting, value: u32, script: Script) -> Text {
  "{script.names[setting]} = {value_text(value, setting, script)}"
}

pub fn write_text(write: Write, script: Script) -> Text {
  match write {
    :setting(setting, value) => assignment_text(setting, value, script)
    :journal(_, _, :record(record)) => "{script.names[record.setting]} record"
    :journal(_, _, :commit) => "commit mark"
    :journal(_, _, :close) => "close mark"
    :erase(_, slot, setting) => "erase of {cell_name(slot, setting, script)}"
  }
}

// `setting` is the one whose record the cell holds, if it isn't a mark.
pub fn cell_name(slot: Slot, setting: Setting?, script: Script) -> Text {
  if setting is some(named) { return "{script.names[named]} record" }
  if slot == commit_slot { "commit mark" } else { "close mark" }
}

// Such as "1 write and 3 erases".
pub fn count_text(waiting: [Write]) -> Text {
  erase_count = waiting.count(write => write is :erase(_, _, _))
  writes = (waiting.size - erase_count).with_noun("write", "writes")
  erases = erase_count.with_noun("erase", "erases")
  if erase_count == 0 { return writes }
  if erase_count == waiting.size { erases } else { "{writes} and {erases}" }
}

pub fn destination_text(write: Write) -> Text {
  match write {
    :setting(_, _) => "settings"
    :journal(page, _, _) | :erase(page, _, _) => "page {page + 1}"
  }
}

pub table order_text(order: Order) -> Str {
  :mark_first  => "Mark, then store"
  :store_first => "Store, then mark"
}

pub table journal_text(journal: JournalSize) -> Str {
  :page_each => "A page for each update"
  :two_pages => "Two pages"
  :one_page  => "One page"
}

// The writes that a flush waits for.
pub table flushed(flush: Flush) -> Str {
  :records  => "the records"
  :commit   => "the commit mark"
  :settings => "the settings"
  :close    => "the close mark"
  :restored => "the restored settings"
  :erased   => "the erased records"
}

pub table failure_text(kind: FailureKind) -> Str {
  :lost                 => "An acknowledged update is lost"
  :lost_or_half_applied => "An update is lost or half applied"
  :half_applied         => "An update is half applied"
}

pub fn procedure_text(procedure: Procedure) -> Text {
  match procedure.skipped {
    [] => "Full procedure"
    [flush] => "Skip flushing {flushed(flush)}"
    else => "Your {procedure.skipped.size} skips together"
  }
}

pub fn script_label(text: Str) -> Text {
  script = parse(text) catch _ { return "Unfinished" }
  script.updates[0].title
}
