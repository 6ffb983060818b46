// Reads a script from text such as this.
//
//     key_slot = 1
//     key_check = 0xFB5
//
//     update Rotate the PIN key
//       key_slot = 2
//       key_check = 7733
import ./cell { Setting, max_settings }
import ./script { Change, Script, Update, Values, max_changes, max_updates }

const max_hex_digits = 8
const max_name_size = 16
const max_title_length = 40

// `line` counts from 1.
pub data Mistake { line: Size, message: Text }

type Reader {
  names: List<Text> = [],
  hex_settings: List<Setting> = [],
  initial: Values = [0; max_settings],
  updates: List<Update> = [],
  line: Size = 1,
  // Where the latest update began.
  update_line: Size = 1,
}
  claim @updates.size <= max_updates

pub fn parse(text: Str) -> Script fails Mistake {
  claim never panics

  var reader = Reader {}
  for index, line in text.lines() {
    statement = without_comment(line)
    if statement.is_empty() { continue }
    reader.line = index + 1
    if title_in(statement) is some(title) {
      reader.begin_update(title)
    } else {
      reader.assign(statement)
    }
  }

  reader.finish()
}

pub fn mistake_in(text: Str) -> Mistake? {
  _ = parse(text) catch mistake { return mistake }
  none
}

// A # starts a comment, unless it's in a title and has a digit straight after it.
pub fn without_comment(line: Str) -> Str {
  has_title = title_in(line) is not none
  for at, byte in line.bytes {
    if byte != '#' { continue }
    is_title_number = has_title and line.bytes.get(at + 1) is some('0'..='9')
    if not is_title_number { return line[..at].trim() }
  }

  line.trim()
}

// A title is what follows the word "update", and a space sets it apart. A line such as "update = 3"
// is about a setting, and has none.
fn title_in(line: Str) -> Str? {
  rest = try line.trim().strip_prefix("update")
  is_whole_word = rest.is_empty() or rest[0].is_space()
  if is_whole_word and not rest.trim().starts_with("=") { rest.trim() } else { none }
}

fn Reader.begin_update(edit self, title: Str) fails Mistake {
  @end_update()
  if @names.is_empty() {
    fail @mistake("List the settings first, as in “key_slot = 1”.")
  }

  if @updates.size == max_updates { fail @mistake("A script has up to {max_updates} updates.") }

  if title.is_empty() {
    fail @mistake("Give the update a title, as in “update Rotate the key”.")
  }

  if title.char_count() > max_title_length {
    fail @mistake("Keep the title to {max_title_length} characters.")
  }

  @updates.push(Update(title))
  @update_line = @line
}

fn Reader.end_update(self) fails Mistake {
  if @updates.last() is some(update) and update.changes.is_empty() {
    fail Mistake { line: @update_line, message: "“{update.title}” doesn't change any setting." }
  }
}

fn Reader.assign(edit self, statement: Str) fails Mistake {
  (name, some(written)) =
    statement.cut('=') else fail @mistake("Write “name = number”, or “update” and a title.")

  if not is_name(name.trim()) {
    fail @mistake("A name is 1 to {max_name_size} letters, digits or underscores.")
  }

  value = parse_value(written.trim())
    else fail @mistake("A value is a whole number that fits in 32 bits, such as 4021 or 0xFB5.")

  if @updates.is_empty() {
    @declare(name.trim(), value, hex_digits_in(written.trim()) is not none)
  } else {
    @change(name.trim(), value)
  }
}

fn Reader.declare(edit self, name: Str, value: u32, is_hex: Bool) fails Mistake {
  if @position_of(name) is not none { fail @mistake("{name} is listed twice.") }
  if @names.size == max_settings {
    fail @mistake("Storage has room for {max_settings} settings.")
  }

  @initial[@names.size] = value
  if is_hex { @hex_settings.push(@names.size) }
  @names.push(name)
}

fn Reader.change(edit self, name: Str, value: u32) fails Mistake {
  setting = @position_of(name) else fail @mistake("{name} isn't one of the settings at the top.")

  latest = @updates.size - 1
  @updates[latest].add(Change { setting, value }) catch refusal {
    fail @mistake(match refusal {
      :changed_twice => "This update already changes {name}."
      :too_many_changes => "A journal page has room for {max_changes} changes."
    })
  }
}

fn Reader.finish(self) -> Script fails Mistake {
  @end_update()
  if @updates.is_empty() {
    fail @mistake("Add an update, as in “update Rotate the key”.")
  }

  Script(@names, @hex_settings, @initial, @updates)
}

fn Reader.position_of(self, name: Str) -> Setting? {
  Setting.of(try @names.find_where(other => other == name))
}

fn Reader.mistake(self, message: Str) -> Mistake { Mistake { line: @line, message } }

fn is_name(text: Str) -> Bool {
  1 <= text.size <= max_name_size
    and text.bytes.all(byte => byte is 'a'..='z' | 'A'..='Z' | '0'..='9' | '_')
}

fn parse_value(written: Str) -> u32? {
  digits = hex_digits_in(written) else return u32.of(try written.parse_digits(10))
  if digits.size <= max_hex_digits { u32.of(try digits.parse_digits(16)) } else { none }
}

fn hex_digits_in(written: Str) -> Str? {
  written.strip_prefix("0x") else written.strip_prefix("0X")
}

// Every 32-bit number can be written in decimal, and no other whole number can.
pub proof fn decimal_values_are_read_exactly(number: Int) {
  require 0 <= number <= Int.max_value()
  claim parse_value("{number}") == u32.of(number)
}
