// One cell of the journal, as the bits that flash holds.
//
// Erased flash is all ones, and writing turns some of them to zeros. So a write that's cut short
// can only leave too few zeros. Each cell ends with a count of the zeros before it (a Berger code).
// A cut makes the real count smaller or the written one larger, and the two never agree again. A
// CRC would let a few torn cells through by chance.

pub const max_settings = 8

const commit_tag: u8 = 0xC0
const close_tag: u8 = 0xD0
const erased_byte: u8 = 0xFF
const erased_word: u32 = 0xFFFF_FFFF

// A setting's position in storage.
pub type Setting = Int where 0 <= it < max_settings

// What an update does to one setting. Either value is enough to put the setting right.
pub data Record { setting: Setting, before: u32, after: u32 }

// A cell holds a record or a mark. A commit mark says that an update is to be kept, and a close
// mark that it needs no more work.
pub type Content = record(Record) | commit | close

pub data Cell { tag: u8, before: u32, after: u32, check: u8 }

pub const erased = Cell {
  tag: erased_byte,
  before: erased_word,
  after: erased_word,
  check: erased_byte,
}

// The bits that a cut halfway through a write never reaches, and the only ones that a cut halfway
// through an erase does.
const second_half = Cell { tag: 0, before: 0, after: erased_word, check: erased_byte }

pub fn Cell.of(content: Content) -> Cell {
  claim result.read() == content

  (tag, before, after) = match content {
    :record(record) => (u8(record.setting), record.before, record.after)
    :commit => (commit_tag, u32(0), u32(0))
    :close => (close_tag, u32(0), u32(0))
  }

  Cell { tag, before, after, check: u8(count_zeros(tag, before, after)) }
}

// What's left of a record or a mark when the power goes halfway through writing it.
pub fn Cell.torn(content: Content) -> Cell {
  claim is_half_written(result, content) and result.read() is none

  Cell.of(content).with_unwritten(second_half)
}

// What's left of a cell when the power goes halfway through erasing it.
pub fn Cell.half_erased(self) -> Cell {
  claim result.read() is none
  claim if self == erased { result == erased }
  claim if @read() is not none { result.is_torn() }

  @with_unwritten(second_half)
}

// The only way to get a record or a mark from a cell. It's none if the cell is erased or torn.
pub fn Cell.read(self) -> Content? {
  if @check != count_zeros(@tag, @before, @after) { return none }
  if @tag == commit_tag { return :commit }
  if @tag == close_tag { return :close }
  :record(Record { setting: try Setting.of(@tag), before: @before, after: @after })
}

pub fn Cell.is_torn(self) -> Bool { self != erased and @read() is none }

// The bytes in the order that they're written, with each number's low byte first.
pub fn Cell.bytes(self) -> List<u8> {
  var bytes: List<u8> = [@tag]
  bytes.put_le32(@before)
  bytes.put_le32(@after)
  bytes.push(@check)
  bytes
}

// Leaves a one wherever `unwritten` has one.
fn Cell.with_unwritten(self, unwritten: Cell) -> Cell {
  Cell {
    tag: @tag | unwritten.tag,
    before: @before | unwritten.before,
    after: @after | unwritten.after,
    check: @check | unwritten.check,
  }
}

fn count_zeros(tag: u8, before: u32, after: u32) -> Int {
  zeros_in_byte(tag) + zeros_in_word(before) + zeros_in_word(after)
}

fn zeros_in_word(word: u32) -> Int {
  zeros_in_byte(u8.wrap(word))
    + zeros_in_byte(u8.wrap(word >> 8))
    + zeros_in_byte(u8.wrap(word >> 16))
    + zeros_in_byte(u8.wrap(word >> 24))
}

fn zeros_in_byte(byte: u8) -> Int { 8 - Int(byte.count_ones()) }

// The cell has all of the content's ones, and is still missing at least one of its zeros.
pub spec fn is_half_written(cell: Cell, content: Content) -> Bool {
  whole = Cell.of(content)
  cell != whole
    and (whole.tag | cell.tag) == cell.tag
    and (whole.before | cell.before) == cell.before
    and (whole.after | cell.after) == cell.after
    and (whole.check | cell.check) == cell.check
}

// A half-written record or mark is never trusted, whichever of its bits were left unwritten.
pub proof fn torn_cells_are_refused(cell: Cell, content: Content) {
  spec whole = Cell.of(content)
  claim if is_half_written(cell, content) { cell.read() is none }

  byte_loses_zeros(whole.tag, cell.tag)
  word_loses_zeros(whole.before, cell.before)
  word_loses_zeros(whole.after, cell.after)
}

proof fn word_loses_zeros(word: u32, unwritten: u32) {
  claim (word | unwritten) == word or zeros_in_word(word | unwritten) < zeros_in_word(word)

  // No byte gains a zero, and one that changes loses at least one.
  byte_loses_zeros(u8.wrap(word), u8.wrap(unwritten))
  byte_loses_zeros(u8.wrap(word >> 8), u8.wrap(unwritten >> 8))
  byte_loses_zeros(u8.wrap(word >> 16), u8.wrap(unwritten >> 16))
  byte_loses_zeros(u8.wrap(word >> 24), u8.wrap(unwritten >> 24))
}

proof fn byte_loses_zeros(byte: u8, unwritten: u8) {
  claim (byte | unwritten) == byte or zeros_in_byte(byte | unwritten) < zeros_in_byte(byte)
}
