import codec

const sample = Content.record(Record { setting: 2, before: 1, after: 0x0103 })

// The tag has 7 zeros, the old value 31 and the new one 29, which makes 67, or 0x43.
expect codec.hex(Cell.of(sample).bytes()) == "02010000000301000043"
expect codec.hex(Cell.torn(sample).bytes()) == "0201000000ffffffffff"

test "an erased cell holds nothing, but isn't torn" {
  expect erased.read() is none and not erased.is_torn()
}

test "a whole record or mark reads back, and a torn one doesn't" (content: Content) {
  expect Cell.of(content).read() == content and not Cell.of(content).is_torn()
  expect Cell.torn(content).is_torn()
}

test "one unwritten bit is enough to refuse a record or a mark" (content: Content) {
  whole = Cell.of(content)
  nothing = Cell { tag: 0, before: 0, after: 0, check: 0 }
  for bit in 0..32 {
    (word, byte) = (u32(1) << bit, u8(1) << (bit % 8))
    for unwritten in [
      Cell { ..nothing, tag: byte },
      Cell { ..nothing, before: word },
      Cell { ..nothing, after: word },
      Cell { ..nothing, check: byte },
    ] {
      left = whole.with_unwritten(unwritten)
      expect left == whole or left.read() is none
    }
  }
}
