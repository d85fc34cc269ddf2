test "a message says what's wrong, and where" {
  conflict = WriteError.conflict(Conflict { character: 0xE9, first_glyph: 3, second_glyph: 4 })
  expect conflict.message() == "U+00E9 is assigned both glyph 3 and glyph 4"
  expect WriteError.beyond_unicode(0x11_0000).message() == "U+110000 is beyond the end of Unicode"
  expect WriteError.overflow(65_536).message()
    == "the format 4 subtable needs 65536 bytes, and can have only 65535"
  expect ReadError { reason: :odd_size, offset: 26 }.message()
    == "at byte 26: this count of bytes is odd"
}

test "a message about a sequence has its base and its selector" {
  expect WriteError.not_a_selector(Sequence { base: 0x41, selector: 0x301, glyph: 5 }).message()
    == "U+0041 U+0301 doesn't end with a variation selector"
  beyond = Sequence { base: 0x11_0000, selector: 0xFE00, glyph: 5 }
  expect WriteError.base_beyond_unicode(beyond).message()
    == "U+110000 U+FE00 has a base beyond the end of Unicode"
  conflict = SequenceConflict { base: 0x845B, selector: 0xE_0100, first_glyph: 11, second_glyph: 0 }
  expect WriteError.sequence_conflict(conflict).message()
    == "U+845B U+E0100 is assigned both glyph 11 and glyph 0"
}

test "each reason has a message of its own" {
  messages = Reason.all.map(reason => ReadError { reason, offset: 0 }.message())
  expect Set.of(messages).size == Reason.all.size
}
