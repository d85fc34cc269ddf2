test "a message says what's wrong, and where" {
  conflict = WriteError.conflict(Conflict { character: 0xE9, first_glyph: 3, second_glyph: 4 })
  expect conflict.message() == "U+00E9 is assigned both glyph 3 and glyph 4"
  expect WriteError.beyond_unicode(0x11_0000).message() == "U+110000 is beyond the end of Unicode"
  expect WriteError.overflow(65_536).message()
    == "the format 4 subtable needs 65536 bytes, and can have only 65535"
  expect ReadError { reason: :odd_size, offset: 26 }.message()
    == "at byte 26: this count of bytes is odd"
}

test "each reason has a message of its own" {
  messages = Reason.all.map(reason => ReadError { reason, offset: 0 }.message())
  expect Set.of(messages).size == Reason.all.size
}
