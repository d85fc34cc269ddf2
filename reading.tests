// Which of a table's subtables are read, and which tables are refused.

import ./cmap { CharacterMap, write }
import ./directory { Encoding, Record }
import ./errors { ReadError, Reason }
import ./flaws { Flaw }
import ./format12
import ./format4
import ./opentype
import ./samples { assign, encoding, hex, sequence, table_of, three_defaults }

test "lookups use a full-range subtable if there is one, and else prefer Windows's" {
  unicode = (encoding(0, 3), format4.write([1]))
  windows = (encoding(3, 1), format4.write([2]))
  expect CharacterMap.read(table_of([unicode, windows])).glyph(0) == 2

  full_range = (each(encoding(0, 0), encoding(0, 4), encoding(3, 10)), format12.write([3]))
  expect CharacterMap.read(table_of([unicode, full_range, windows])).glyph(0) == 3
}

test "of any two encodings, lookups use the preferred one, unless only the other is full-range" {
  order = [(3, 10), (0, 4), (3, 1), (0, 3), (0, 2), (0, 1), (0, 0)].map(
    ids => encoding(u16(ids.0), u16(ids.1))
  )
  for rank, better in order {
    for worse in order[rank + 1..] {
      for (better_subtable, worse_subtable, glyph) in [
        (format4.write([1]), format4.write([2]), 1),
        (format12.write([1]), format12.write([2]), 1),
        (format12.write([1]), format4.write([2]), 1),
        (format4.write([1]), format12.write([2]), 2),
      ] {
        parts = [(better, better_subtable), (worse, worse_subtable)]
        expect CharacterMap.read(table_of(parts)).glyph(0) == glyph
        expect CharacterMap.read(table_of(parts.reversed())).glyph(0) == glyph
      }
    }
  }
}

test "encodings that have neither Unicode's characters nor sequences are skipped and listed" {
  sequences = (encoding(0, 5), hex("000e 0000000a 00000000"))
  unknown = (encoding(0, 7), hex("000e"))
  mac = (encoding(1, 0), hex("0006 000a 0000 0000 0000"))
  windows = (encoding(3, 1), format4.write([1]))
  map = CharacterMap.read(table_of([sequences, unknown, mac, windows]))
  expect map.skipped_encodings() == [encoding(0, 7), encoding(1, 0)]
}

test "a default sequence has the main subtable's glyph" {
  map = CharacterMap.read(table_of([
    (encoding(0, 4), format12.write([1, 0, 3])),
    three_defaults(),
    (encoding(3, 1), format4.write([4, 5, 6])),
  ]))

  expect [0, 1, 2].map(base => map.sequence_glyph(u32(base), 0xFE00)) == [1, 0, 3]
  expect map.sequences() == [sequence(0, 0xFE00, 1), sequence(2, 0xFE00, 3)]
  expect map.flaws() == [Flaw { kind: :base_without_drawing, offset: 28 + 40 + 25 }]
}

test "(0, 5) needs one place, format 14 and a Unicode subtable beside it" {
  windows = (encoding(3, 1), format4.write([1]))
  (parts, reason, offset) = each<(List<(Encoding, List<u8>)>, Reason, Int)>(
    ([three_defaults(), three_defaults(), windows], Reason.duplicate_encoding, 12),
    ([(encoding(0, 5), windows.1), windows], Reason.not_format14, 20),
    ([(encoding(0, 3), three_defaults().1), windows], Reason.unsupported_format, 20),
    ([windows, (encoding(0, 5), hex(""))], Reason.truncated, 52),
    ([three_defaults()], Reason.no_unicode_subtable, 0),
  )

  expect CharacterMap.read(table_of(parts)) fails ReadError { reason, offset }
}

test "a table that can't be read in full is refused" {
  windows = (encoding(3, 1), format4.write([1]))
  format6 = (encoding(0, 3), hex("0006 000a 0000 0000 0000"))
  expect CharacterMap.read(hex("0001 0000")) fails ReadError { reason: :unknown_version, offset: 0 }
  expect CharacterMap.read(table_of([(encoding(3, 0), format4.write([1]))])) fails ReadError {
    reason: :no_unicode_subtable,
    offset: 0,
  }

  expect CharacterMap.read(table_of([windows, windows])) fails ReadError {
    reason: :duplicate_encoding,
    offset: 12,
  }

  expect CharacterMap.read(table_of([format6, windows])) fails ReadError {
    reason: :unsupported_format,
    offset: 20,
  }
}

test "a record may repeat, and a skipped one may lead anywhere" {
  windows = Record { encoding: encoding(3, 1), offset: 36 }
  symbol = Record { encoding: encoding(3, 0), offset: 0xFFFF_FFFF }
  table = directory.write([windows, symbol, windows, Record { ..symbol, offset: 1 }])
  map = CharacterMap.read(table + format4.write([1]))
  expect map.assignments() == [assign(0, 1)] and map.disagreements() == []
}

test "a table that's cut short anywhere is refused, with the start of the part that's cut" {
  // The last character decides which format comes at the end.
  table = write([assign(65, 9), assign(66, 7), assign(67, 5), assign(each(0x100, 0x1_0000), 1)])

  // The directory is read first, and then the last subtable, which is the preferred one.
  count = opentype.record_count(table)
  for size in 0..table.size {
    offset = if size < 4 + 8 * count { 0 } else { opentype.offset_of(table, count - 1) }
    expect CharacterMap.read(table[..size]) fails ReadError { reason: :truncated, offset }
  }
}
