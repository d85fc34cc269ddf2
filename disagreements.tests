// How a table's subtables are compared.

import ./cmap { CharacterMap, Disagreement }
import ./directory { Encoding, Record }
import ./format12
import ./format4
import ./samples { encoding, table_of }

type FewGlyphs = List<u16> where it.size <= 4 and it.all(glyph => glyph <= 2)

// Returns each disagreement's character, main glyph and other glyph.
fn disagreements_in(parts: [(Encoding, List<u8>)]) -> List<(u32, u16, u16)> {
  found = CharacterMap.read(table_of(parts)).disagreements()
  found.map(item => (item.character, item.main_glyph, item.other_glyph))
}

test "a wrong glyph disagrees, and so does a character that either subtable lacks" {
  sixteen_bit = (encoding(3, 1), format4.write([1, 2, 0, 4, 5]))
  full_range = (encoding(3, 10), format12.write([1, 9, 3, 4]))
  expect disagreements_in([sixteen_bit, full_range]) == [(1, 9, 2), (2, 3, 0), (4, 0, 5)]
}

test "above U+FFFF, only full-range subtables are compared" {
  main = (encoding(3, 10), format12.write(List.filled(0xFFFF, u16(0)) + [7, 8]))
  expect disagreements_in([(encoding(3, 1), format4.write([])), main]) == [(0xFFFF, 7, 0)]
  expect disagreements_in([(encoding(0, 4), format12.write([])), main])
    == [(0xFFFF, 7, 0), (0x1_0000, 8, 0)]
}

test "a disagreement names both encodings, and a shared subtable is reported once" {
  records = directory.write([
    Record { encoding: encoding(0, 3), offset: 36 },
    Record { encoding: encoding(0, 4), offset: 68 },
    Record { encoding: encoding(3, 1), offset: 36 },
    Record { encoding: encoding(3, 10), offset: 68 },
  ])

  table = records + format4.write([1]) + format12.write([2])
  expect CharacterMap.read(table).disagreements() == [
    Disagreement {
      character: 0,
      main_encoding: encoding(3, 10),
      main_glyph: 2,
      other_encoding: encoding(3, 1),
      other_glyph: 1,
    },
  ]
}

test "two copies of a subtable are both reported, since each needs mending" {
  found = CharacterMap.read(table_of([
    (encoding(0, 3), format4.write([1])),
    (encoding(3, 1), format4.write([1])),
    (encoding(3, 10), format12.write([2])),
  ])).disagreements()

  expect found.map(item => item.other_encoding) == [encoding(3, 1), encoding(0, 3)]
}

test "a report is in order of preference, and then of character" {
  found = CharacterMap.read(table_of([
    (encoding(0, 1), format4.write([1, 7, 8])),
    (encoding(0, 3), format12.write([1, 2, 3])),
    (encoding(0, 2), format12.write([4])),
    (encoding(3, 1), format4.write([1, 2, 9])),
  ])).disagreements()

  expect found.all(item => item.main_encoding == encoding(0, 3))
  expect found.map(item => (item.other_encoding, item.character)) == [
    (encoding(3, 1), 2),
    (encoding(0, 2), 0),
    (encoding(0, 2), 1),
    (encoding(0, 2), 2),
    (encoding(0, 1), 1),
    (encoding(0, 1), 2),
  ]
}

test "a character is reported exactly when some two subtables differ on it" (
  a: FewGlyphs,
  b: FewGlyphs,
  c: FewGlyphs,
) {
  found = disagreements_in([
    (encoding(0, 3), format4.write(a)),
    (encoding(0, 4), format12.write(b)),
    (encoding(3, 1), format4.write(c)),
  ])

  for character in 0..5 {
    glyphs = Set.of([a, b, c].map(list => list.get(character) else 0))
    expect found.any(item => item.0 == character) == (glyphs.size > 1)
  }
}
