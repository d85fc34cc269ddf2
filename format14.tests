import ./errors { Reason }
import ./opentype
import ./samples { Batch, hex, own_glyphs, sequence, sequences_from }

test "a subtable, worked by hand" {
  sequences = [
    sequence(1, 0xFE00, 5),
    sequence(2, 0xFE00, 6),
    sequence(3, 0xFE00, 9),
    sequence(4, 0xFE00, 8),
    sequence(0x10_FFFF, 0xE_01EF, 0xFFFF),
  ]

  expect write(sequences, [0, 5, 6, 7, 8]) == hex(
    "000e 0000003e 00000002  00fe00 00000020 0000002c  0e01ef 00000000 00000035"
      + "00000002 000001 01 000004 00"
      + "00000001 000003 0009"
      + "00000001 10ffff ffff"
  )
}

test "a range has at most 256 bases" {
  (count, ranges) = each(
    (256, "00000001 000000ff"),
    (257, "00000002 000000ff 00010000"),
    (512, "00000002 000000ff 000100ff"),
    (514, "00000003 000000ff 000100ff 00020001"),
  )

  subtable = write(List.filled_by(count, at => sequence(u32(at), 0xFE00, 7)), List.filled(600, 7))
  expect subtable[21..] == hex(ranges)
}

// Works out the least length from the rules alone.
fn least_length(sequences: [Sequence], glyphs: [u16]) -> Int {
  var length = 10
  for _, group in sequences.group_by(item => item.selector) {
    defaults =
      Set.of(group.filter(item => glyphs.get(item.base) == item.glyph).map(it => Int(it.base)))
    length += 11
    if defaults.size < group.size { length += 4 + 5 * (group.size - defaults.size) }
    if defaults.size > 0 { length += 4 }
    for first in defaults {
      if defaults.has(first - 1) { continue }

      var count = 1
      while defaults.has(first + count) { count += 1 }
      length += 4 * count.ceil_div(256)
    }
  }

  length
}

test "every sequence looks up its glyph, in the fewest bytes" (batches: List<Batch>) {
  glyphs = own_glyphs()
  sequences = sequence_list.arrange(sequences_from(batches))
  subtable = write(sequences, glyphs)
  expect subtable.size == least_length(sequences, glyphs)

  read_back = read(subtable, 0)
  assigned = Map.of(sequences, item => ((item.base, item.selector), item.glyph))
  for item in sequences {
    for base in [max(item.base, 1) - 1, item.base, item.base + 1] {
      for selector in [item.selector, item.selector + 1] {
        own_glyph = glyphs.get(base) else 0
        expected = assigned.get((base, selector)) else 0
        expect opentype.format14_glyph(subtable, base, selector, own_glyph) == expected
        expect read_back.glyph(base, selector, own_glyph) == expected
      }
    }
  }
}

// With one selector the lists can start at 0x15, and with two at 0x20.
fn subtable_with(selector_count: Int, rest: Str) -> List<u8> {
  body = hex(rest)
  hex("000e {(10 + body.size).hex(8)} {selector_count.hex(8)}") + body
}

test "lists may be shared, empty, missing or in any order, with spare bytes around them" {
  subtable = read(
    subtable_with(
      4,
      "00180b 00000000 00000000  00fe00 00000049 00000037  00fe01 00000049 00000045  0e01ef 00000045 00000037"
        + "ee  00000002 000040 0007 000043 0000  00000000  00000002 000041 01 10ff00 ff  ee",
    ),
    0,
  )

  for (selector, glyphs) in [
    (0x180B, [0, 0, 0, 0, 0]),
    (0xFE00, [7, 9, 9, 0, 9]),
    (0xFE01, [0, 9, 9, 0, 9]),
    (0xFE02, [0, 0, 0, 0, 0]),
    (0xE_01EF, [7, 0, 0, 0, 0]),
  ] {
    for at, base in [0x40, 0x41, 0x42, 0x43, 0x10_FFFF] {
      expect subtable.glyph(u32(base), u32(selector), 9) == glyphs[at]
    }
  }

  // Of the bases in the ranges, only U+0042 has a drawing.
  expect subtable.sequences(List.filled(0x42, u16(0)) + [9, 8]) == [
    sequence(0x40, 0xFE00, 7),
    sequence(0x40, 0xE_01EF, 7),
    sequence(0x42, 0xFE00, 9),
    sequence(0x42, 0xFE01, 9),
  ]

  // Only 24 bits are stored, and a lookup mustn't drop the rest.
  expect subtable.glyph(0x100_0041, 0xFE00, 9) == 0 and subtable.glyph(0x41, 0x100_FE00, 9) == 0
}

fn with_ranges(list: Str) -> List<u8> { subtable_with(1, "00fe00 00000015 00000000 {list}") }
fn with_mappings(list: Str) -> List<u8> { subtable_with(1, "00fe00 00000000 00000015 {list}") }

fn with_selectors(first: Str, second: Str) -> List<u8> {
  subtable_with(2, "{first} 00000000 00000000  {second} 00000000 00000000")
}

test "a damaged subtable is refused, with the place" {
  (subtable, reason, offset) = each(
    (hex("000c 0000000a 00000000"), Reason.not_format14, 0),
    (hex("000e 00000009 00000000"), Reason.truncated, 0),
    (hex("000e ffffffff 00000000"), Reason.truncated, 0),
    (subtable_with(each(1, 0xFFFF_FFFF), "00fe00 00000000 000000"), Reason.truncated, 0),
    (with_selectors("00fe00", "00fe10"), Reason.unknown_selector, 21),
    (with_selectors("00180e", "00fe00"), Reason.unknown_selector, 10),
    (with_selectors("00fe01", "00fe00"), Reason.not_ascending, 21),
    (with_selectors("00fe01", "00fe01"), Reason.not_ascending, 21),
    (subtable_with(1, "00fe00 00000014 00000000 00000000"), Reason.list_inside_records, 13),
    (subtable_with(1, "00fe00 00000000 00000001"), Reason.list_inside_records, 17),
    (subtable_with(1, "00fe00 ffffffff 00000000"), Reason.list_outside_subtable, 13),
    (with_ranges("000000"), Reason.list_outside_subtable, 13),
    (with_ranges("00000001 000041"), Reason.list_outside_subtable, 13),
    (with_ranges("40000000"), Reason.list_outside_subtable, 13),
    (with_mappings("00000001 000041 00"), Reason.list_outside_subtable, 17),
    (with_ranges("00000002 000042 00 000041 00"), Reason.not_ascending, 29),
    (with_ranges("00000002 000041 01 000042 00"), Reason.not_ascending, 29),
    (with_mappings("00000002 000042 0001 000041 0001"), Reason.not_ascending, 30),
    (with_mappings("00000002 000041 0001 000041 0001"), Reason.not_ascending, 30),
    (with_ranges("00000001 10ffff 01"), Reason.base_too_large, 25),
    (with_mappings("00000001 110000 0000"), Reason.base_too_large, 25),
  )

  // The bytes after a subtable aren't part of it.
  table = List.filled(100, u8(0)) + subtable + List.filled(100, u8(0))
  expect read(table, 100) fails ReadError { reason, offset: 100 + offset }
}

test "a base is refused exactly when it's in a range too, even with glyph 0" {
  base = each(2..12)
  subtable = subtable_with(
    1,
    "00fe00 00000015 00000021  00000002 000003 01 000007 02  00000002 000001 0005 {base.hex(6)} 0000",
  )

  if base is 3..=4 | 7..=9 {
    expect read(subtable, 0) fails ReadError { reason: :in_both_lists, offset: 42 }
  } else {
    expect read(subtable, 0).glyph(1, 0xFE00, 9) == 5
  }
}
