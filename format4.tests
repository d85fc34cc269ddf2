import ./errors { Reason }
import ./samples { Stretch, glyphs_from, hex, scattered }

fn expect_exact(glyphs: List<u16>, characters: [Int]) {
  subtable = write(glyphs)
  expect opentype.u16_at(subtable, 2) == subtable.size
  for character in characters {
    expect opentype.format4_glyph(subtable, u32(character)) == (glyphs.get(character) else 0)
  }
}

test "a subtable, worked by hand" {
  expect write([0, 5, 6, 0, 0, 0, 0, 0, 0, 9, 0, 7]) == hex(
    "0004 002e 0000 0006 0004 0001 0002"
      + "0002 000b ffff  0000  0001 0009 ffff"
      + "0004 0000 0001  0000 0004 0000"
      + "0009 0000 0007"
  )

  expect write([]) == hex("0004 0018 0000 0002 0002 0000 0000  ffff 0000 ffff 0001 0000")
}

test "the search hints match OpenType's example of 39 segments" {
  expect header(328, 39) == [4, 328, 0, 78, 64, 5, 14]
}

test "the search hints are right for every count of segments that fits" {
  var power = 1, exponent = 0
  for count in 1..=8_189 {
    if count == 2 * power {
      power = count
      exponent += 1
    }

    expect header(0, count)[4..].map(word => Int(word))
      == [2 * power, exponent, 2 * (count - power)]
  }
}

test "every character looks up its glyph" (stretches: List<Stretch>) {
  glyphs = glyphs_from(stretches)
  expect_exact(glyphs, List.filled_by(glyphs.size + 2, character => character) + [0xFFFF])
}

test "U+FFFF can have a glyph, and characters above it are left to format 12" {
  glyphs = List.filled(0xFFFD, u16(0)) + [7, 8, each(u16(0), 9, 0xFFFF), 10]
  expect_exact(glyphs, [0, 0xFFFC, 0xFFFD, 0xFFFE, 0xFFFF])
  expect opentype.format4_glyph(write(glyphs), 0x1_0000) == 0
}

test "the longest subtable is written and read, and one more glyph overflows" {
  expect write(scattered(32_751)).size == 65_534
  expect read(write(scattered(32_751)), 0)[..32_751] == scattered(32_751)
  expect_exact(scattered(32_751), [0, 32_750, 32_751])
  expect write(scattered(32_752)) fails :overflow(65_536)
}

test "the most segments that fit are written and read, and one more overflows" {
  glyphs = List.filled_by(8_189 * 8, character => u16(if character % 8 == 0 { 1 } else { 0 }))
  expect write(glyphs[..8_188 * 8]).size == 65_528
  expect read(write(glyphs[..8_188 * 8]), 0)[..8_188 * 8] == glyphs[..8_188 * 8]
  expect write(glyphs) fails :overflow(65_536)
}

test "reading undoes writing" (stretches: List<Stretch>) {
  glyphs = glyphs_from(stretches)
  expect glyph_map.to_assignments(read(write(glyphs), 0)) == glyph_map.to_assignments(glyphs)
}

// Builds a subtable from the words after its header.
fn subtable_with(segment_count: Int, words: Str) -> List<u8> {
  body = hex(words)
  hex("0004 {(14 + body.size).hex(4)} 0000 {(2 * segment_count).hex(4)} 0000 0000 0000") + body
}

test "OpenType's example is read" {
  subtable = subtable_with(
    4,
    "0014 005a 01e0 ffff  0000  000a 001e 0099 ffff  fff7 ffee ffb0 0001  0000 0000 0000 0000",
  )

  glyphs = read(subtable, 0)
  for (character, glyph) in [(9, 0), (10, 1), (20, 11), (21, 0), (30, 12), (90, 72), (153, 73)] {
    expect glyphs[character] == glyph and opentype.format4_glyph(subtable, u32(character)) == glyph
  }
}

test "segments may share an array, and add a delta to all but its missing glyphs" {
  subtable = subtable_with(2, "0002 0005  0000  0000 0003  0000 ffff  0004 0002  0007 0000 0009")
  expect read(subtable, 0) == [7, 0, 9, 6, 0, 8]
}

test "junk in the last segment's distance means that U+FFFF is missing" {
  subtable = subtable_with(1, "ffff 0000 ffff 0001 {each("ffff", "0002")}")
  expect glyph_map.to_assignments(read(subtable, 0)) == []
}

test "any other character whose array is outside the subtable is refused, even alone" {
  (last, first) = each(("0041", "0041"), ("fffe", "fffe"), ("ffff", "fffe"))
  subtable = subtable_with(1, "{last} 0000 {first} 0000 {each("fffe", "0002")}")
  expect read(subtable, 0) fails ReadError { reason: :array_outside_subtable, offset: 22 }
}

test "an array that starts among the distances is refused" {
  // The right distance is 4 bytes. This one was counted in words.
  subtable = subtable_with(2, "0043 ffff  0000  0041 ffff  0000 0001  0002 0000  0009 0007 0005")
  expect read(subtable, 0) fails ReadError { reason: :array_inside_lists, offset: 28 }
}

test "U+FFFF's array is read like any other if it's inside the subtable" {
  expect read(subtable_with(1, "ffff 0000 ffff 0001 0002 0007"), 0)[0xFFFF] == 8
  expect read(subtable_with(1, "ffff 0000 ffff 0001 0001 0007"), 0) fails ReadError {
    reason: :odd_size,
    offset: 22,
  }
}

test "a subtable may have spare bytes at its end, even an odd number" {
  expect read(subtable_with(1, "0001 0000 0001 0004 0000 {each("ff", "ffff")}"), 0) == [0, 5]
}

test "a damaged subtable is refused, with the place" {
  (subtable, reason, offset) = each(
    (subtable_with(1, "0001 0000 0002 0000 0000"), Reason.out_of_order, 14),
    (subtable_with(2, "0005 0009 0000 0001 0005 0000 0000 0000 0000"), Reason.out_of_order, 16),
    (subtable_with(2, "ffff ffff 0000 ffff ffff 0001 0001 0000 0000"), Reason.out_of_order, 16),
    (subtable_with(1, "0002 0000 0001 0000 0002 0007"), Reason.array_outside_subtable, 22),
    (subtable_with(1, "0001 0000 0001 0000 0003 0007 0007"), Reason.odd_size, 22),
    (hex("0004 0010 0000 0001 0000 0000 0000 0000"), Reason.odd_size, 6),
    (hex("0004 0006 0000"), Reason.truncated, 0),
    (subtable_with(2, "ffff 0000 ffff 0001 0000"), Reason.truncated, 0),
  )

  // The bytes after a subtable aren't part of it.
  table = List.filled(100, u8(0)) + subtable + List.filled(100, u8(0))
  expect read(table, 100) fails ReadError { reason, offset: 100 + offset }
}
