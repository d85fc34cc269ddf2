import ./errors { Reason }
import ./samples { Stretch, glyphs_from, hex }

test "a subtable, worked by hand" {
  expect write([0, 5, 6, 7, 0, 9, 8]) == hex(
    "000c 0000 00000034 00000000 00000003"
      + "00000001 00000003 00000005"
      + "00000005 00000005 00000009"
      + "00000006 00000006 00000008"
  )

  expect write([]) == hex("000c 0000 00000010 00000000 00000000")
}

test "a group doesn't wrap around after the last glyph" {
  expect find_groups([0xFFFF, 0, 1]).size == 2
}

test "the longest run takes one group" {
  glyphs = List.filled(0x1_0000, u16(0)) + List.filled_by(0xFFFF, step => u16(step + 1))
  expect write(glyphs) == hex("000c 0000 0000001c 00000000 00000001  00010000 0001fffe 00000001")
}

test "every character looks up its glyph" (stretches: List<Stretch>) {
  glyphs = glyphs_from(stretches)
  subtable = write(glyphs)
  for character in 0..glyphs.size + 2 {
    expect opentype.format12_glyph(subtable, u32(character)) == (glyphs.get(character) else 0)
  }
}

test "reading undoes writing" (stretches: List<Stretch>) {
  glyphs = glyphs_from(stretches)
  expect glyph_map.to_assignments(read(write(glyphs), 0)) == glyph_map.to_assignments(glyphs)
}

fn subtable_with(group_count: Int, groups: Str) -> List<u8> {
  body = hex(groups)
  hex("000c 0000 {(16 + body.size).hex(8)} 00000000 {group_count.hex(8)}") + body
}

test "a group may start at the missing glyph, and end at the last glyph and character" {
  glyphs = read(subtable_with(2, "00000001 00000002 00000000  0010fffe 0010ffff 0000fffe"), 0)
  expect glyphs[..4] == [0, 0, 1, 0] and glyphs[0x10_FFFD..] == [0, 0xFFFE, 0xFFFF]
}

test "a damaged subtable is refused, with the place" {
  (subtable, reason, offset) = each(
    (subtable_with(1, "00000002 00000001 00000001"), Reason.out_of_order, 16),
    (
      subtable_with(2, "00000001 00000005 00000001 00000005 00000006 00000001"),
      Reason.out_of_order,
      28,
    ),
    (subtable_with(1, "0010ffff 00110000 00000001"), Reason.character_too_large, 16),
    (subtable_with(1, "00000001 00000002 0000ffff"), Reason.glyph_too_large, 16),
    (hex("000c 0000 0000000c 00000000"), Reason.truncated, 0),
    (subtable_with(each(2, 0xFFFF_FFFF), "00000001 00000002 00000001"), Reason.truncated, 0),
  )

  // The bytes after a subtable aren't part of it.
  table = List.filled(100, u8(0)) + subtable + List.filled(100, u8(0))
  expect read(table, 100) fails ReadError { reason, offset: 100 + offset }
}
