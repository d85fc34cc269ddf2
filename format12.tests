import ./opentype
import ./samples { Stretch, glyphs_from, hex }

test "a subtable, worked by hand" {
  expect write([0, 5, 6, 7, 0, 9, 8]) == hex(
    "000c 0000 00000034 00000000 00000003"
      + "00000001 00000003 00000005"
      + "00000005 00000005 00000009"
      + "00000006 00000006 00000008"
  )

  expect write([]) == hex("000c 0000 00000010 00000000 00000000")
}

test "a group doesn't wrap around after the last glyph" {
  expect find_groups([0xFFFF, 0, 1]).size == 2
}

test "every character looks up its glyph" (stretches: List<Stretch>) {
  glyphs = glyphs_from(stretches)
  subtable = write(glyphs)
  for character in 0..glyphs.size + 2 {
    expect opentype.format12_glyph(subtable, u32(character)) == (glyphs.get(character) else 0)
  }
}
