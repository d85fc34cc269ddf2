import ./samples { assign }

test "assignments may be unsorted and repeated" {
  glyphs = from_assignments([assign(3, 7), assign(1, 9), assign(3, 7)])
  expect glyphs == [0, 9, 0, 7]
  expect glyph_of(glyphs, 3) == 7 and glyph_of(glyphs, 4) == missing
  expect to_assignments(glyphs) == [assign(1, 9), assign(3, 7)]
}

test "with no assignments, every character is missing" {
  expect glyph_of(from_assignments([]), each(0, 65, last_code_point)) == missing
}

test "two glyphs for one character are refused, even if one is the missing glyph" {
  (first_glyph, second_glyph) = each((u16(4), u16(5)), (u16(0), u16(5)), (u16(4), u16(0)))
  expect from_assignments([
    assign(65, first_glyph),
    assign(66, 1),
    assign(65, second_glyph),
  ]) fails :conflict(Conflict { character: 65, first_glyph, second_glyph })
}

test "Unicode ends at U+10FFFF" {
  expect glyph_of(from_assignments([assign(0x10_FFFF, 1)]), 0x10_FFFF) == 1
  expect from_assignments([assign(0x11_0000, 1)]) fails :beyond_unicode(0x11_0000)
  expect from_assignments([assign(0xFFFF_FFFF, 1)]) fails :beyond_unicode(0xFFFF_FFFF)
}
