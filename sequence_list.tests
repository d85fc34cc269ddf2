import ./samples { sequence }

test "sequences may be unsorted and repeated, and those with glyph 0 are left out" {
  expect arrange([
    sequence(66, 0xFE01, 1),
    sequence(67, 0xFE00, 2),
    sequence(68, 0xFE00, 0),
    sequence(65, 0xFE01, 3),
    sequence(67, 0xFE00, 2),
    sequence(68, 0xFE00, 0),
  ]) == [sequence(67, 0xFE00, 2), sequence(65, 0xFE01, 3), sequence(66, 0xFE01, 1)]
}

test "two glyphs for one sequence are refused, even if one is the missing glyph" {
  (first_glyph, second_glyph) = each((u16(5), u16(4)), (u16(0), u16(5)), (u16(4), u16(0)))
  expect arrange([
    sequence(65, 0xFE00, first_glyph),
    sequence(65, 0xFE01, 1),
    sequence(65, 0xFE00, second_glyph),
  ]) fails :sequence_conflict(SequenceConflict {
    base: 65,
    selector: 0xFE00,
    first_glyph,
    second_glyph,
  })
}

test "there are 260 selectors, and their neighbors are refused even with glyph 0" {
  var count = 0
  for character in 0..=last_code_point {
    if is_selector(character) { count += 1 }
  }

  expect count == 260

  for selector in [0x180B, 0x180D, 0x180F, 0xFE00, 0xFE0F, 0xE_0100, 0xE_01EF] {
    expect arrange([sequence(65, u32(selector), 1)]).size == 1
  }

  glyph = each(u16(0), u16(1))
  for selector in [0, 0x180A, 0x180E, 0x1810, 0xFDFF, 0xFE10, 0xE_00FF, 0xE_01F0, 0x100_FE00] {
    bad = sequence(65, u32(selector), glyph)
    expect arrange([bad]) fails :not_a_selector(bad)
  }
}

test "bases end at U+10FFFF" {
  expect arrange([sequence(0x10_FFFF, 0xFE00, 1)]).size == 1
  bad = sequence(each(0x11_0000, 0x100_0041, 0xFFFF_FFFF), 0xFE00, each(0, 1))
  expect arrange([bad]) fails :base_beyond_unicode(bad)
}
