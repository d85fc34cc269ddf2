import ./opentype
import ./samples { hex, mac_roman_characters }

fn subtable_with(pairs: [(u32, u16)]) -> List<u8> {
  write(glyph_map.from_assignments(pairs.map(((character, glyph)) => Assignment {
    character,
    glyph,
  })))
}

test "format 6 runs from the first code that has a drawing to the last" {
  subtable = subtable_with([(0x41, 36), (0x43, 38)])
  expect subtable == hex("0006 0010 0000 0041 0003 0024 0000 0026")
  expect [64, 65, 66, 67, 68].map(code => opentype.code_glyph(subtable, code)) == [0, 36, 0, 38, 0]
}

test "a code isn't its character, and other characters play no part" {
  expect subtable_with([(0xC4, 98), (0xC5, 99), (0x82, 7), (0x416, 8)])
    == hex("0006 000e 0000 0080 0002 0062 0063")
}

test "there's no subtable if none of the characters has a drawing" {
  expect subtable_with([(0x416, 8), (0x41, 0)]) == [] and subtable_with([]) == []
}

test "the smaller format is taken, and format 0 on a tie, unless it can't hold a glyph" {
  (pairs, format, size) = each<(List<(u32, u16)>, Int, Int)>(
    ([(0x20, 3), (0xFA, 126)], 6, 260),
    ([(0x20, 3), (0xF9, 127)], 0, 262),
    ([(0x20, 3), (0xF9, 255), (0x416, 256)], 0, 262),
    ([(0x20, 3), (0xF9, 256)], 6, 262),
    ([(0, 1), (0x41, 0xFFFF), (0x2C7, 1)], 6, 522),
  )

  subtable = subtable_with(pairs)
  expect opentype.is_whole(subtable, format) and subtable.size == size
}

test "each code has its own character" {
  pairs = List.filled_by(256, code => (mac_roman_characters()[code], u16(code)))
  expect subtable_with(pairs) == hex("0000 0106 0000") + List.filled_by(256, code => u8(code))
}

// Glyphs that all fit in a byte are drawn apart from the others, or format 0 would be rare.
test "every code looks up its character's glyph" (small: List<(u8, u8)>, large: (u8, u16)?) {
  var by_code = List.filled(256, u16(0))
  for (code, glyph) in small { by_code[code] = glyph }
  if large is some((code, glyph)) { by_code[code] = glyph }

  characters = mac_roman_characters()
  subtable = subtable_with(List.filled_by(256, code => (characters[code], by_code[code])))
  for code, glyph in by_code { expect opentype.code_glyph(subtable, code) == glyph }
}
