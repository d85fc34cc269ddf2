// Why no subtable for Mac Roman is shorter than the one that's written.

part of mac_roman

// Format 0 only has room for small glyphs, and format 6 has to reach both of these codes.
proof fn nothing_is_shorter(glyphs: [Glyph], by_code: [Glyph], first: Code, last: Code) {
  require by_code.size == code_count, by_code[first] != missing, by_code[last] != missing
  require every code, glyph in by_code { glyph == glyph_of(glyphs, character_of(code)) }
  claim every other: List<u8> {
    if is_exact(other, glyphs) {
      if opentype.format(other) == 0 {
        other.size == 262 and every glyph in by_code { glyph <= 255 }
      } else {
        opentype.format(other) == 6 and other.size >= 10 + 2 * (last + 1 - first)
      }
    }
  } by {
    prove if is_exact(other, glyphs) {
      opentype.code_glyph(other, first) != 0 and opentype.code_glyph(other, last) != 0
    }
  }
}
