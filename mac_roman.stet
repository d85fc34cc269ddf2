// The subtable for Mac Roman, an encoding of 256 characters. It has one of two formats, both of
// which begin with 16-bit words for the format, the length and the language:
//
//   format 0    a byte for each code's glyph
//   format 6    the first code, a count of codes, and a word for each one's glyph

must not panic

import ./glyph_map { Assignment, Glyph, glyph_of, missing }
import ./opentype

part proofs/mac_roman

const code_count = 256
const format0_size = 6 + code_count
const format6_header_size = 10

pub type Code = Int where 0 <= it < code_count

// The characters for the codes from 0x80.
const upper_half: [u16; 128] = [
  0x00C4, 0x00C5, 0x00C7, 0x00C9, 0x00D1, 0x00D6, 0x00DC, 0x00E1,
  0x00E0, 0x00E2, 0x00E4, 0x00E3, 0x00E5, 0x00E7, 0x00E9, 0x00E8,
  0x00EA, 0x00EB, 0x00ED, 0x00EC, 0x00EE, 0x00EF, 0x00F1, 0x00F3,
  0x00F2, 0x00F4, 0x00F6, 0x00F5, 0x00FA, 0x00F9, 0x00FB, 0x00FC,
  0x2020, 0x00B0, 0x00A2, 0x00A3, 0x00A7, 0x2022, 0x00B6, 0x00DF,
  0x00AE, 0x00A9, 0x2122, 0x00B4, 0x00A8, 0x2260, 0x00C6, 0x00D8,
  0x221E, 0x00B1, 0x2264, 0x2265, 0x00A5, 0x00B5, 0x2202, 0x2211,
  0x220F, 0x03C0, 0x222B, 0x00AA, 0x00BA, 0x03A9, 0x00E6, 0x00F8,
  0x00BF, 0x00A1, 0x00AC, 0x221A, 0x0192, 0x2248, 0x2206, 0x00AB,
  0x00BB, 0x2026, 0x00A0, 0x00C0, 0x00C3, 0x00D5, 0x0152, 0x0153,
  0x2013, 0x2014, 0x201C, 0x201D, 0x2018, 0x2019, 0x00F7, 0x25CA,
  0x00FF, 0x0178, 0x2044, 0x20AC, 0x2039, 0x203A, 0xFB01, 0xFB02,
  0x2021, 0x00B7, 0x201A, 0x201E, 0x2030, 0x00C2, 0x00CA, 0x00C1,
  0x00CB, 0x00C8, 0x00CD, 0x00CE, 0x00CF, 0x00CC, 0x00D3, 0x00D4,
  0xF8FF, 0x00D2, 0x00DA, 0x00DB, 0x00D9, 0x0131, 0x02C6, 0x02DC,
  0x00AF, 0x02D8, 0x02D9, 0x02DA, 0x00B8, 0x02DD, 0x02DB, 0x02C7,
]

pub fn character_of(code: Code) -> u16 {
  if code < 0x80 { u16(code) } else { upper_half[code - 0x80] }
}

// Returns the smallest subtable that holds Mac Roman's drawings, or no bytes if there are none.
pub fn write(glyphs: [Glyph]) -> List<u8> {
  claim result.is_empty() == every code in 0..256 { glyph_of(glyphs, character_of(code)) == 0 }
  claim if not result.is_empty() { is_exact(result, glyphs) and is_smallest(result, glyphs) }
  claim terminates
  claim never panics

  by_code = List.filled_by(code_count, code => glyph_of(glyphs, character_of(code)))
  first = by_code.find_where(glyph => glyph != missing) else return []
  last = by_code.find_last_where(glyph => glyph != missing) else return []
  drawn = by_code[first..last + 1]

  fits_in_bytes = by_code.all(glyph => glyph <= u8.max_value())
  proof nothing_is_shorter(glyphs, by_code, first, last)
  if fits_in_bytes and format0_size <= format6_header_size + 2 * drawn.size {
    write_format0(by_code)
  } else {
    write_format6(first, drawn)
  }
}

// Whether the subtable is well formed, and every code looks up its character's glyph.
pub spec fn is_exact(subtable: [u8], glyphs: [Glyph]) -> Bool {
  opentype.is_code_table(subtable) and every code in 0..256 {
    opentype.code_glyph(subtable, code) == glyph_of(glyphs, character_of(code))
  }
}

// Whether no subtable that gives the same glyphs is shorter, or as short and in a lower format.
pub spec fn is_smallest(subtable: [u8], glyphs: [Glyph]) -> Bool {
  every other: List<u8> {
    if is_exact(other, glyphs) {
      subtable.size < other.size
        or (subtable.size == other.size and opentype.format(subtable) <= opentype.format(other))
    }
  }
}

fn write_format0(by_code: [Glyph]) -> List<u8> {
  proved require by_code.size == code_count, every glyph in by_code { glyph <= u8.max_value() }

  claim opentype.is_code_table(result) and opentype.format(result) == 0
  claim every code, glyph in by_code { opentype.code_glyph(result, code) == glyph }

  var output = List<u8>()
  output.put_be16(0)
  output.put_be16(format0_size)
  output.put_be16(0)  // language
  output + by_code.map(glyph => u8(glyph))
}

fn write_format6(first: Code, drawn: [Glyph]) -> List<u8> {
  proved require first + drawn.size <= code_count

  claim opentype.is_code_table(result) and opentype.format(result) == 6
  claim result.size == 10 + 2 * drawn.size
  claim every code in 0..256 {
    opentype.code_glyph(result, code) == glyph_of(drawn, code - first)
  }

  var output = List<u8>()
  output.put_be16(6)
  output.put_be16(u16(format6_header_size + 2 * drawn.size))
  output.put_be16(0)  // language
  output.put_be16(u16(first))
  output.put_be16(u16(drawn.size))
  for index, glyph in drawn {
    invariant output.size == format6_header_size + 2 * index
    invariant every at in 0..index { opentype.u16_at(output, 10 + 2 * at) == drawn[at] }

    output.put_be16(glyph)
  }

  output
}

pub spec fn has_a_drawing(assignments: [Assignment]) -> Bool {
  any item in assignments {
    item.glyph != 0 and any code in 0..256 { character_of(code) == item.character }
  }
}
