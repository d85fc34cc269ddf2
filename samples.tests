// What the tests of several modules build their inputs from.

import codec
import ./directory { Encoding, Record }
import ./glyph_map { Assignment }
import ./sequence_list { Sequence }

// Reads hexadecimal digits, ignoring spaces.
pub fn hex(digits: Str) -> List<u8> {
  codec.from_hex(digits.replace(" ", "")) else panic("bad digits in a test")
}

// These lengths lie on both sides of where a run or a gap is worth a segment of its own.
pub type Length = Int where 1 <= it <= 10

// Real fonts have gaps, runs and scattered glyphs, and plain random numbers would seldom make a
// run.
pub type Stretch = gap(Length) | run(u16, Length) | single(u16)

pub fn glyphs_from(stretches: [Stretch]) -> List<u16> {
  var glyphs = List<u16>()
  for stretch in stretches {
    match stretch {
      :gap(length) => glyphs.grow_by(length, 0)
      :run(first, length) => for step in 0..length { glyphs.push(first +% u16(step)) }
      :single(glyph) => glyphs.push(glyph)
    }
  }

  glyphs
}

// Glyphs that count down, so that no two of them make a run.
pub fn scattered(count: Size) -> List<u16> { List.filled_by(count, index => u16(count - index)) }

pub fn assign(character: u32, glyph: u16) -> Assignment { Assignment { character, glyph } }

pub fn sequence(base: u32, selector: u32, glyph: u16) -> Sequence {
  Sequence { base, selector, glyph }
}

// The bases' own drawings. There's room for a full range on each side of a few that have none.
pub fn own_glyphs() -> List<u16> { scattered(300) + [0, 0, 0] + scattered(300) }

table Selector | code: u32 {
  mongolian    | 0x180B
  text         | 0xFE0E
  picture      | 0xFE0F
  last         | 0xE_01EF
}

table Place | start: u32 {
  first     | 0
  gap       | 290
  end       | 0x10_FFE0
}

// A few neighboring bases with one selector, or enough to need several ranges.
pub type Batch =
  | own(Selector, Place, Length, Length)
  | other(Selector, Place, Length, u16)
  | all_own(Selector)

// A later batch replaces the glyphs of an earlier one, so that none conflict.
pub fn sequences_from(batches: [Batch]) -> List<Sequence> {
  own = own_glyphs()
  var glyphs = Map<(u32, u32), u16>()
  for batch in batches {
    match batch {
      :own(selector, place, skip, length) => for step in skip - 1..skip - 1 + length {
        base = place.start + u32(step)
        glyphs[(base, selector.code)] = own.get(base) else 0
      }
      :other(selector, place, skip, glyph) =>
        glyphs[(place.start + u32(skip - 1), selector.code)] = glyph
      :all_own(selector) => for base, glyph in own { glyphs[(u32(base), selector.code)] = glyph }
    }
  }

  glyphs.map((key, glyph) => sequence(key.0, key.1, glyph))
}

// Mac Roman's characters, in order of code.
pub fn mac_roman_characters() -> List<u32> {
  upper_half = hex(
    "00C4 00C5 00C7 00C9 00D1 00D6 00DC 00E1 00E0 00E2 00E4 00E3 00E5 00E7 00E9 00E8"
      + "00EA 00EB 00ED 00EC 00EE 00EF 00F1 00F3 00F2 00F4 00F6 00F5 00FA 00F9 00FB 00FC"
      + "2020 00B0 00A2 00A3 00A7 2022 00B6 00DF 00AE 00A9 2122 00B4 00A8 2260 00C6 00D8"
      + "221E 00B1 2264 2265 00A5 00B5 2202 2211 220F 03C0 222B 00AA 00BA 03A9 00E6 00F8"
      + "00BF 00A1 00AC 221A 0192 2248 2206 00AB 00BB 2026 00A0 00C0 00C3 00D5 0152 0153"
      + "2013 2014 201C 201D 2018 2019 00F7 25CA 00FF 0178 2044 20AC 2039 203A FB01 FB02"
      + "2021 00B7 201A 201E 2030 00C2 00CA 00C1 00CB 00C8 00CD 00CE 00CF 00CC 00D3 00D4"
      + "F8FF 00D2 00DA 00DB 00D9 0131 02C6 02DC 00AF 02D8 02D9 02DA 00B8 02DD 02DB 02C7"
  )

  List.filled_by(128, code => u32(code))
    + List.filled_by(128, at => u32(upper_half.load_be16(2 * at)))
}

pub fn encoding(platform_id: u16, encoding_id: u16) -> Encoding {
  Encoding { platform_id, encoding_id }
}

// Builds a table in which each encoding has a subtable of its own.
pub fn table_of(parts: [(Encoding, List<u8>)]) -> List<u8> {
  var records = List<Record>(), body = List<u8>()
  for (each_encoding, subtable) in parts {
    records.push(Record { encoding: each_encoding, offset: u32(4 + 8 * parts.size + body.size) })
    body.extend(subtable)
  }

  directory.write(records) + body
}

// The characters from 0 to 2 are default sequences with U+FE00.
pub fn three_defaults() -> (Encoding, List<u8>) {
  (encoding(0, 5), hex("000e 0000001d 00000001  00fe00 00000015 00000000  00000001 000000 02"))
}
