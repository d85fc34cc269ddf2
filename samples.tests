// What the tests of several modules build their inputs from.

import codec
import ./variations { Sequence }

// Reads hexadecimal digits, ignoring spaces.
pub fn hex(digits: Str) -> List<u8> {
  codec.from_hex(digits.replace(" ", "")) else panic("bad digits in a test")
}

// These lengths lie on both sides of where a run or a gap is worth a segment of its own.
pub type Length = Int where 1 <= it <= 10

// Real fonts have gaps, runs and scattered glyphs, and plain random numbers would seldom make a
// run.
pub type Stretch = gap(Length) | run(u16, Length) | single(u16)

pub fn glyphs_from(stretches: [Stretch]) -> List<u16> {
  var glyphs = List<u16>()
  for stretch in stretches {
    match stretch {
      :gap(length) => glyphs.grow_by(length, 0)
      :run(first, length) => for step in 0..length { glyphs.push(first +% u16(step)) }
      :single(glyph) => glyphs.push(glyph)
    }
  }

  glyphs
}

// Glyphs that count down, so that no two of them make a run.
pub fn scattered(count: Size) -> List<u16> { List.filled_by(count, index => u16(count - index)) }

pub fn sequence(base: u32, selector: u32, glyph: u16) -> Sequence {
  Sequence { base, selector, glyph }
}

// The bases' own drawings. There's room for a full range on each side of a few that have none.
pub fn own_glyphs() -> List<u16> { scattered(300) + [0, 0, 0] + scattered(300) }

table Selector | code: u32 {
  mongolian    | 0x180B
  text         | 0xFE0E
  picture      | 0xFE0F
  last         | 0xE_01EF
}

table Place | start: u32 {
  first     | 0
  gap       | 290
  end       | 0x10_FFE0
}

// A few neighboring bases with one selector, or enough to need several ranges.
pub type Batch =
  | own(Selector, Place, Length, Length)
  | other(Selector, Place, Length, u16)
  | all_own(Selector)

// A later batch replaces the glyphs of an earlier one, so that none conflict.
pub fn sequences_from(batches: [Batch]) -> List<Sequence> {
  own = own_glyphs()
  var glyphs = Map<(u32, u32), u16>()
  for batch in batches {
    match batch {
      :own(selector, place, skip, length) => for step in skip - 1..skip - 1 + length {
        base = place.start + u32(step)
        glyphs[(base, selector.code)] = own.get(base) else 0
      }
      :other(selector, place, skip, glyph) =>
        glyphs[(place.start + u32(skip - 1), selector.code)] = glyph
      :all_own(selector) => for base, glyph in own { glyphs[(u32(base), selector.code)] = glyph }
    }
  }

  glyphs.map((key, glyph) => sequence(key.0, key.1, glyph))
}
