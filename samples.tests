// What the tests of several modules build their inputs from.

import codec
import ./variations { Sequence }

// Reads hexadecimal digits, ignoring spaces.
pub fn hex(digits: Str) -> List<u8> {
  codec.from_hex(digits.replace(" ", "")) else panic("bad digits in a test")
}

// These lengths lie on both sides of where a run or a gap is worth a segment of its own.
pub type Length = Int where 1 <= it <= 10

// Real fonts have gaps, runs and scattered glyphs, and plain random numbers would seldom make a
// run.
pub type Stretch = gap(Length) | run(u16, Length) | single(u16)

pub fn glyphs_from(stretches: [Stretch]) -> List<u16> {
  var glyphs = List<u16>()
  for stretch in stretches {
    match stretch {
      :gap(length) => glyphs.grow_by(length, 0)
      :run(first, length) => for step in 0..length { glyphs.push(first +% u16(step)) }
      :single(glyph) => glyphs.push(glyph)
    }
  }

  glyphs
}

// Glyphs that count down, so that no two of them make a run.
pub fn scattered(count: Size) -> List<u16> { List.filled_by(count, index => u16(count - index)) }

pub fn sequence(base: u32, selector: u32, glyph: u16) -> Sequence {
  Sequence { base, selector, glyph }
}
