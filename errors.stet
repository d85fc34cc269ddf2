// Why a table couldn't be written.

must not panic

// A character that was assigned two different glyphs, in the order that they were given.
pub data Conflict { character: u32, first_glyph: u16, second_glyph: u16 }

pub type WriteError =
  // This character is above U+10FFFF.
  | beyond_unicode(u32)
  | conflict(Conflict)
  // The format 4 subtable would need this many bytes, and its length field stops at 65,535.
  | overflow(Int)
