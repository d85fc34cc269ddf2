// Why a table couldn't be written or read.

must not panic

import ./sequence_list { Sequence }

// A character that was assigned two different glyphs, in the order that they were given.
pub data Conflict { character: u32, first_glyph: u16, second_glyph: u16 }

// The same, for a variation sequence.
pub data SequenceConflict { base: u32, selector: u32, first_glyph: u16, second_glyph: u16 }

pub type WriteError =
  // This character is above U+10FFFF.
  | beyond_unicode(u32)
  | conflict(Conflict)
  // The format 4 subtable would need this many bytes, and its length field stops at 65,535.
  | overflow(Int)
  // This sequence's selector isn't one of Unicode's 260 variation selectors.
  | not_a_selector(Sequence)
  // This sequence's base is above U+10FFFF.
  | base_beyond_unicode(Sequence)
  | sequence_conflict(SequenceConflict)

pub type Reason =
  // A field lies beyond the end of the table, or beyond the length that its subtable gives.
  | truncated
  | unknown_version
  | no_unicode_subtable
  // One encoding has two subtables, and software differs on which it uses.
  | duplicate_encoding
  // A Unicode subtable has a format other than 4 or 12.
  | unsupported_format
  // A count of bytes is odd, and software differs on how to round it.
  | odd_size
  // A range runs backward, or doesn't come after the one before. Software that searches the ranges
  // in another way would find another glyph.
  | out_of_order
  | array_outside_subtable
  | character_too_large
  | glyph_too_large
  // A format 4 array starts before the lists of segments end, so distances would be taken for
  // glyphs. FreeType drops such a subtable.
  | array_inside_lists
  // The subtable of (0, 5) has another format.
  | not_format14
  // The rest are about format 14. A selector isn't one of Unicode's 260.
  | unknown_selector
  // A selector, a range or a base doesn't come after the one before it.
  | not_ascending
  | list_inside_records
  | list_outside_subtable
  | base_too_large
  // A sequence is both default and explicit, and so may have two glyphs.
  | in_both_lists

// The offset is of the part at fault, in bytes from the start of the table.
pub data ReadError { reason: Reason, offset: Int }

pub fn refuse(reason: Reason, offset: Int) -> never fails ReadError {
  fail ReadError { reason, offset }
}

// Returns a sentence for a person to read.
export fn WriteError.message(self) -> Text {
  match self {
    :beyond_unicode(character) => "{code_point(character)} is beyond the end of Unicode"
    :conflict(Conflict { character, first_glyph, second_glyph }) =>
      "{code_point(character)} is assigned both glyph {first_glyph} and glyph {second_glyph}"
    :overflow(length) => "the format 4 subtable needs {length} bytes, and can have only 65535"
    :not_a_selector(Sequence { base, selector, .. }) =>
      "{code_points(base, selector)} doesn't end with a variation selector"
    :base_beyond_unicode(Sequence { base, selector, .. }) =>
      "{code_points(base, selector)} has a base beyond the end of Unicode"
    :sequence_conflict(SequenceConflict { base, selector, first_glyph, second_glyph }) =>
      "{code_points(base, selector)} is assigned both glyph {first_glyph} and glyph {second_glyph}"
  }
}

// Returns a sentence for a person to read.
export fn ReadError.message(self) -> Text { "at byte {@offset}: {describe(@reason)}" }

fn code_point(character: u32) -> Text { "U+{character.hex(4).upper_ascii()}" }
fn code_points(base: u32, selector: u32) -> Text { "{code_point(base)} {code_point(selector)}" }

table describe(reason: Reason) -> Str {
  :truncated              => "the table or subtable is cut short"
  :unknown_version        => "the table's version isn't 0"
  :no_unicode_subtable    => "the table has no Unicode subtable"
  :duplicate_encoding     => "this encoding already has another subtable"
  :unsupported_format     => "this Unicode subtable's format is neither 4 nor 12"
  :odd_size               => "this count of bytes is odd"
  :out_of_order           => "this range is backward, out of order or overlapping"
  :array_outside_subtable => "this segment's array runs past the end of its subtable"
  :character_too_large    => "this group runs past U+10FFFF"
  :glyph_too_large        => "this group runs past glyph 65535"
  :array_inside_lists     => "this segment's array starts before the lists of segments end"
  :not_format14           => "this subtable of (0, 5) isn't in format 14"
  :unknown_selector       => "this isn't a variation selector"
  :not_ascending          => "this selector, range or base doesn't come after the one before it"
  :list_inside_records    => "this selector's list starts before the selectors' records end"
  :list_outside_subtable  => "this selector's list runs past the end of its subtable"
  :base_too_large         => "this range or base goes past U+10FFFF"
  :in_both_lists          => "this base is also in its selector's default ranges"
}
