// Format 14, the subtable of variation sequences. It has a record for each selector, with the
// offsets of two lists, or 0 for one that isn't there. Each list has a count, and then its entries:
//
//   default     ranges of bases that keep their own glyph: the first, and how many more follow it
//   explicit    mappings, each of which has a base and its glyph
//
// Selectors and bases take three bytes, and each record and entry begins with one.
//
// This file has the layout, and each part in format14/ does one job with it.

must not panic

import ./errors { ReadError, refuse }
import ./glyph_map { Glyph, glyph_of, last_code_point, missing }
import ./opentype
import ./sequence_list { Sequence }
import ./soundness

part format14/writing, format14/reading, format14/lookup, format14/listing
part proofs/format14/reading, proofs/format14/writing

const code_point_size = 3
const offset_size = 4
const count_size = 4

// The header has the format in two bytes, the length in four, and then the count of records.
const length_field = 2
const count_field = 6
const header_size = count_field + count_size

// A record has its selector, and then the offsets of its lists.
const default_field = code_point_size
const explicit_field = default_field + offset_size
const record_size = explicit_field + offset_size

// After its base, a range has a byte for how many more follow, and a mapping has two for its glyph.
pub const range_size = code_point_size + 1
const mapping_size = code_point_size + 2

// Whether every sequence looks up its glyph, and is a default one exactly when that's its base's.
pub spec fn is_exact(subtable: [u8], sequences: [Sequence], glyphs: [Glyph]) -> Bool {
  every base: u32 {
    every selector: u32 {
      own = Sequence { base, selector, glyph: glyph_of(glyphs, base) }
      sequence_list.is_right_glyph(
        sequences,
        base,
        selector,
        lookup(subtable, glyphs, base, selector),
      ) and opentype.is_default(subtable, base, selector) == (own.glyph != 0 and sequences.has(own))
    }
  }
}

// What OpenType gives a sequence, if `glyphs` has the bases' own drawings.
pub spec fn lookup(subtable: [u8], glyphs: [Glyph], base: u32, selector: u32) -> Int {
  opentype.format14_glyph(subtable, base, selector, glyph_of(glyphs, base))
}

// A subtable that has been read. Its lists may be shared or overlap, so that unpacking them could
// take 260 times the room. It keeps a copy of its bytes instead, and searches those.
pub type SequenceSubtable { pub readonly offset: u32, pub readonly bytes: List<u8> }
  claim soundness.is_sound_format14(@bytes)

pub fn SequenceSubtable.selector_count(self) -> Size {
  claim result == opentype.selector_count(@bytes)

  @bytes.load_be32(count_field)
}

// Returns where a selector's default ranges start in the subtable, and their bytes.
pub fn SequenceSubtable.default_ranges(self, index: Size) -> (Int, [u8]) {
  proved require index < opentype.selector_count(@bytes)

  claim result.0 == opentype.default_offset(@bytes, index) + count_size
  claim result.1 == opentype.default_list(@bytes, index)

  (entries_at(@bytes, record_at(index) + default_field), ranges_of(@bytes, index))
}

// Returns where the record at this index is, and so where that many records end.
fn record_at(index: Size) -> Int { header_size + record_size * index }

fn ranges_of(subtable: [u8], index: Size) -> [u8] {
  proved require record_at(index) + record_size <= subtable.size
  proved require soundness.list_fits(subtable, opentype.default_offset(subtable, index), range_size)

  claim result == opentype.default_list(subtable, index)

  entries_of(subtable, record_at(index) + default_field, range_size)
}

fn mappings_of(subtable: [u8], index: Size) -> [u8] {
  proved require record_at(index) + record_size <= subtable.size
  proved require soundness.list_fits(
    subtable,
    opentype.explicit_offset(subtable, index),
    mapping_size,
  )

  claim result == opentype.explicit_list(subtable, index)

  entries_of(subtable, record_at(index) + explicit_field, mapping_size)
}

fn entries_of(subtable: [u8], field: Size, entry_size: u8) -> [u8] {
  proved require field + offset_size <= subtable.size
  proved require soundness.list_fits(subtable, opentype.u32_at(subtable, field), entry_size)

  list = Int(subtable.load_be32(field))
  if list == 0 { return subtable[..0] }

  start = entries_at(subtable, field)
  subtable[start..start + entry_size * Int(subtable.load_be32(list))]
}

fn entries_at(subtable: [u8], field: Size) -> Int {
  require field + offset_size <= subtable.size

  Int(subtable.load_be32(field)) + count_size
}

// Returns a range's first and last base.
pub fn load_range(ranges: [u8], index: Size) -> (Int, Int) {
  require index < ranges.size / range_size

  claim result == (opentype.range_start(ranges, index), opentype.range_end(ranges, index))

  first = load_be24(ranges, range_size * index)
  (first, first + ranges[range_size * index + code_point_size])
}

// Returns a mapping's base and glyph.
fn load_mapping(mappings: [u8], index: Size) -> (Int, Glyph) {
  require index < mappings.size / mapping_size

  claim result.0 == opentype.mapped_base(mappings, index)
  claim result.1 == opentype.mapped_glyph(mappings, index)

  (
    load_be24(mappings, mapping_size * index),
    mappings.load_be16(mapping_size * index + code_point_size),
  )
}

fn load_be24(bytes: [u8], at: Size) -> Int {
  require at + code_point_size <= bytes.size

  claim result == opentype.u24_at(bytes, at)

  0x1_0000 * Int(bytes[at]) + bytes.load_be16(at + 1)
}
