// Finds and reads the Unicode subtables of a `cmap` table, and its variation sequences.

must not panic

import ./directory { Encoding, Record }
import ./errors { ReadError, refuse }
import ./format12
import ./format14
import ./format4
import ./glyph_map { GlyphMap, glyph_of }
import ./opentype
import ./soundness

// If several encodings share a subtable, it goes by the one that software prefers.
pub data UnicodeSubtable { encoding: Encoding, is_full_range: Bool, glyphs: GlyphMap }

// Whether this is what OpenType says that these bytes mean.
pub spec fn UnicodeSubtable.is_reading_of(self, bytes: [u8]) -> Bool {
  @is_full_range == (opentype.format(bytes) != 4) and every character: u32 {
    glyph_of(@glyphs, character) == opentype.glyph(bytes, character)
  }
}

pub spec fn UnicodeSubtable.is_at(self, table: [u8], record: Record) -> Bool {
  directory.unicode_encodings.has(record.encoding)
    and @is_reading_of(opentype.subtable_at(table, record.offset))
}

// Whether both formats can express the character, and give it different glyphs.
pub spec fn differ_on(a: UnicodeSubtable, b: UnicodeSubtable, character: Int) -> Bool {
  (character <= 0xFFFF or (a.is_full_range and b.is_full_range))
    and glyph_of(a.glyphs, character) != glyph_of(b.glyphs, character)
}

// Whether the record's subtable is sound, and is the only one that its encoding has.
pub spec fn is_readable(table: [u8], records: [Record], record: Record) -> Bool {
  soundness.is_sound_subtable(opentype.subtable_at(table, record.offset))
    and is_only_place(records, record)
}

pub spec fn is_only_place(records: [Record], record: Record) -> Bool {
  every other in records {
    other.encoding != record.encoding or other.offset == record.offset
  }
}

// Whether the subtable is this record's, and no encoding that software prefers shares it.
pub spec fn UnicodeSubtable.is_named_by(
  self,
  table: [u8],
  records: [Record],
  record: Record,
) -> Bool {
  @encoding == record.encoding and @is_at(table, record) and every other in records {
    other.offset != record.offset or @encoding.rank() <= other.encoding.rank()
  }
}

// Whether each subtable's encoding is preferred to those after it.
pub spec fn are_in_order(subtables: [UnicodeSubtable]) -> Bool {
  every index, subtable in subtables {
    every earlier in subtables[..index] { earlier.encoding.rank() < subtable.encoding.rank() }
  }
}

// Whether this is the subtable that (0, 5) leads to, or is none and there's no such record.
pub spec fn is_sequence_subtable_of(
  sequence_subtable: format14.SequenceSubtable?,
  table: [u8],
) -> Bool {
  count = opentype.record_count(table)
  subtable = sequence_subtable
    else return every record in 0..count { not opentype.is_for_sequences(table, record) }
  any record in 0..count { opentype.is_for_sequences(table, record) }
    and subtable.bytes == opentype.subtable_at(table, subtable.offset)
    and every record in 0..count {
      if opentype.is_for_sequences(table, record) {
        opentype.offset_of(table, record) == subtable.offset
      }
    }
}

// Returns each Unicode subtable once, with those that software prefers first.
pub fn read(table: [u8], records: [Record]) -> List<UnicodeSubtable> fails ReadError {
  claim succeeds == every record in records {
    if directory.unicode_encodings.has(record.encoding) { is_readable(table, records, record) }
  }

  claim if succeeds {
    are_in_order(result) and every subtable in result {
      any record in records { subtable.is_named_by(table, records, record) }
    }
  }

  claim if succeeds {
    every record in records {
      if directory.unicode_encodings.has(record.encoding) {
        any subtable in result {
          subtable.is_at(table, record)
            and subtable.encoding.rank() <= record.encoding.rank()
            and records.has(Record { encoding: subtable.encoding, offset: record.offset })
        }
      }
    }
  }

  var subtables = List<UnicodeSubtable>(), offsets = List<u32>()
  for done, encoding in directory.unicode_encodings {
    invariant offsets.size == subtables.size
    invariant every subtable in subtables {
      subtable.encoding.rank() < done
        and any record in records { subtable.is_named_by(table, records, record) }
    }

    invariant every at, subtable in subtables {
      subtable.is_reading_of(opentype.subtable_at(table, offsets[at]))
        and soundness.is_sound_subtable(opentype.subtable_at(table, offsets[at]))
        and records.has(Record { encoding: subtable.encoding, offset: offsets[at] })
    }

    invariant every record in records {
      if directory.unicode_encodings[..done].has(record.encoding) {
        is_readable(table, records, record) and any at, offset in offsets {
          offset == record.offset and subtables[at].encoding.rank() <= record.encoding.rank()
        }
      }
    }

    record = find_record(records, encoding) else continue
    if offsets.has(record.offset) { continue }

    subtables.push(read_one(table, record))
    offsets.push(record.offset)
  }

  subtables
}

pub fn read_sequence_subtable(table: [u8], records: [Record]) -> format14.SequenceSubtable?
    fails ReadError {
  claim succeeds == every record in records {
    if record.encoding == directory.variation_sequences {
      soundness.is_sound_format14(opentype.subtable_at(table, record.offset))
        and is_only_place(records, record)
    }
  }

  claim if succeeds {
    (result is not none)
      == any record in records { record.encoding == directory.variation_sequences }
  }

  claim if succeeds and result is some(subtable) {
    subtable.bytes == opentype.subtable_at(table, subtable.offset) and every record in records {
      record.encoding != directory.variation_sequences or record.offset == subtable.offset
    }
  }

  record = try find_record(records, directory.variation_sequences)
  format14.read(table, record.offset)
}

// An encoding's record may repeat, so long as it leads to the same place.
fn find_record(records: [Record], encoding: Encoding) -> Record? fails ReadError {
  record = try records.first_where(record => record.encoding == encoding)
  elsewhere =
    records.find_where(other => other.encoding == encoding and other.offset != record.offset)
  if elsewhere is some(index) { refuse(:duplicate_encoding, directory.size(index)) }
  record
}

fn read_one(table: [u8], record: Record) -> UnicodeSubtable fails ReadError {
  claim succeeds == soundness.is_sound_subtable(opentype.subtable_at(table, record.offset))
  claim if succeeds {
    result.encoding == record.encoding
      and result.is_reading_of(opentype.subtable_at(table, record.offset))
  }

  Record { encoding, offset } = record
  match table.be16(offset) else refuse(:truncated, offset) {
    4 => UnicodeSubtable { encoding, is_full_range: false, glyphs: format4.read(table, offset) }
    12 => UnicodeSubtable { encoding, is_full_range: true, glyphs: format12.read(table, offset) }

    // Skipping it would let a table pass as agreeing when one of its subtables doesn't.
    else => refuse(:unsupported_format, offset)
  }
}

// Returns the characters to which two subtables give different glyphs, in ascending order. One that
// either format can't express isn't compared.
pub fn differences(a: UnicodeSubtable, b: UnicodeSubtable) -> List<u32> {
  claim every character in result { differ_on(a, b, character) }
  claim every index in 1..result.size { result[index - 1] < result[index] }
  claim every character: u32 {
    if differ_on(a, b, character) { result.has(character) }
  }

  var end = max(a.glyphs.size, b.glyphs.size)
  if not (a.is_full_range and b.is_full_range) { end = min(end, format4.last_sixteen_bit + 1) }

  var characters = List<u32>()
  for character in 0..end {
    invariant every earlier in 0..character {
      if differ_on(a, b, earlier) { characters.has(u32(earlier)) }
    }

    if glyph_of(a.glyphs, character) != glyph_of(b.glyphs, character) {
      characters.push(u32(character))
    }
  }

  characters
}
