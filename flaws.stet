// What a check reports of a table that can be read, but that other software may read differently.
//
// A new kind goes at the end of FlawKind, since C callers know the numbers, and gets a sentence in
// `describe`. Find it in `of_record`, `of_format4` or `of_format14`, by where its offset points,
// and define it apart from this code in soundness.stet.

must not panic

import ./directory { Encoding, Record }
import ./format14 { SequenceSubtable }
import ./format4
import ./glyph_map { Glyph, missing }
import ./opentype
import ./soundness
import ./subtables

part proofs/flaws

// Flaws that have the same offset are given in this order.
pub type FlawKind =
  // A record is lower than the one before it, by platform and then encoding. Software that searches
  // the records by halves can miss a subtable.
  | unsorted_record
  // We don't compare a record's subtable, and other software may prefer it. That's so of (0, 6),
  // (3, 0) and platform 2. In a table with neither (3, 1) nor (3, 10), it's also so of platform 3,
  // and of (0, 5) and up unless there's a (0, 4).
  | rival_encoding
  // In format 4, the array of the segment for U+FFFF lies outside the subtable.
  | last_array_outside
  // In format 4, there's no last segment that holds U+FFFF alone.
  | no_last_segment
  // In format 4, one of the three hints for searching is wrong.
  | wrong_hints
  // A record has format 4 under (0, 4) or (3, 10), or format 12 under any other Unicode encoding.
  // Software chooses a subtable by its encoding, and can then lose the characters above U+FFFF.
  | mismatched_format
  // In format 14, a default range holds a base that has no drawing, as happens when characters are
  // cut from a font.
  | base_without_drawing
  // A skipped record's subtable has a format field, a length field or a stated length that runs
  // past the table's end. Software drops that subtable, and may drop the whole table.
  | subtable_past_end
  // A record's subtable starts before the records end, as happens when their count is too high.
  | subtable_inside_records

// The offset is of the record, the subtable or the range, in bytes from the start of the table.
pub data Flaw { kind: FlawKind, offset: Int }

// A report is in this order, so it never repeats itself.
pub spec fn Flaw.comes_before(self, next: Flaw) -> Bool {
  @offset < next.offset or (@offset == next.offset and Int(@kind) < Int(next.kind))
}

// Returns a sentence for a person to read.
export fn Flaw.message(self) -> Text { "at byte {@offset}: {describe(@kind)}" }

table describe(kind: FlawKind) -> Str {
  :unsorted_record         => "this record's encoding is lower than the one before it"
  :rival_encoding          => "software may use this record's subtable in place of those that are compared"
  :last_array_outside      => "the array for U+FFFF lies outside this subtable"
  :no_last_segment         => "this subtable has no last segment for U+FFFF alone"
  :wrong_hints             => "this subtable's hints for searching are wrong"
  :mismatched_format       => "this record's encoding doesn't suit its subtable's format"
  :base_without_drawing    => "this default range holds a base that has no drawing"
  :subtable_past_end       => "this record's subtable runs past the table's end"
  :subtable_inside_records => "this record's subtable starts before the records end"
}

// Whether these are all of the table's flaws and no others, in order.
pub spec fn are_just_those_of(found: [Flaw], table: [u8], glyphs: [Glyph]) -> Bool {
  every flaw: Flaw { found.has(flaw) == soundness.has_flaw(table, glyphs, flaw) }
    and every index in 1..found.size { found[index - 1].comes_before(found[index]) }
}

// Lists the flaws of a table that has been read. `glyphs` has the main subtable's drawings.
pub fn find(
  table: [u8],
  records: [Record],
  sequence_subtable: SequenceSubtable?,
  glyphs: [Glyph],
) -> List<Flaw> {
  proved require soundness.is_sound_table(table), records.size == opentype.record_count(table)
  proved require every index, record in records { record.is_at(table, index) }
  proved require subtables.is_sequence_subtable_of(sequence_subtable, table)

  claim are_just_those_of(result, table, glyphs)

  favorites = favorites_in(records)
  var found = List<Flaw>()
  for index, Record { encoding, offset } in records {
    invariant every flaw: Flaw {
      found.has(flaw) == any record in 0..index { soundness.has_flaw_at(table, record, flaw) }
    }

    found.append(of_record(table, records, favorites, index))
    if directory.unicode_encodings.has(encoding) and table.load_be16(offset) == 4 {
      found.append(of_format4(table, offset))
    }
  }

  if sequence_subtable is some(subtable) { found.append(of_format14(subtable, glyphs)) }
  prove every flaw: Flaw { found.has(flaw) == soundness.has_flaw(table, glyphs, flaw) }

  // Subtables may lie anywhere, even among the records, and several records may share one.
  found.sort_by(flaw => (flaw.offset, Int(flaw.kind)))
  found.dedup()
  found
}

// Returns the flaws that have the offset of the record at `index`.
fn of_record(table: [u8], records: [Record], favorites: Favorites, index: Size) -> List<Flaw> {
  proved require soundness.is_sound_table(table),
    index < records.size == opentype.record_count(table)
  proved require every at, record in records { record.is_at(table, at) }
  proved require favorites == favorites_in(records)

  claim every flaw: Flaw {
    result.has(flaw)
      == (flaw.offset == 4 + 8 * index and soundness.record_has_flaw(table, index, flaw.kind))
  }

  Record { encoding, offset: subtable_at } = records[index]
  offset = directory.size(index)
  var found = List<Flaw>()
  if index > 0 and is_lower(encoding, records[index - 1].encoding) {
    found.push(Flaw { kind: :unsorted_record, offset })
  }

  if is_rival(encoding, favorites) { found.push(Flaw { kind: :rival_encoding, offset }) }
  if directory.unicode_encodings.has(encoding) {
    if table.load_be16(subtable_at) != expected_format(encoding) {
      found.push(Flaw { kind: :mismatched_format, offset })
    }
  } else if encoding != directory.variation_sequences and is_cut_off(table, subtable_at) {
    found.push(Flaw { kind: :subtable_past_end, offset })
  }

  if subtable_at < directory.size(records.size) {
    found.push(Flaw { kind: :subtable_inside_records, offset })
  }

  found
}

fn is_lower(a: Encoding, b: Encoding) -> Bool {
  (a.platform_id, a.encoding_id) < (b.platform_id, b.encoding_id)
}

// Whether a table has the encodings that software looks for before it settles for another.
data Favorites { has_windows_unicode: Bool, has_unicode_full_range: Bool }

fn favorites_in(records: [Record]) -> Favorites {
  Favorites {
    has_windows_unicode: records.any(
      record => record.encoding == directory.windows_sixteen_bit
        or record.encoding == directory.windows_full_range
    ),
    has_unicode_full_range: records.any(record => record.encoding == directory.unicode_full_range),
  }
}

fn is_rival(encoding: Encoding, favorites: Favorites) -> Bool {
  match (encoding.platform_id, encoding.encoding_id) {
    // HarfBuzz prefers Unicode's last-resort encoding and Windows Symbol to some that we compare,
    // and FreeType takes all of ISO's platform for Unicode.
    (0, 6) | (3, 0) | (2, _) => true

    // FreeType settles for the last record of Unicode's platform, and Java for one of Windows's.
    (0, 5..=0xFFFF) => not (favorites.has_windows_unicode or favorites.has_unicode_full_range)
    (3, _) => not favorites.has_windows_unicode
    else => false
  }
}

// Returns the format that software expects under a Unicode encoding.
fn expected_format(encoding: Encoding) -> u16 {
  if encoding == directory.unicode_full_range or encoding == directory.windows_full_range {
    12
  } else {
    4
  }
}

// Whether the table ends before the subtable at `offset` does. In a format that we don't know, only
// the format field has to fit.
fn is_cut_off(table: [u8], offset: Size) -> Bool {
  length: Int = match table.be16(offset) else return true {
    0 | 2 | 4 | 6 => table.be16(offset + 2) else return true
    8 | 10 | 12 | 13 => table.be32(offset + 4) else return true
    14 => table.be32(offset + 2) else return true
    else => return false
  }

  offset + length > table.size
}

// Returns the flaws of the format 4 subtable at `offset`.
fn of_format4(table: [u8], offset: Size) -> List<Flaw> {
  proved require soundness.is_sound_format4(opentype.subtable_at(table, offset))

  claim every flaw: Flaw {
    result.has(flaw)
      == (flaw.offset == offset
        and soundness.subtable_has_flaw(opentype.subtable_at(table, offset), flaw.kind))
  }

  subtable = table[offset..offset + table.load_be16(offset + 2)]
  var found = List<Flaw>()
  if not format4.has_last_segment(subtable) {
    found.push(Flaw { kind: :no_last_segment, offset })
  } else if format4.is_last_array_outside(subtable) {
    found.push(Flaw { kind: :last_array_outside, offset })
  }

  if format4.has_wrong_hints(subtable) { found.push(Flaw { kind: :wrong_hints, offset }) }
  found
}

// Returns a flaw for each default range that holds a base with no drawing in `glyphs`.
fn of_format14(subtable: SequenceSubtable, glyphs: [Glyph]) -> List<Flaw> {
  claim every flaw: Flaw {
    result.has(flaw)
      == (flaw.kind is :base_without_drawing
        and soundness.has_flawed_range(subtable.bytes, glyphs, flaw.offset - subtable.offset))
  }

  // Lists that start at different offsets can share ranges too, so each range is marked.
  var found = List<Flaw>(), is_seen = List.filled(subtable.bytes.size, false)
  for record in 0..subtable.selector_count() {
    invariant is_searched_up_to(subtable, glyphs, found, is_seen, record, 0)

    proof ranges_lie_in_place(subtable.bytes, record, glyphs)
    (start, ranges) = subtable.default_ranges(record)
    for index in 0..ranges.size / format14.range_size {
      invariant is_searched_up_to(subtable, glyphs, found, is_seen, record, index)

      at = start + format14.range_size * index
      if is_seen[at] { continue }

      is_seen[at] = true
      (first, last) = format14.load_range(ranges, index)
      if last >= glyphs.size or glyphs[first..last + 1].has(missing) {
        found.push(Flaw { kind: :base_without_drawing, offset: subtable.offset + at })
      }
    }
  }

  proof no_range_is_missed(subtable, glyphs, found, is_seen)
  found
}
