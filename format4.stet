// Format 4, the sixteen-bit subtable. It's all 16-bit words:
//
//   7 words     format, length, language, twice the segment count, and three hints for searching
//   a list      each segment's last character
//   1 word      padding
//   a list      each segment's first character
//   a list      each segment's delta, which is added modulo 65,536 to get a glyph
//   a list      0 for a run, or else the distance in bytes from this word to the segment's array
//   the rest    the arrays

must not panic

import ./errors { ReadError, WriteError, refuse }
import ./glyph_map { Glyph, GlyphMap, glyph_of, missing }
import ./opentype
import ./segments { Segment }
import ./soundness

part proofs/format4

// The last character that the format can express.
pub const last_sixteen_bit = 0xFFFF

const header_size = 14

// The header and the padding.
const fixed_size = header_size + 2

const max_length = 0xFFFF

// The format wants a last segment that holds just U+FFFF, whether or not that has a glyph.
const last_segment = Segment { start: last_sixteen_bit, end: last_sixteen_bit + 1, kind: :run }

// Writes the characters up to U+FFFF, which are all that the format can express.
pub fn write(glyphs: GlyphMap) -> List<u8> fails WriteError {
  claim if succeeds { opentype.is_whole(result, 4) and result.size <= max_length }
  claim if succeeds {
    opentype.has_sorted_segments(result) and is_exact(result, glyphs)
  }

  claim if succeeds {
    opentype.has_standard_fields(result) and soundness.is_sound_format4(result)
  }

  claim if succeeds { is_least_length(result.size, glyphs) }
  claim if fails WriteError(error) {
    error is :overflow(length) and length > 65_535 and is_least_length(length, glyphs)
  }

  claim terminates
  claim never panics

  var plan = segments.plan(glyphs.first_items(last_sixteen_bit))
  plan.push(last_segment)
  length = fixed_size + plan.sum(segment => segment.size())
  if length > max_length { fail :overflow(length) }

  lists = lay_out(plan, glyphs)
  subtable = encode(lists, u16(length))
  proof lookups_are_exact(subtable, lists, plan, glyphs)
  subtable
}

// Whether every character that the format can express looks up its glyph.
pub spec fn is_exact(subtable: [u8], glyphs: [Glyph]) -> Bool {
  every character in 0..=0xFFFF {
    opentype.format4_glyph(subtable, u32(character)) == glyph_of(glyphs, character)
  }
}

// Whether some choice of runs and arrays makes a subtable of this length, and none makes a shorter
// one. The header, the padding and the last segment take 24 bytes.
pub spec fn is_least_length(length: Int, glyphs: [Glyph]) -> Bool {
  planned = glyphs[..min(glyphs.size, 0xFFFF)]
  any plan: List<Segment> {
    segments.covers(plan, planned) and length == 24 + segments.total_size(plan)
  }
    and every plan: List<Segment> {
      if segments.covers(plan, planned) { length <= 24 + segments.total_size(plan) }
    }
}

// All of a subtable but its header and padding.
data Lists {
  ends: List<u16> = [],
  starts: List<u16> = [],
  deltas: List<u16> = [],
  distances: List<u16> = [],
  arrays: List<u16> = [],
}

fn lay_out(plan: [Segment], glyphs: [Glyph]) -> Lists {
  proved require is_complete(plan, glyphs), segments.total_size(plan) <= max_length

  claim describes(result, plan, glyphs, plan.size)

  var lists = Lists {}
  for index, segment in plan {
    // The arrays only grow at their end, so the earlier distances stay right.
    invariant describes(lists, plan, glyphs, index)

    lists.ends.push(u16(segment.end - 1))
    lists.starts.push(u16(segment.start))
    match segment.kind {
      :run => {
        lists.deltas.push(glyph_of(glyphs, segment.start) -% u16(segment.start))
        lists.distances.push(0)
      }
      :array => {
        lists.deltas.push(0)
        lists.distances.push(u16(2 * (plan.size - index + lists.arrays.size)))
        lists.arrays.extend(glyphs[segment.start..segment.end])
      }
    }
  }

  lists
}

fn encode(lists: Lists, length: u16) -> List<u8> {
  proved require lists.ends.size > 0, has_segments(lists, lists.ends.size)
  proved require length == fixed_size + 8 * lists.ends.size + 2 * lists.arrays.size

  claim opentype.is_whole(result, 4) and result.size == length and stores(result, lists)
  claim opentype.u16_at(result, 6) == 2 * lists.ends.size and opentype.has_true_hints(result)
  claim opentype.u16_at(result, 4) == 0 and opentype.u16_at(result, 14 + 2 * lists.ends.size) == 0

  Lists { ends, starts, deltas, distances, arrays } = lists
  words = header(length, ends.size) + ends + [0] + starts + deltas + distances + arrays
  to_bytes(words)
}

fn header(length: u16, segment_count: Int) -> List<u16> {
  require 1 <= segment_count <= max_length / segments.segment_size

  claim result.size == 7
    and result[0] == 4
    and result[1] == length
    and result[2] == 0
    and result[3] == 2 * segment_count
  claim result[5] < 16
    and result[4] == 2 << Int(result[5])
    and result[4] <= 2 * segment_count < 2 * result[4]
    and result[6] == 2 * segment_count - result[4]

  language = u16(0)
  entry_selector = u16(segment_count).bit_width() - 1
  search_range = u16(2 << entry_selector)
  count_x2 = u16(2 * segment_count)
  [4, length, language, count_x2, search_range, u16(entry_selector), count_x2 - search_range]
}

fn to_bytes(words: [u16]) -> List<u8> {
  claim result.size == 2 * words.size
  claim every index, word in words { opentype.u16_at(result, 2 * index) == word }

  var bytes = List<u8>()
  for word in words { bytes.put_be16(word) }

  bytes
}

// Reads the subtable at `offset`. The hints for searching add nothing to the segment count, and a
// subtable without a segment for U+FFFF has only one meaning, so those are only flaws.
pub fn read(table: [u8], offset: Size) -> GlyphMap fails ReadError {
  proved require table.be16(offset) == 4

  claim succeeds == soundness.is_sound_format4(opentype.subtable_at(table, offset))
  claim if succeeds {
    is_exact(opentype.subtable_at(table, offset), result) and result.size <= 0x1_0000
  }

  length = table.be16(offset + 2) else refuse(:truncated, offset)
  subtable = table.slice(offset, offset + length) else refuse(:truncated, offset)
  list_size = Int(subtable.be16(6) else refuse(:truncated, offset))
  if list_size % 2 != 0 { refuse(:odd_size, offset + 6) }
  lists_end = fixed_size + 4 * list_size
  if lists_end > subtable.size { refuse(:truncated, offset) }

  var glyphs = List<Glyph>()
  for index in 0..list_size / 2 {
    invariant every earlier in 0..index { opentype.end_code(subtable, earlier) < glyphs.size }
    invariant every earlier in 0..index { opentype.is_segment_in_order(subtable, earlier) }
    invariant every earlier in 0..index { soundness.is_sound_segment(subtable, earlier) }
    invariant glyphs.size == if index == 0 { 0 } else { opentype.end_code(subtable, index - 1) + 1 }
    invariant every character, glyph in glyphs {
      opentype.format4_glyph(subtable, u32(character)) == glyph
    }

    last_at = header_size + 2 * index
    first_at = fixed_size + list_size + 2 * index
    distance_at = first_at + 2 * list_size
    first = subtable.load_be16(first_at)
    last = subtable.load_be16(last_at)
    delta = subtable.load_be16(first_at + list_size)
    distance = Int(subtable.load_be16(distance_at))
    if first < glyphs.size or last < first { refuse(:out_of_order, offset + last_at) }

    glyphs.grow_to(first, missing)
    count = Int(last) - first + 1
    array_at = distance_at + distance
    if distance == 0 {
      glyphs.append(List.filled_by(count, step => u16(first + step) +% delta))
    } else if first == last_sixteen_bit and array_at + 2 > subtable.size {
      // Some font editors leave junk in the last segment's distance, and it's taken to have no
      // glyph.
      glyphs.push(missing)
    } else {
      if distance % 2 != 0 { refuse(:odd_size, offset + distance_at) }
      if array_at < lists_end { refuse(:array_inside_lists, offset + distance_at) }
      if array_at + 2 * count > subtable.size {
        refuse(:array_outside_subtable, offset + distance_at)
      }

      glyphs.append(
        List.filled_by(count, step => shifted(subtable.load_be16(array_at + 2 * step), delta))
      )
    }
  }

  glyphs
}

// An array's glyphs have the delta added too, unless they're missing.
fn shifted(listed: Glyph, delta: u16) -> Glyph {
  if listed == missing { missing } else { listed +% delta }
}

// flaws.stet asks these three questions of a subtable that `read` has accepted.

// The segments are in order, so only the last can start at U+FFFF, and it then ends there too.
pub fn has_last_segment(subtable: [u8]) -> Bool {
  proved require soundness.is_sound_format4(subtable)

  claim result == opentype.has_last_segment(subtable)

  list_size = Int(subtable.load_be16(6))
  list_size > 0 and subtable.load_be16(fixed_size + 2 * list_size - 2) == last_sixteen_bit
}

pub fn is_last_array_outside(subtable: [u8]) -> Bool {
  proved require soundness.is_sound_format4(subtable), opentype.has_last_segment(subtable)

  claim result == soundness.subtable_has_flaw(subtable, :last_array_outside)

  distance_at = fixed_size + 4 * Int(subtable.load_be16(6)) - 2
  distance_at + subtable.load_be16(distance_at) + 2 > subtable.size
}

// With no segments, hints aren't judged.
pub fn has_wrong_hints(subtable: [u8]) -> Bool {
  proved require soundness.is_sound_format4(subtable)

  claim result == soundness.subtable_has_flaw(subtable, :wrong_hints)

  segment_count = Int(subtable.load_be16(6)) / 2
  if segment_count == 0 { return false }

  expected = header(u16(subtable.size), segment_count)
  [4, 5, 6].any(word => subtable.load_be16(2 * word) != expected[word])
}
