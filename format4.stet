// Format 4, the sixteen-bit subtable. It's all 16-bit words:
//
//   7 words     format, length, language, twice the segment count, and three hints for searching
//   a list      each segment's last character
//   1 word      padding
//   a list      each segment's first character
//   a list      each segment's delta, which is added modulo 65,536 to get a glyph
//   a list      0 for a run, or else the distance in bytes from this word to the segment's array
//   the rest    the arrays

must not panic

import ./errors { WriteError }
import ./glyph_map { GlyphMap, glyph_of }
import ./segments { Segment }

pub const last_character = 0xFFFF

// The header and the padding.
const fixed_size = 16

const max_length = 0xFFFF

// Writes the characters up to U+FFFF, which are all that the format can express.
pub fn write(glyphs: GlyphMap) -> List<u8> fails WriteError {
  var plan = segments.plan(glyphs.first_items(last_character))

  // The format wants a last segment that holds just U+FFFF, whether or not that has a glyph.
  plan.push(Segment { start: last_character, end: last_character + 1, kind: :run })
  length = fixed_size + segments.total_size(plan)
  if length > max_length { fail :overflow(length) }

  var ends = List<u16>(), starts = List<u16>(), deltas = List<u16>(), distances = List<u16>()
  var arrays = List<u16>()
  for index, segment in plan {
    ends.push(u16(segment.end - 1))
    starts.push(u16(segment.start))
    match segment.kind {
      :run => {
        deltas.push(glyph_of(glyphs, segment.start) -% u16(segment.start))
        distances.push(0)
      }
      :array => {
        deltas.push(0)
        distances.push(u16(2 * (plan.size - index + arrays.size)))
        arrays.extend(glyphs[segment.start..segment.end])
      }
    }
  }

  to_bytes(header(u16(length), plan.size) + ends + [0] + starts + deltas + distances + arrays)
}

fn header(length: u16, segment_count: Int) -> List<u16> {
  require 1 <= segment_count <= max_length / segments.segment_size

  language = u16(0)
  entry_selector = u16(segment_count).bit_width() - 1
  search_range = u16(2 << entry_selector)
  count_x2 = u16(2 * segment_count)
  [4, length, language, count_x2, search_range, u16(entry_selector), count_x2 - search_range]
}

fn to_bytes(words: [u16]) -> List<u8> {
  var bytes = List<u8>()
  for word in words { bytes.put_be16(word) }
  bytes
}
