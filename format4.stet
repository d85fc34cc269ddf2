// Format 4, the sixteen-bit subtable. It's all 16-bit words:
//
//   7 words     format, length, language, twice the segment count, and three hints for searching
//   a list      each segment's last character
//   1 word      padding
//   a list      each segment's first character
//   a list      each segment's delta, which is added modulo 65,536 to get a glyph
//   a list      0 for a run, or else the distance in bytes from this word to the segment's array
//   the rest    the arrays

must not panic

import ./errors { ReadError, WriteError, refuse }
import ./glyph_map { Glyph, GlyphMap, glyph_of, missing }
import ./segments { Segment }

pub const last_character = 0xFFFF

const header_size = 14

// The header and the padding.
const fixed_size = header_size + 2

const max_length = 0xFFFF

// Writes the characters up to U+FFFF, which are all that the format can express.
pub fn write(glyphs: GlyphMap) -> List<u8> fails WriteError {
  var plan = segments.plan(glyphs.first_items(last_character))

  // The format wants a last segment that holds just U+FFFF, whether or not that has a glyph.
  plan.push(Segment { start: last_character, end: last_character + 1, kind: :run })
  length = fixed_size + plan.sum(segment => segment.size())
  if length > max_length { fail :overflow(length) }

  var ends = List<u16>(), starts = List<u16>(), deltas = List<u16>(), distances = List<u16>()
  var arrays = List<u16>()
  for index, segment in plan {
    ends.push(u16(segment.end - 1))
    starts.push(u16(segment.start))
    match segment.kind {
      :run => {
        deltas.push(glyph_of(glyphs, segment.start) -% u16(segment.start))
        distances.push(0)
      }
      :array => {
        deltas.push(0)
        distances.push(u16(2 * (plan.size - index + arrays.size)))
        arrays.extend(glyphs[segment.start..segment.end])
      }
    }
  }

  to_bytes(header(u16(length), plan.size) + ends + [0] + starts + deltas + distances + arrays)
}

fn header(length: u16, segment_count: Int) -> List<u16> {
  require 1 <= segment_count <= max_length / segments.segment_size

  language = u16(0)
  entry_selector = u16(segment_count).bit_width() - 1
  search_range = u16(2 << entry_selector)
  count_x2 = u16(2 * segment_count)
  [4, length, language, count_x2, search_range, u16(entry_selector), count_x2 - search_range]
}

fn to_bytes(words: [u16]) -> List<u8> {
  var bytes = List<u8>()
  for word in words { bytes.put_be16(word) }
  bytes
}

// Reads the subtable at `offset`. The hints for searching add nothing to the segment count, and a
// subtable without a segment for U+FFFF has only one meaning, so neither is checked.
pub fn read(table: [u8], offset: Size) -> GlyphMap fails ReadError {
  length = table.be16(offset + 2) else refuse(:truncated, offset)
  subtable = table.slice(offset, offset + length) else refuse(:truncated, offset)
  list_size = Int(subtable.be16(6) else refuse(:truncated, offset))
  if list_size % 2 != 0 { refuse(:odd_size, offset + 6) }
  if fixed_size + 4 * list_size > subtable.size { refuse(:truncated, offset) }

  var glyphs = List<Glyph>()
  for index in 0..list_size / 2 {
    last_at = header_size + 2 * index
    first_at = fixed_size + list_size + 2 * index
    distance_at = first_at + 2 * list_size
    first = subtable.load_be16(first_at)
    last = subtable.load_be16(last_at)
    delta = subtable.load_be16(first_at + list_size)
    distance = Int(subtable.load_be16(distance_at))
    if first < glyphs.size or last < first { refuse(:out_of_order, offset + last_at) }

    glyphs.grow_to(first, missing)
    count = Int(last) - first + 1
    array_at = distance_at + distance
    if distance == 0 {
      glyphs.append(List.filled_by(count, step => u16(first + step) +% delta))
    } else if distance % 2 == 0 and array_at + 2 * count <= subtable.size {
      glyphs.append(
        List.filled_by(count, step => shifted(subtable.load_be16(array_at + 2 * step), delta))
      )
    } else if first == last_character and array_at + 2 > subtable.size {
      // Some font editors leave junk in the last segment's distance, and it's taken to have no
      // glyph.
      glyphs.push(missing)
    } else {
      refuse(
        if distance % 2 != 0 { :odd_size } else { :array_outside_subtable },
        offset + distance_at,
      )
    }
  }

  glyphs
}

// An array's glyphs have the delta added too, unless they're missing.
fn shifted(listed: Glyph, delta: u16) -> Glyph {
  if listed == missing { missing } else { listed +% delta }
}
