// Looks one sequence up in a subtable that has been read.

part of format14

// Returns a sequence's glyph, or 0 if it has none. `own_glyph` is its base's.
pub fn SequenceSubtable.glyph(self, base: u32, selector: u32, own_glyph: Glyph) -> Glyph {
  claim result == opentype.format14_glyph(@bytes, base, selector, own_glyph)

  proof selectors_rise(@bytes)
  count = @selector_count()
  index = find_last_up_to(@bytes[header_size..], record_size, count, selector) else return missing
  if load_be24(@bytes, record_at(index)) != selector { return missing }
  if is_in_ranges(ranges_of(@bytes, index), base) { return own_glyph }
  explicit_glyph(mappings_of(@bytes, index), base)
}

fn is_in_ranges(ranges: [u8], base: u32) -> Bool {
  proved require soundness.are_sound_ranges(ranges)

  claim result == opentype.is_in_ranges(ranges, base)

  proof ranges_rise(ranges)
  index = find_last_up_to(ranges, range_size, ranges.size / range_size, base) else return false
  (_, last) = load_range(ranges, index)
  base <= last
}

fn explicit_glyph(mappings: [u8], base: u32) -> Glyph {
  proved require soundness.are_sound_mappings(mappings)

  claim result == opentype.explicit_glyph(mappings, base)

  proof mappings_rise(mappings)
  index =
    find_last_up_to(mappings, mapping_size, mappings.size / mapping_size, base) else return missing
  (found, glyph) = load_mapping(mappings, index)
  if found == base { glyph } else { missing }
}

// Searches by halves for the last entry that begins with this code point or a lower one.
fn find_last_up_to(entries: [u8], entry_size: u8, count: Size, code_point: u32) -> Size? {
  proved require entry_size >= code_point_size, entry_size * count <= entries.size

  spec passed = if result is some(index) { index + 1 } else { 0 }

  claim passed <= count
  claim passed == 0 or opentype.u24_at(entries, entry_size * (passed - 1)) <= code_point
  claim passed == count or opentype.u24_at(entries, entry_size * passed) > code_point

  var low = 0, high = count
  while low < high {
    // The entry before `low` isn't past the code point.
    invariant low == 0 or opentype.u24_at(entries, entry_size * (low - 1)) <= code_point

    middle = (low + high) / 2
    if load_be24(entries, entry_size * middle) <= code_point {
      low = middle + 1
    } else {
      high = middle
    }
  }

  if low == 0 { none } else { low - 1 }
}
