// How OpenType says that software looks a character up, as plainly as it can be written. The claims
// and the tests judge the library by these functions, so the library's own code mustn't call them.

// Format 4 has a 14-byte header, and then four lists with a 16-bit number for each segment. There
// are two bytes of padding after the first list.
pub fn segment_count(subtable: [u8]) -> Int { u16_at(subtable, 6) / 2 }
pub fn end_code(subtable: [u8], segment: Size) -> Int { u16_at(subtable, 14 + 2 * segment) }

pub fn start_code(subtable: [u8], segment: Size) -> Int {
  u16_at(subtable, 16 + 2 * segment_count(subtable) + 2 * segment)
}

pub fn id_delta(subtable: [u8], segment: Size) -> Int {
  u16_at(subtable, 16 + 4 * segment_count(subtable) + 2 * segment)
}

pub fn id_range_offset_address(subtable: [u8], segment: Size) -> Int {
  16 + 6 * segment_count(subtable) + 2 * segment
}

// Only the first segment that ends at or after a character can give it a glyph.
pub fn format4_glyph(subtable: [u8], character: u32) -> Int {
  claim every segment in 0..segment_count(subtable) {
    if is_first_to_reach(subtable, segment, character) {
      result == segment_glyph(subtable, segment, character)
    }
  }

  claim if every segment in 0..segment_count(subtable) { end_code(subtable, segment) < character } {
    result == 0
  }

  for segment in 0..segment_count(subtable) {
    if end_code(subtable, segment) >= character {
      return segment_glyph(subtable, segment, character)
    }
  }

  0
}

pub spec fn is_first_to_reach(subtable: [u8], segment: Size, character: Int) -> Bool {
  end_code(subtable, segment) >= character
    and every earlier in 0..segment { end_code(subtable, earlier) < character }
}

// Software searches the segments by halves, which only works if they're in order and apart.
pub spec fn has_sorted_segments(subtable: [u8]) -> Bool {
  every segment in 0..segment_count(subtable) { is_segment_in_order(subtable, segment) }
}

pub spec fn is_segment_in_order(subtable: [u8], segment: Size) -> Bool {
  start_code(subtable, segment) <= end_code(subtable, segment)
    and (segment == 0 or end_code(subtable, segment - 1) < start_code(subtable, segment))
}

// Whether the segment is a run, or its array is made of the words that follow the four lists.
pub spec fn is_run_or_whole_array(subtable: [u8], segment: Size) -> Bool {
  range_offset = u16_at(subtable, id_range_offset_address(subtable, segment))
  range_offset == 0
    or (range_offset % 2 == 0
      and 16 + 8 * segment_count(subtable) <= array_start(subtable, segment)
      and array_end(subtable, segment) <= subtable.size)
}

pub spec fn array_start(subtable: [u8], segment: Size) -> Int {
  address = id_range_offset_address(subtable, segment)
  address + u16_at(subtable, address)
}

pub spec fn array_end(subtable: [u8], segment: Size) -> Int {
  count = end_code(subtable, segment) - start_code(subtable, segment) + 1
  array_start(subtable, segment) + 2 * count
}

// Software that trusts the hints starts its search with the largest power of two segments that
// there are, and then halves that `entry_selector` times.
pub spec fn has_true_hints(subtable: [u8]) -> Bool {
  search_range = u16_at(subtable, 8)
  entry_selector = u16_at(subtable, 10)
  range_shift = u16_at(subtable, 12)
  entry_selector < 16
    and search_range == 2 << entry_selector
    and search_range <= 2 * segment_count(subtable) < 2 * search_range
    and range_shift == 2 * segment_count(subtable) - search_range
}

// A search may rely on a last segment for U+FFFF alone to stop it.
pub spec fn has_last_segment(subtable: [u8]) -> Bool {
  count = segment_count(subtable)
  count > 0
    and start_code(subtable, count - 1) == 0xFFFF
    and end_code(subtable, count - 1) == 0xFFFF
}

pub fn segment_glyph(subtable: [u8], segment: Size, character: u32) -> Int {
  start = start_code(subtable, segment)
  if character < start { return 0 }

  delta = id_delta(subtable, segment)
  address = id_range_offset_address(subtable, segment)
  range_offset = u16_at(subtable, address)
  if range_offset == 0 { return (delta + character) % 65_536 }

  listed = u16_at(subtable, address + range_offset + 2 * (character - start))
  if listed == 0 { 0 } else { (listed + delta) % 65_536 }
}

// Format 12 has a 16-byte header, and then groups of three 32-bit numbers.
pub fn group_count(subtable: [u8]) -> Int { u32_at(subtable, 12) }
pub fn start_char_code(subtable: [u8], group: Size) -> Int { u32_at(subtable, 16 + 12 * group) }
pub fn end_char_code(subtable: [u8], group: Size) -> Int { u32_at(subtable, 20 + 12 * group) }
pub fn start_glyph_id(subtable: [u8], group: Size) -> Int { u32_at(subtable, 24 + 12 * group) }

pub fn format12_glyph(subtable: [u8], character: u32) -> Int {
  claim every group in 0..group_count(subtable) {
    if group_has(subtable, group, character)
        and every earlier in 0..group { not group_has(subtable, earlier, character) } {
      result == group_glyph(subtable, group, character)
    }
  }

  claim if every group in 0..group_count(subtable) { not group_has(subtable, group, character) } {
    result == 0
  }

  for group in 0..group_count(subtable) {
    if group_has(subtable, group, character) { return group_glyph(subtable, group, character) }
  }

  0
}

pub fn group_has(subtable: [u8], group: Size, character: u32) -> Bool {
  start_char_code(subtable, group) <= character <= end_char_code(subtable, group)
}

pub fn group_glyph(subtable: [u8], group: Size, character: u32) -> Int {
  start_glyph_id(subtable, group) + (character - start_char_code(subtable, group))
}

pub spec fn has_sorted_groups(subtable: [u8]) -> Bool {
  every group in 0..group_count(subtable) { is_group_in_order(subtable, group) }
}

pub spec fn is_group_in_order(subtable: [u8], group: Size) -> Bool {
  start_char_code(subtable, group) <= end_char_code(subtable, group)
    and (group == 0 or end_char_code(subtable, group - 1) < start_char_code(subtable, group))
}

// Format 14 has a 10-byte header, and then a record of 11 bytes for each selector.
pub fn selector_count(subtable: [u8]) -> Int { u32_at(subtable, 6) }
pub fn var_selector(subtable: [u8], record: Size) -> Int { u24_at(subtable, 10 + 11 * record) }
pub fn default_offset(subtable: [u8], record: Size) -> Int { u32_at(subtable, 13 + 11 * record) }
pub fn explicit_offset(subtable: [u8], record: Size) -> Int { u32_at(subtable, 17 + 11 * record) }

// The characters that have Unicode's property Variation_Selector.
pub spec fn is_variation_selector(character: Int) -> Bool {
  (0x180B <= character <= 0x180F and character != 0x180E)
    or 0xFE00 <= character <= 0xFE0F
    or 0xE_0100 <= character <= 0xE_01EF
}

// These return the entries that follow a list's count. An offset of 0 means that there's no list.
pub fn default_list(subtable: [u8], record: Size) -> [u8] {
  offset = default_offset(subtable, record)
  if offset == 0 { return subtable[..0] }
  subtable.slice(offset + 4, offset + 4 + 4 * u32_at(subtable, offset)) else subtable[..0]
}

pub fn explicit_list(subtable: [u8], record: Size) -> [u8] {
  offset = explicit_offset(subtable, record)
  if offset == 0 { return subtable[..0] }
  subtable.slice(offset + 4, offset + 4 + 5 * u32_at(subtable, offset)) else subtable[..0]
}

// A default list has ranges of 4 bytes: the first base, and how many more there are.
pub fn range_count(list: [u8]) -> Int { list.size / 4 }
pub fn range_start(list: [u8], range: Size) -> Int { u24_at(list, 4 * range) }

pub fn range_end(list: [u8], range: Size) -> Int {
  range_start(list, range) + u8_at(list, 4 * range + 3)
}

// An explicit list has mappings of 5 bytes: a base, and its glyph.
pub fn mapping_count(list: [u8]) -> Int { list.size / 5 }
pub fn mapped_base(list: [u8], mapping: Size) -> Int { u24_at(list, 5 * mapping) }
pub fn mapped_glyph(list: [u8], mapping: Size) -> Int { u16_at(list, 5 * mapping + 3) }

// `own_glyph` is what the main subtable gives the base.
pub fn format14_glyph(subtable: [u8], base: u32, selector: u32, own_glyph: Int) -> Int {
  claim every record in 0..selector_count(subtable) {
    if var_selector(subtable, record) == selector
        and every earlier in 0..record { var_selector(subtable, earlier) != selector } {
      result == record_glyph(subtable, record, base, own_glyph)
    }
  }

  claim if every record in 0..selector_count(subtable) {
    var_selector(subtable, record) != selector
  } {
    result == 0
  }

  for record in 0..selector_count(subtable) {
    if var_selector(subtable, record) == selector {
      return record_glyph(subtable, record, base, own_glyph)
    }
  }

  0
}

pub fn record_glyph(subtable: [u8], record: Size, base: u32, own_glyph: Int) -> Int {
  if is_in_ranges(default_list(subtable, record), base) { return own_glyph }
  explicit_glyph(explicit_list(subtable, record), base)
}

pub spec fn is_default(subtable: [u8], base: u32, selector: u32) -> Bool {
  any record in 0..selector_count(subtable) {
    var_selector(subtable, record) == selector
      and is_in_ranges(default_list(subtable, record), base)
  }
}

pub fn is_in_ranges(list: [u8], base: Int) -> Bool {
  claim result == any range in 0..range_count(list) {
    range_start(list, range) <= base <= range_end(list, range)
  }

  for range in 0..range_count(list) {
    if range_start(list, range) <= base <= range_end(list, range) { return true }
  }

  false
}

pub fn explicit_glyph(list: [u8], base: Int) -> Int {
  claim every mapping in 0..mapping_count(list) {
    if mapped_base(list, mapping) == base
        and every earlier in 0..mapping { mapped_base(list, earlier) != base } {
      result == mapped_glyph(list, mapping)
    }
  }

  claim if every mapping in 0..mapping_count(list) { mapped_base(list, mapping) != base } {
    result == 0
  }

  for mapping in 0..mapping_count(list) {
    if mapped_base(list, mapping) == base { return mapped_glyph(list, mapping) }
  }

  0
}

// Formats 0 and 6 give glyphs to the codes of an encoding such as Mac Roman. Format 0 has a 6-byte
// header, and then a byte for each of 256 codes. Format 6 has a 10-byte header, and then a 16-bit
// number for each code from the first.
pub fn first_code(subtable: [u8]) -> Int { u16_at(subtable, 6) }
pub fn entry_count(subtable: [u8]) -> Int { u16_at(subtable, 8) }

pub fn code_glyph(subtable: [u8], code: Size) -> Int {
  entry = code - first_code(subtable)
  match format(subtable) {
    0 if code < 256 => u8_at(subtable, 6 + code)
    6 if 0 <= entry < entry_count(subtable) => u16_at(subtable, 10 + 2 * entry)
    else => 0
  }
}

// Whether the subtable has just its header and its glyphs, for codes below 256 and language 0.
pub spec fn is_code_table(subtable: [u8]) -> Bool {
  u16_at(subtable, 4) == 0
    and ((is_whole(subtable, 0) and subtable.size == 262)
      or (is_whole(subtable, 6)
        and subtable.size == 10 + 2 * entry_count(subtable)
        and first_code(subtable) + entry_count(subtable) <= 256))
}

// A table has a 4-byte header, and then a record of 8 bytes for each encoding.
pub fn record_count(table: [u8]) -> Int { u16_at(table, 2) }
pub fn platform_id(table: [u8], record: Size) -> Int { u16_at(table, 4 + 8 * record) }
pub fn encoding_id(table: [u8], record: Size) -> Int { u16_at(table, 6 + 8 * record) }
pub fn offset_of(table: [u8], record: Size) -> Int { u32_at(table, 8 + 8 * record) }

// Unicode's own platform is 0, where encodings 5 and 6 are for other kinds of subtable. Windows
// is 3.
pub fn is_unicode(table: [u8], record: Size) -> Bool {
  platform = platform_id(table, record)
  encoding = encoding_id(table, record)
  (platform == 0 and encoding <= 4) or (platform == 3 and encoding is 1 | 10)
}

pub fn is_for_sequences(table: [u8], record: Size) -> Bool {
  platform_id(table, record) == 0 and encoding_id(table, record) == 5
}

pub fn is_mac_roman(table: [u8], record: Size) -> Bool {
  platform_id(table, record) == 1 and encoding_id(table, record) == 0
}

// Returns the subtable of variation sequences, or no bytes if the table has none.
pub fn sequence_subtable_of(table: [u8]) -> [u8] {
  claim if any record in 0..record_count(table) { is_for_sequences(table, record) } {
    any record in 0..record_count(table) {
      is_for_sequences(table, record) and result == subtable_of(table, record)
    }
  } else {
    result.is_empty()
  }

  for record in 0..record_count(table) {
    if is_for_sequences(table, record) { return subtable_of(table, record) }
  }

  table[..0]
}

// Where a Unicode encoding comes in the order that software prefers, starting from 0.
pub spec fn rank(platform: Int, encoding: Int) -> Int {
  match (platform, encoding) {
    (3, 10) => 0
    (0, 4) => 1
    (3, 1) => 2
    (0, 3) => 3
    (0, 2) => 4
    (0, 1) => 5
    (0, 0) => 6
    else => 7
  }
}

pub spec fn rank_of(table: [u8], record: Size) -> Int {
  rank(platform_id(table, record), encoding_id(table, record))
}

pub fn subtable_of(table: [u8], record: Size) -> [u8] {
  subtable_at(table, offset_of(table, record))
}

pub fn subtable_at(table: [u8], offset: Size) -> [u8] {
  table.slice(offset, offset + length_at(table, offset)) else table[..0]
}

// Returns the length field of the subtable at `offset`.
pub fn length_at(bytes: [u8], offset: Size) -> Int {
  match u16_at(bytes, offset) {
    0 | 2 | 4 | 6 => u16_at(bytes, offset + 2)
    14 => u32_at(bytes, offset + 2)
    else => u32_at(bytes, offset + 4)
  }
}

pub fn format(subtable: [u8]) -> Int { u16_at(subtable, 0) }

// Whether the subtable has this format, and its length field counts all of its bytes.
pub fn is_whole(subtable: [u8], wanted_format: Int) -> Bool {
  subtable.size >= (if wanted_format is 6 | 14 { 10 } else { 16 })
    and format(subtable) == wanted_format
    and length_at(subtable, 0) == subtable.size
}

pub spec fn is_well_formed(subtable: [u8]) -> Bool {
  (is_whole(subtable, 4) and has_sorted_segments(subtable))
    or (is_whole(subtable, 12) and has_sorted_groups(subtable))
}

// What OpenType asks of the fields that our lookup doesn't need, though other software may. The
// language and the padding are 0, and no lookup leaves the subtable.
pub spec fn has_standard_fields(subtable: [u8]) -> Bool {
  if format(subtable) != 4 { return u16_at(subtable, 2) == 0 and u32_at(subtable, 8) == 0 }

  u16_at(subtable, 4) == 0
    and u16_at(subtable, 14 + 2 * segment_count(subtable)) == 0
    and has_true_hints(subtable)
    and has_last_segment(subtable)
    and every segment in 0..segment_count(subtable) { is_run_or_whole_array(subtable, segment) }
}

pub spec fn agree(a: [u8], b: [u8]) -> Bool {
  every character: u32 { agree_on(a, b, character) }
}

pub spec fn agree_on(a: [u8], b: [u8], character: u32) -> Bool {
  not is_in_range(a, character)
    or not is_in_range(b, character)
    or glyph(a, character) == glyph(b, character)
}

pub fn is_in_range(subtable: [u8], character: u32) -> Bool {
  format(subtable) != 4 or character <= 0xFFFF
}

pub fn glyph(subtable: [u8], character: u32) -> Int {
  match format(subtable) {
    4 => format4_glyph(subtable, character)
    12 => format12_glyph(subtable, character)
    else => 0
  }
}

// A field that lies outside the bytes counts as 0, so that a lookup always has an answer.
pub fn u8_at(bytes: [u8], offset: Int) -> Int { Int(bytes.get(offset) else 0) }
pub fn u16_at(bytes: [u8], offset: Int) -> Int { Int(bytes.be16(offset) else 0) }
pub fn u32_at(bytes: [u8], offset: Int) -> Int { Int(bytes.be32(offset) else 0) }

pub fn u24_at(bytes: [u8], offset: Int) -> Int {
  if offset < 0 or offset > bytes.size - 3 { return 0 }
  65_536 * u8_at(bytes, offset) + u16_at(bytes, offset + 1)
}
