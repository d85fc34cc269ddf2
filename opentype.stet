// How OpenType says that software looks a character up, as plainly as it can be written. The claims
// and the tests judge the library by these functions, so the library's own code mustn't call them.

// Format 12 has a 16-byte header, and then groups of three 32-bit numbers.
pub fn group_count(subtable: [u8]) -> Int { u32_at(subtable, 12) }
pub fn start_char_code(subtable: [u8], group: Int) -> Int { u32_at(subtable, 16 + 12 * group) }
pub fn end_char_code(subtable: [u8], group: Int) -> Int { u32_at(subtable, 20 + 12 * group) }
pub fn start_glyph_id(subtable: [u8], group: Int) -> Int { u32_at(subtable, 24 + 12 * group) }

pub fn format12_glyph(subtable: [u8], character: u32) -> Int {
  for group in 0..group_count(subtable) {
    start = start_char_code(subtable, group)
    if start <= character <= end_char_code(subtable, group) {
      return start_glyph_id(subtable, group) + (character - start)
    }
  }

  0
}

// A table has a 4-byte header, and then a record of 8 bytes for each encoding.
pub fn record_count(table: [u8]) -> Int { u16_at(table, 2) }

pub fn subtable_of(table: [u8], record: Int) -> [u8] {
  offset = u32_at(table, 8 + 8 * record)
  table.slice(offset, offset + u32_at(table, offset + 4)) else table[..0]
}

// A field that lies outside the bytes counts as 0, so that a lookup always has an answer.
pub fn u16_at(bytes: [u8], offset: Int) -> Int { Int(bytes.be16(offset) else 0) }
pub fn u32_at(bytes: [u8], offset: Int) -> Int { Int(bytes.be32(offset) else 0) }
