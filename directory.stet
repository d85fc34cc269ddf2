// The start of a `cmap` table, whose records say where each encoding's subtable is.

must not panic

import ./errors { ReadError, refuse }
import ./opentype
import ./soundness

const header_size = 4
const record_size = 8

pub data Encoding { platform_id: u16, encoding_id: u16 }

pub const unicode_sixteen_bit = Encoding { platform_id: 0, encoding_id: 3 }
pub const unicode_full_range = Encoding { platform_id: 0, encoding_id: 4 }
pub const windows_sixteen_bit = Encoding { platform_id: 3, encoding_id: 1 }
pub const windows_full_range = Encoding { platform_id: 3, encoding_id: 10 }

// This one's subtable has sequences, and no characters.
pub const variation_sequences = Encoding { platform_id: 0, encoding_id: 5 }

// This one is written on request, and never read.
pub const mac_roman = Encoding { platform_id: 1, encoding_id: 0 }

// The encodings whose character codes are Unicode's, with those that software prefers first. The
// last three are from before Unicode 2.0.
pub const unicode_encodings = [
  windows_full_range,
  unicode_full_range,
  windows_sixteen_bit,
  unicode_sixteen_bit,
  Encoding { platform_id: 0, encoding_id: 2 },
  Encoding { platform_id: 0, encoding_id: 1 },
  Encoding { platform_id: 0, encoding_id: 0 },
]

pub fn Encoding.is_skipped(self) -> Bool {
  not unicode_encodings.has(self) and self != variation_sequences
}

// Where an encoding's subtable is, from the start of the table. Several encodings may share one.
pub data Record { encoding: Encoding, offset: u32 }

// Whether the table has this record at `index`.
pub spec fn Record.is_at(self, table: [u8], index: Size) -> Bool {
  @encoding.is_at(table, index) and @offset == opentype.offset_of(table, index)
}

pub spec fn Encoding.is_at(self, table: [u8], index: Size) -> Bool {
  @platform_id == opentype.platform_id(table, index)
    and @encoding_id == opentype.encoding_id(table, index)
}

pub spec fn Encoding.rank(self) -> Int { opentype.rank(@platform_id, @encoding_id) }

// Returns where the record at this index is, and so where a directory of this many ends.
pub fn size(record_count: Size) -> Int { header_size + record_size * record_count }

// OpenType wants the records in order of platform, and then of encoding.
pub fn write(records: [Record]) -> List<u8> {
  require records.size <= u16.max_value()

  claim result.size == size(records.size) and opentype.record_count(result) == records.size
  claim soundness.has_sound_directory(result)
  claim every index, record in records { record.is_at(result, index) }

  var output = List<u8>()
  output.put_be16(0)  // version
  output.put_be16(u16(records.size))
  for record in records {
    output.put_be16(record.encoding.platform_id)
    output.put_be16(record.encoding.encoding_id)
    output.put_be32(record.offset)
  }

  output
}

// Accepts the records in any order.
pub fn read(table: [u8]) -> List<Record> fails ReadError {
  claim succeeds == soundness.has_sound_directory(table)
  claim if succeeds {
    result.size == opentype.record_count(table) and every index, record in result {
      record.is_at(table, index)
        and unicode_encodings.has(record.encoding) == opentype.is_unicode(table, index)
    }
  }

  count = table.be16(2) else refuse(:truncated, 0)
  if table.load_be16(0) != 0 { refuse(:unknown_version, 0) }
  if size(count) > table.size { refuse(:truncated, 0) }

  List.filled_by(count, index => {
    at = size(index)
    encoding = Encoding { platform_id: table.load_be16(at), encoding_id: table.load_be16(at + 2) }
    Record { encoding, offset: table.load_be32(at + 4) }
  })
}
