// The start of a `cmap` table, whose records say where each encoding's subtable is.

must not panic

const header_size = 4
const record_size = 8

pub data Encoding { platform_id: u16, encoding_id: u16 }

pub const unicode_sixteen_bit = Encoding { platform_id: 0, encoding_id: 3 }
pub const unicode_full_range = Encoding { platform_id: 0, encoding_id: 4 }
pub const windows_sixteen_bit = Encoding { platform_id: 3, encoding_id: 1 }
pub const windows_full_range = Encoding { platform_id: 3, encoding_id: 10 }

// Where the subtable of an encoding is. Several encodings may share one.
pub data Record { encoding: Encoding, offset: Size }

// Returns a table of these records, followed by the subtables. A record's offset counts from the
// first subtable. OpenType wants the records in order of platform, and then of encoding.
pub fn write(records: [Record], subtables: [u8]) -> List<u8> {
  var output = List<u8>()
  output.put_be16(0)  // version
  output.put_be16(u16(records.size))
  for record in records {
    output.put_be16(record.encoding.platform_id)
    output.put_be16(record.encoding.encoding_id)
    output.put_be32(u32(header_size + record_size * records.size + record.offset))
  }

  output.extend(subtables)
  output
}
