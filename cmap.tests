import ./opentype
import ./samples { hex }

fn assign(character: u32, glyph: u16) -> Assignment { Assignment { character, glyph } }

test "a full-range table, worked by hand" {
  table = write_full_range([assign(0x1_F600, 9), assign(0x42, 4), assign(0x41, 3)])
  expect table == hex(
    "0000 0002  0000 0004 00000014  0003 000a 00000014"
      + "000c 0000 00000028 00000000 00000002"
      + "00000041 00000042 00000003"
      + "0001f600 0001f600 00000009"
  )

  for record in 0..opentype.record_count(table) {
    expect opentype.format12_glyph(opentype.subtable_of(table, record), 0x1_F600) == 9
  }
}
