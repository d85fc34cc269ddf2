import ./opentype
import ./samples { Stretch, glyphs_from, hex, scattered }

fn assign(character: u32, glyph: u16) -> Assignment { Assignment { character, glyph } }

test "a full-range table, worked by hand" {
  table = write_full_range([assign(0x1_F600, 9), assign(0x42, 4), assign(0x41, 3)])
  expect table == hex(
    "0000 0002  0000 0004 00000014  0003 000a 00000014"
      + "000c 0000 00000028 00000000 00000002"
      + "00000041 00000042 00000003"
      + "0001f600 0001f600 00000009"
  )

  for record in 0..opentype.record_count(table) {
    expect opentype.format12_glyph(opentype.subtable_of(table, record), 0x1_F600) == 9
  }
}

test "a table with only sixteen-bit characters, worked by hand" {
  expect write([assign(0x42, 4), assign(0x41, 3), assign(0x1_F600, 0)]) == hex(
    "0000 0002  0000 0003 00000014  0003 0001 00000014"
      + "0004 0020 0000 0004 0004 0001 0000"
      + "0042 ffff  0000  0041 ffff  ffc2 0001  0000 0000"
  )
}

test "a character above U+FFFF adds a full-range subtable, and the records stay in order" {
  expect write([assign(0x1_0000, 1)]).starts_with(
    hex("0000 0004  0000 0003 00000024  0000 0004 0000003c  0003 0001 00000024  0003 000a 0000003c")
  )
}

// Checks each of the characters in every subtable that can express it.
fn expect_exact(table: [u8], assignments: [Assignment], characters: [u32]) {
  for character in characters {
    expected = assignments.first_where(item => item.character == character)?.glyph else 0
    var is_covered = false
    for record in 0..opentype.record_count(table) {
      subtable = opentype.subtable_of(table, record)
      if opentype.is_in_range(subtable, character) {
        expect opentype.glyph(subtable, character) == expected
        is_covered = true
      }
    }

    expect is_covered or expected == 0
  }
}

// These put characters at the start of Unicode, across the end of sixteen bits, and well above.
table Region | start: u32 {
  ascii      | 0
  boundary   | 0xFFF0
  emoji      | 0x1_F600
}

type Sample = List<(Region, List<Stretch>)> where it.size <= 4

fn assignments_from(sample: Sample) -> List<Assignment> {
  var glyphs = Map<u32, u16>()
  for (region, stretches) in sample {
    for index, glyph in glyphs_from(stretches) { glyphs[region.start + u32(index)] = glyph }
  }

  glyphs.map((character, glyph) => assign(character, glyph))
}

test "every subtable gives each character its glyph, and its neighbors none" (sample: Sample) {
  assignments = assignments_from(sample)
  characters =
    assignments.flat_map(item => [max(item.character, 1) - 1, item.character, item.character + 1])
  expect_exact(write(assignments), assignments, characters)
  expect_exact(write_full_range(assignments), assignments, characters)
}

test "what overflows format 4 is reported, and fits in format 12 alone" {
  assignments = glyph_map.to_assignments(scattered(40_000))
  expect write(assignments) fails :overflow(80_032)
  expect_exact(write_full_range(assignments), assignments, [0, 39_999, 40_000])
}
