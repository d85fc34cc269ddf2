// Writing whole tables, and reading them back.

import ./samples {
  Batch, Stretch, assign, encoding, glyphs_from, hex, mac_roman_characters, own_glyphs, scattered,
  sequence, sequences_from,
}

// These put characters at the start of Unicode, across the end of sixteen bits, and well above.
table Region | start: u32 {
  ascii      | 0
  boundary   | 0xFFF0
  emoji      | 0x1_F600
}

type Sample = List<(Region, List<Stretch>)> where it.size <= 4

fn assignments_from(sample: Sample) -> List<Assignment> {
  var glyphs = Map<u32, u16>()
  for (region, stretches) in sample {
    for index, glyph in glyphs_from(stretches) { glyphs[region.start + u32(index)] = glyph }
  }

  glyphs.map((character, glyph) => assign(character, glyph))
}

// Checks each of the characters in every subtable that can express it.
fn expect_exact(table: [u8], assignments: [Assignment], characters: [u32]) {
  for character in characters {
    expected = assignments.first_where(item => item.character == character)?.glyph else 0
    var is_covered = false
    for record in 0..opentype.record_count(table) {
      subtable = opentype.subtable_of(table, record)
      if opentype.is_in_range(subtable, character) {
        expect opentype.glyph(subtable, character) == expected
        is_covered = true
      }
    }

    expect is_covered or expected == 0
  }
}

// Returns each record's encoding and subtable.
fn parts_of(table: [u8]) -> List<(Encoding, List<u8>)> {
  records = directory.read(table)
  List.filled_by(records.size, at => (records[at].encoding, copy opentype.subtable_of(table, at)))
}

// Characters.

test "a full-range table, worked by hand" {
  table = write_full_range([assign(0x1_F600, 9), assign(0x42, 4), assign(0x41, 3)])
  expect table == hex(
    "0000 0002  0000 0004 00000014  0003 000a 00000014"
      + "000c 0000 00000028 00000000 00000002"
      + "00000041 00000042 00000003"
      + "0001f600 0001f600 00000009"
  )

  for record in 0..opentype.record_count(table) {
    expect opentype.format12_glyph(opentype.subtable_of(table, record), 0x1_F600) == 9
  }
}

test "a table with only sixteen-bit characters, worked by hand" {
  expect write([assign(0x42, 4), assign(0x41, 3), assign(0x1_F600, 0)]) == hex(
    "0000 0002  0000 0003 00000014  0003 0001 00000014"
      + "0004 0020 0000 0004 0004 0001 0000"
      + "0042 ffff  0000  0041 ffff  ffc2 0001  0000 0000"
  )
}

test "a character above U+FFFF adds a full-range subtable, and the records stay in order" {
  expect write([assign(0x1_0000, 1)]).starts_with(
    hex("0000 0004  0000 0003 00000024  0000 0004 0000003c  0003 0001 00000024  0003 000a 0000003c")
  )
}

test "every subtable gives each character its glyph, and its neighbors none" (sample: Sample) {
  assignments = assignments_from(sample)
  characters =
    assignments.flat_map(item => [max(item.character, 1) - 1, item.character, item.character + 1])
  expect_exact(write(assignments), assignments, characters)
  expect_exact(write_full_range(assignments), assignments, characters)
}

test "what overflows format 4 is reported, and fits in format 12 alone" {
  assignments = glyph_map.to_assignments(scattered(40_000))
  expect write(assignments) fails :overflow(80_032)
  expect_exact(write_full_range(assignments), assignments, [0, 39_999, 40_000])
}

test "a table that was written reads back the same" (sample: Sample) {
  assignments = assignments_from(sample)
  expected = assignments.filter(item => item.glyph != 0).sorted_by(item => item.character)
  for table in [write(assignments), write_full_range(assignments)] {
    map = CharacterMap.read(table)
    expect map.assignments() == expected and map.disagreements() == [] and map.flaws() == []
    for item in assignments { expect map.glyph(item.character) == item.glyph }
    expect map.glyph(0x11_0000) == 0 and map.glyph(0xFFFF_FFFF) == 0
  }
}

test "a font the size of a Chinese one is read, and written again unchanged" {
  // Most of the ideographs are scattered. The rest are pairs, each of which takes a segment.
  var assignments = List.filled_by(20_992, at => assign(u32(0x4E00 + at), u16(30_000 - at)))
  for pair in 0..2_700 {
    for step in 0..2 {
      assignments.push(assign(u32(0xA100 + 8 * pair + step), u16(pair + step + 1)))
    }
  }

  assignments.push(assign(0x2_0000, 40_000))
  table = write(assignments)
  expect opentype.subtable_of(table, 0).size == 24 + (8 + 2 * 20_992) + 8 * 2_700

  map = CharacterMap.read(table)
  expect map.assignments() == assignments and map.disagreements() == []
  expect write(map.assignments()) == table
}

test "the list of assignments reaches both ends of each range, and the last glyph" {
  assignments = [0, 0xD800, 0xFFFE, 0xFFFF, 0x1_0000, 0x10_FFFF].map(at => assign(u32(at), 0xFFFF))
  expect CharacterMap.read(write(assignments.reversed())).assignments() == assignments
  expect CharacterMap.read(write(assignments[..4])).assignments() == assignments[..4]
}

// Sequences.

test "a table with sequences, worked by hand" {
  sequences = [sequence(0x845B, 0xE_0101, 10), sequence(0x845B, 0xE_0100, 11)]
  expect write_with_sequences([assign(0x845B, 10)], sequences) == hex(
    "0000 0003  0000 0003 0000001c  0000 0005 0000003c  0003 0001 0000001c"
      + "0004 0020 0000 0004 0004 0001 0000  845b ffff  0000  845b ffff  7baf 0001  0000 0000"
      + "000e 00000031 00000002  0e0100 00000000 00000020  0e0101 00000029 00000000"
      + "00000001 00845b 000b"
      + "00000001 00845b 00"
  )
}

test "sequences add one record and a last subtable, and change no other" (
  batches: List<Batch>,
  sample: Sample,
) {
  assignments = assignments_from(sample)
  sequences = sequences_from(batches)
  for (plain, table) in [
    (write(assignments), write_with_sequences(assignments, sequences)),
    (write_full_range(assignments), write_full_range_with_sequences(assignments, sequences)),
  ] {
    if sequences.all(item => item.glyph == 0) {
      expect table == plain
      continue
    }

    added = copy opentype.sequence_subtable_of(table)
    var parts = parts_of(plain)
    parts.insert(parts.size / 2, (encoding(0, 5), added))
    expect parts_of(table) == parts
    expect table.size == plain.size + 8 + added.size and table.ends_with(added)
  }
}

test "with sequences, an overflow is reported as without, unless a sequence is at fault" {
  assignments = glyph_map.to_assignments(scattered(40_000))
  expect write_with_sequences(assignments, [sequence(65, 0xFE00, 1)]) fails :overflow(80_032)
  expect write_with_sequences(assignments, [sequence(65, 66, 1)]) fails :not_a_selector(_)
}

test "a sequence looks up its own glyph, and its base's only if it's a default one" {
  sequences = [
    sequence(0x845B, 0xE_0101, 10),
    sequence(0x845B, 0xE_0100, 11),
    sequence(0x2_0B9F, 0xE_0100, 7),
  ]
  assignments = [assign(0x845B, 10)]
  table = each(
    write_with_sequences(assignments, sequences),
    write_full_range_with_sequences(assignments, sequences),
  )
  map = CharacterMap.read(table)
  for item in sequences {
    expect map.sequence_glyph(item.base, item.selector) == item.glyph
  }

  expect map.sequence_glyph(0x845B, 0xE_0102) == 0 and map.glyph(0x2_0B9F) == 0
  expect CharacterMap.read(write(assignments)).sequence_glyph(0x845B, 0xE_0100) == 0
}

test "sequences that were written read back the same, and write the same table again" (
  batches: List<Batch>,
) {
  assignments = glyph_map.to_assignments(own_glyphs())
  sequences = sequences_from(batches)
  expected = sequences.filter(item => item.glyph != 0).sorted_by(item => (item.base, item.selector))
  table = write_with_sequences(assignments, sequences)
  for map in [
    CharacterMap.read(table),
    CharacterMap.read(write_full_range_with_sequences(assignments, sequences)),
  ] {
    expect map.sequences() == expected and map.assignments() == assignments
    expect map.disagreements() == [] and map.flaws() == [] and map.skipped_encodings() == []
    expect write_with_sequences(map.assignments(), map.sequences()) == table
  }
}

// Mac Roman.

test "Mac Roman adds one record and a subtable before format 14, and changes no other" (
  batches: List<Batch>,
  sample: Sample,
  is_full_range: Bool,
) {
  assignments = assignments_from(sample)
  sequences = sequences_from(batches)
  plain = write_with_options(assignments, sequences, Options { is_full_range })
  table = write_with_options(assignments, sequences, Options { is_full_range, has_mac_roman: true })
  characters = mac_roman_characters()
  if assignments.all(item => item.glyph == 0 or not characters.has(item.character)) {
    expect table == plain
    return
  }

  var parts = parts_of(table)
  (added, subtable) = parts.remove(parts.size / 2)
  expect added == encoding(1, 0) and parts == parts_of(plain)
  expect table.size == plain.size + 8 + subtable.size
  expect table.ends_with(subtable + opentype.sequence_subtable_of(plain))

  map = CharacterMap.read(table)
  expect map.skipped_encodings() == [added] and map.flaws() == [] and map.disagreements() == []
  for code, character in characters {
    expect opentype.code_glyph(subtable, code) == map.glyph(character)
  }
}

test "a table of all Mac Roman's characters" {
  characters = mac_roman_characters()
  assignments = List.filled_by(256, code => assign(characters[code], u16(code)))
  table = write_with_options(assignments, [], Options { has_mac_roman: true })
  expect table.size == 790 and opentype.offset_of(table, 1) == 528
  expect table[528..] == hex("0000 0106 0000") + List.filled_by(256, code => u8(code))
}
