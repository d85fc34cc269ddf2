import ./errors { Reason }
import ./flaws { FlawKind }
import ./samples {
  Batch, Stretch, glyphs_from, hex, mac_roman_characters, own_glyphs, scattered, sequence,
  sequences_from,
}

fn assign(character: u32, glyph: u16) -> Assignment { Assignment { character, glyph } }

test "a full-range table, worked by hand" {
  table = write_full_range([assign(0x1_F600, 9), assign(0x42, 4), assign(0x41, 3)])
  expect table == hex(
    "0000 0002  0000 0004 00000014  0003 000a 00000014"
      + "000c 0000 00000028 00000000 00000002"
      + "00000041 00000042 00000003"
      + "0001f600 0001f600 00000009"
  )

  for record in 0..opentype.record_count(table) {
    expect opentype.format12_glyph(opentype.subtable_of(table, record), 0x1_F600) == 9
  }
}

test "a table with only sixteen-bit characters, worked by hand" {
  expect write([assign(0x42, 4), assign(0x41, 3), assign(0x1_F600, 0)]) == hex(
    "0000 0002  0000 0003 00000014  0003 0001 00000014"
      + "0004 0020 0000 0004 0004 0001 0000"
      + "0042 ffff  0000  0041 ffff  ffc2 0001  0000 0000"
  )
}

test "a character above U+FFFF adds a full-range subtable, and the records stay in order" {
  expect write([assign(0x1_0000, 1)]).starts_with(
    hex("0000 0004  0000 0003 00000024  0000 0004 0000003c  0003 0001 00000024  0003 000a 0000003c")
  )
}

// Checks each of the characters in every subtable that can express it.
fn expect_exact(table: [u8], assignments: [Assignment], characters: [u32]) {
  for character in characters {
    expected = assignments.first_where(item => item.character == character)?.glyph else 0
    var is_covered = false
    for record in 0..opentype.record_count(table) {
      subtable = opentype.subtable_of(table, record)
      if opentype.is_in_range(subtable, character) {
        expect opentype.glyph(subtable, character) == expected
        is_covered = true
      }
    }

    expect is_covered or expected == 0
  }
}

// These put characters at the start of Unicode, across the end of sixteen bits, and well above.
table Region | start: u32 {
  ascii      | 0
  boundary   | 0xFFF0
  emoji      | 0x1_F600
}

type Sample = List<(Region, List<Stretch>)> where it.size <= 4

fn assignments_from(sample: Sample) -> List<Assignment> {
  var glyphs = Map<u32, u16>()
  for (region, stretches) in sample {
    for index, glyph in glyphs_from(stretches) { glyphs[region.start + u32(index)] = glyph }
  }

  glyphs.map((character, glyph) => assign(character, glyph))
}

test "every subtable gives each character its glyph, and its neighbors none" (sample: Sample) {
  assignments = assignments_from(sample)
  characters =
    assignments.flat_map(item => [max(item.character, 1) - 1, item.character, item.character + 1])
  expect_exact(write(assignments), assignments, characters)
  expect_exact(write_full_range(assignments), assignments, characters)
}

test "what overflows format 4 is reported, and fits in format 12 alone" {
  assignments = glyph_map.to_assignments(scattered(40_000))
  expect write(assignments) fails :overflow(80_032)
  expect_exact(write_full_range(assignments), assignments, [0, 39_999, 40_000])
}

test "a table that was written reads back the same" (sample: Sample) {
  assignments = assignments_from(sample)
  expected = assignments.filter(item => item.glyph != 0).sorted_by(item => item.character)
  for table in [write(assignments), write_full_range(assignments)] {
    map = CharacterMap.read(table)
    expect map.assignments() == expected and map.disagreements() == [] and map.flaws() == []
    for item in assignments { expect map.glyph(item.character) == item.glyph }
    expect map.glyph(0x11_0000) == 0 and map.glyph(0xFFFF_FFFF) == 0
  }
}

test "a font the size of a Chinese one is read, and written again unchanged" {
  // Most of the ideographs are scattered. The rest are pairs, each of which takes a segment.
  var assignments = List.filled_by(20_992, at => assign(u32(0x4E00 + at), u16(30_000 - at)))
  for pair in 0..2_700 {
    for step in 0..2 {
      assignments.push(assign(u32(0xA100 + 8 * pair + step), u16(pair + step + 1)))
    }
  }

  assignments.push(assign(0x2_0000, 40_000))
  table = write(assignments)
  expect opentype.subtable_of(table, 0).size == 24 + (8 + 2 * 20_992) + 8 * 2_700

  map = CharacterMap.read(table)
  expect map.assignments() == assignments and map.disagreements() == []
  expect write(map.assignments()) == table
}

test "the list of assignments reaches both ends of each range, and the last glyph" {
  assignments = [0, 0xD800, 0xFFFE, 0xFFFF, 0x1_0000, 0x10_FFFF].map(at => assign(u32(at), 0xFFFF))
  expect CharacterMap.read(write(assignments.reversed())).assignments() == assignments
  expect CharacterMap.read(write(assignments[..4])).assignments() == assignments[..4]
}

test "a table with sequences, worked by hand" {
  sequences = [sequence(0x845B, 0xE_0101, 10), sequence(0x845B, 0xE_0100, 11)]
  expect write_with_sequences([assign(0x845B, 10)], sequences) == hex(
    "0000 0003  0000 0003 0000001c  0000 0005 0000003c  0003 0001 0000001c"
      + "0004 0020 0000 0004 0004 0001 0000  845b ffff  0000  845b ffff  7baf 0001  0000 0000"
      + "000e 00000031 00000002  0e0100 00000000 00000020  0e0101 00000029 00000000"
      + "00000001 00845b 000b"
      + "00000001 00845b 00"
  )
}

// Returns each record's encoding and subtable.
fn parts_of(table: [u8]) -> List<(Encoding, List<u8>)> {
  records = directory.read(table)
  List.filled_by(records.size, at => (records[at].encoding, copy opentype.subtable_of(table, at)))
}

test "sequences add one record and a last subtable, and change no other" (
  batches: List<Batch>,
  sample: Sample,
) {
  assignments = assignments_from(sample)
  sequences = sequences_from(batches)
  for (plain, table) in [
    (write(assignments), write_with_sequences(assignments, sequences)),
    (write_full_range(assignments), write_full_range_with_sequences(assignments, sequences)),
  ] {
    if sequences.all(item => item.glyph == 0) {
      expect table == plain
      continue
    }

    added = copy opentype.sequence_subtable_of(table)
    var parts = parts_of(plain)
    parts.insert(parts.size / 2, (encoding(0, 5), added))
    expect parts_of(table) == parts
    expect table.size == plain.size + 8 + added.size and table.ends_with(added)
  }
}

test "with sequences, an overflow is reported as without, unless a sequence is at fault" {
  assignments = glyph_map.to_assignments(scattered(40_000))
  expect write_with_sequences(assignments, [sequence(65, 0xFE00, 1)]) fails :overflow(80_032)
  expect write_with_sequences(assignments, [sequence(65, 66, 1)]) fails :not_a_selector(_)
}

test "Mac Roman adds one record and a subtable before format 14, and changes no other" (
  batches: List<Batch>,
  sample: Sample,
  is_full_range: Bool,
) {
  assignments = assignments_from(sample)
  sequences = sequences_from(batches)
  plain = write_with_options(assignments, sequences, Options { is_full_range })
  table = write_with_options(assignments, sequences, Options { is_full_range, has_mac_roman: true })
  characters = mac_roman_characters()
  if assignments.all(item => item.glyph == 0 or not characters.has(item.character)) {
    expect table == plain
    return
  }

  var parts = parts_of(table)
  (added, subtable) = parts.remove(parts.size / 2)
  expect added == encoding(1, 0) and parts == parts_of(plain)
  expect table.size == plain.size + 8 + subtable.size
  expect table.ends_with(subtable + opentype.sequence_subtable_of(plain))

  map = CharacterMap.read(table)
  expect map.skipped_encodings() == [added] and map.flaws() == [] and map.disagreements() == []
  for code, character in characters {
    expect opentype.code_glyph(subtable, code) == map.glyph(character)
  }
}

test "a table of all Mac Roman's characters" {
  characters = mac_roman_characters()
  assignments = List.filled_by(256, code => assign(characters[code], u16(code)))
  table = write_with_options(assignments, [], Options { has_mac_roman: true })
  expect table.size == 790 and opentype.offset_of(table, 1) == 528
  expect table[528..] == hex("0000 0106 0000") + List.filled_by(256, code => u8(code))
}

fn encoding(platform_id: u16, encoding_id: u16) -> Encoding {
  Encoding { platform_id, encoding_id }
}

// Builds a table in which each encoding has a subtable of its own.
fn table_of(parts: [(Encoding, List<u8>)]) -> List<u8> {
  var records = List<Record>(), body = List<u8>()
  for (each_encoding, subtable) in parts {
    records.push(Record { encoding: each_encoding, offset: u32(4 + 8 * parts.size + body.size) })
    body.extend(subtable)
  }

  directory.write(records) + body
}

test "lookups use a full-range subtable if there is one, and else prefer Windows's" {
  unicode = (encoding(0, 3), format4.write([1]))
  windows = (encoding(3, 1), format4.write([2]))
  expect CharacterMap.read(table_of([unicode, windows])).glyph(0) == 2

  full_range = (each(encoding(0, 0), encoding(0, 4), encoding(3, 10)), format12.write([3]))
  expect CharacterMap.read(table_of([unicode, full_range, windows])).glyph(0) == 3
}

test "of any two encodings, lookups use the preferred one, unless only the other is full-range" {
  order = [(3, 10), (0, 4), (3, 1), (0, 3), (0, 2), (0, 1), (0, 0)].map(
    ids => encoding(u16(ids.0), u16(ids.1))
  )
  for rank, better in order {
    for worse in order[rank + 1..] {
      for (better_subtable, worse_subtable, glyph) in [
        (format4.write([1]), format4.write([2]), 1),
        (format12.write([1]), format12.write([2]), 1),
        (format12.write([1]), format4.write([2]), 1),
        (format4.write([1]), format12.write([2]), 2),
      ] {
        parts = [(better, better_subtable), (worse, worse_subtable)]
        expect CharacterMap.read(table_of(parts)).glyph(0) == glyph
        expect CharacterMap.read(table_of(parts.reversed())).glyph(0) == glyph
      }
    }
  }
}

test "encodings that have neither Unicode's characters nor sequences are skipped and listed" {
  sequences = (encoding(0, 5), hex("000e 0000000a 00000000"))
  unknown = (encoding(0, 7), hex("000e"))
  mac = (encoding(1, 0), hex("0006 000a 0000 0000 0000"))
  windows = (encoding(3, 1), format4.write([1]))
  map = CharacterMap.read(table_of([sequences, unknown, mac, windows]))
  expect map.skipped_encodings() == [encoding(0, 7), encoding(1, 0)]
}

test "a sequence looks up its own glyph, and its base's only if it's a default one" {
  sequences = [
    sequence(0x845B, 0xE_0101, 10),
    sequence(0x845B, 0xE_0100, 11),
    sequence(0x2_0B9F, 0xE_0100, 7),
  ]
  assignments = [assign(0x845B, 10)]
  table = each(
    write_with_sequences(assignments, sequences),
    write_full_range_with_sequences(assignments, sequences),
  )
  map = CharacterMap.read(table)
  for item in sequences {
    expect map.sequence_glyph(item.base, item.selector) == item.glyph
  }

  expect map.sequence_glyph(0x845B, 0xE_0102) == 0 and map.glyph(0x2_0B9F) == 0
  expect CharacterMap.read(write(assignments)).sequence_glyph(0x845B, 0xE_0100) == 0
}

test "sequences that were written read back the same, and write the same table again" (
  batches: List<Batch>,
) {
  assignments = glyph_map.to_assignments(own_glyphs())
  sequences = sequences_from(batches)
  expected = sequences.filter(item => item.glyph != 0).sorted_by(item => (item.base, item.selector))
  table = write_with_sequences(assignments, sequences)
  for map in [
    CharacterMap.read(table),
    CharacterMap.read(write_full_range_with_sequences(assignments, sequences)),
  ] {
    expect map.sequences() == expected and map.assignments() == assignments
    expect map.disagreements() == [] and map.flaws() == [] and map.skipped_encodings() == []
    expect write_with_sequences(map.assignments(), map.sequences()) == table
  }
}

// The characters from 0 to 2 are default sequences with U+FE00.
fn three_defaults() -> (Encoding, List<u8>) {
  (encoding(0, 5), hex("000e 0000001d 00000001  00fe00 00000015 00000000  00000001 000000 02"))
}

test "a default sequence has the main subtable's glyph" {
  map = CharacterMap.read(table_of([
    (encoding(0, 4), format12.write([1, 0, 3])),
    three_defaults(),
    (encoding(3, 1), format4.write([4, 5, 6])),
  ]))

  expect [0, 1, 2].map(base => map.sequence_glyph(u32(base), 0xFE00)) == [1, 0, 3]
  expect map.sequences() == [sequence(0, 0xFE00, 1), sequence(2, 0xFE00, 3)]
  expect map.flaws() == [Flaw { kind: :base_without_drawing, offset: 28 + 40 + 25 }]
}

test "(0, 5) needs one place, format 14 and a Unicode subtable beside it" {
  windows = (encoding(3, 1), format4.write([1]))
  (parts, reason, offset) = each<(List<(Encoding, List<u8>)>, Reason, Int)>(
    ([three_defaults(), three_defaults(), windows], Reason.duplicate_encoding, 12),
    ([(encoding(0, 5), windows.1), windows], Reason.not_format14, 20),
    ([(encoding(0, 3), three_defaults().1), windows], Reason.unsupported_format, 20),
    ([windows, (encoding(0, 5), hex(""))], Reason.truncated, 52),
    ([three_defaults()], Reason.no_unicode_subtable, 0),
  )

  expect CharacterMap.read(table_of(parts)) fails ReadError { reason, offset }
}

test "a table that can't be read in full is refused" {
  windows = (encoding(3, 1), format4.write([1]))
  format6 = (encoding(0, 3), hex("0006 000a 0000 0000 0000"))
  expect CharacterMap.read(hex("0001 0000")) fails ReadError { reason: :unknown_version, offset: 0 }
  expect CharacterMap.read(table_of([(encoding(3, 0), format4.write([1]))])) fails ReadError {
    reason: :no_unicode_subtable,
    offset: 0,
  }

  expect CharacterMap.read(table_of([windows, windows])) fails ReadError {
    reason: :duplicate_encoding,
    offset: 12,
  }

  expect CharacterMap.read(table_of([format6, windows])) fails ReadError {
    reason: :unsupported_format,
    offset: 20,
  }
}

test "a record may repeat, and a skipped one may lead anywhere" {
  windows = Record { encoding: encoding(3, 1), offset: 36 }
  symbol = Record { encoding: encoding(3, 0), offset: 0xFFFF_FFFF }
  table = directory.write([windows, symbol, windows, Record { ..symbol, offset: 1 }])
  map = CharacterMap.read(table + format4.write([1]))
  expect map.assignments() == [assign(0, 1)] and map.disagreements() == []
}

test "a table that's cut short anywhere is refused, with the start of the part that's cut" {
  // The last character decides which format comes at the end.
  table = write([assign(65, 9), assign(66, 7), assign(67, 5), assign(each(0x100, 0x1_0000), 1)])

  // The directory is read first, and then the last subtable, which is the preferred one.
  count = opentype.record_count(table)
  for size in 0..table.size {
    offset = if size < 4 + 8 * count { 0 } else { opentype.offset_of(table, count - 1) }
    expect CharacterMap.read(table[..size]) fails ReadError { reason: :truncated, offset }
  }
}

// Returns each disagreement's character, main glyph and other glyph.
fn disagreements_in(parts: [(Encoding, List<u8>)]) -> List<(u32, u16, u16)> {
  found = CharacterMap.read(table_of(parts)).disagreements()
  found.map(item => (item.character, item.main_glyph, item.other_glyph))
}

test "a wrong glyph disagrees, and so does a character that either subtable lacks" {
  sixteen_bit = (encoding(3, 1), format4.write([1, 2, 0, 4, 5]))
  full_range = (encoding(3, 10), format12.write([1, 9, 3, 4]))
  expect disagreements_in([sixteen_bit, full_range]) == [(1, 9, 2), (2, 3, 0), (4, 0, 5)]
}

test "above U+FFFF, only full-range subtables are compared" {
  main = (encoding(3, 10), format12.write(List.filled(0xFFFF, u16(0)) + [7, 8]))
  expect disagreements_in([(encoding(3, 1), format4.write([])), main]) == [(0xFFFF, 7, 0)]
  expect disagreements_in([(encoding(0, 4), format12.write([])), main])
    == [(0xFFFF, 7, 0), (0x1_0000, 8, 0)]
}

test "a disagreement names both encodings, and a shared subtable is reported once" {
  table = assemble(format4.write([1]), format12.write([2]), [], [])
  expect CharacterMap.read(table).disagreements() == [
    Disagreement {
      character: 0,
      main_encoding: encoding(3, 10),
      main_glyph: 2,
      other_encoding: encoding(3, 1),
      other_glyph: 1,
    },
  ]
}

test "two copies of a subtable are both reported, since each needs mending" {
  found = CharacterMap.read(table_of([
    (encoding(0, 3), format4.write([1])),
    (encoding(3, 1), format4.write([1])),
    (encoding(3, 10), format12.write([2])),
  ])).disagreements()

  expect found.map(item => item.other_encoding) == [encoding(3, 1), encoding(0, 3)]
}

test "a report is in order of preference, and then of character" {
  found = CharacterMap.read(table_of([
    (encoding(0, 1), format4.write([1, 7, 8])),
    (encoding(0, 3), format12.write([1, 2, 3])),
    (encoding(0, 2), format12.write([4])),
    (encoding(3, 1), format4.write([1, 2, 9])),
  ])).disagreements()

  expect found.all(item => item.main_encoding == encoding(0, 3))
  expect found.map(item => (item.other_encoding, item.character)) == [
    (encoding(3, 1), 2),
    (encoding(0, 2), 0),
    (encoding(0, 2), 1),
    (encoding(0, 2), 2),
    (encoding(0, 1), 1),
    (encoding(0, 1), 2),
  ]
}

type FewGlyphs = List<u16> where it.size <= 4 and it.all(glyph => glyph <= 2)

test "a character is reported exactly when some two subtables differ on it" (
  a: FewGlyphs,
  b: FewGlyphs,
  c: FewGlyphs,
) {
  found = disagreements_in([
    (encoding(0, 3), format4.write(a)),
    (encoding(0, 4), format12.write(b)),
    (encoding(3, 1), format4.write(c)),
  ])

  for character in 0..5 {
    glyphs = Set.of([a, b, c].map(list => list.get(character) else 0))
    expect found.any(item => item.0 == character) == (glyphs.size > 1)
  }
}

fn flaws_in(table: [u8]) -> List<(Int, FlawKind)> {
  CharacterMap.read(table).flaws().map(flaw => (flaw.offset, flaw.kind))
}

// These are in ascending order.
table Choice   | platform_id: u16 | encoding_id: u16 | is_unicode: Bool {
  oldest       | 0                | 0                | true
  unicode      | 0                | 3                | true
  unicode_full | 0                | 4                | true
  sequences    | 0                | 5                | false
  last_resort  | 0                | 6                | false
  unknown      | 0                | 65535            | false
  mac_roman    | 1                | 0                | false
  iso_ascii    | 2                | 0                | false
  iso_unknown  | 2                | 9                | false
  symbol       | 3                | 0                | false
  windows      | 3                | 1                | true
  shift_jis    | 3                | 2                | false
  windows_full | 3                | 10               | true
  windows_last | 3                | 65535            | false
  custom       | 4                | 6                | false
}

fn Choice.is_rival_among(self, choices: [Choice]) -> Bool {
  match self {
    :last_resort | :iso_ascii | :iso_unknown | :symbol => true
    :sequences | :unknown =>
      not choices.any(other => other is :unicode_full | :windows | :windows_full)
    :shift_jis | :windows_last => not choices.any(other => other is :windows | :windows_full)
    else => false
  }
}

// Subtables, each with the flaws that it has under a Unicode encoding.
fn flawed_subtables() -> List<(List<u8>, List<FlawKind>)> {
  [
    (format4.write([1]), []),
    (format12.write([1]), []),
    (hex("0004 0010 0000 0000 0009 0009 0009  0000"), [:no_last_segment]),
    (
      hex("0004 0018 0000 0002 0000 0000 0000  0041 0000 0041 0001 0000"),
      [:no_last_segment, :wrong_hints],
    ),
    (
      hex("0004 0018 0000 0002 0002 0000 0002  ffff 0000 ffff 0001 0002"),
      [:last_array_outside, :wrong_hints],
    ),
  ]
}

test "a check finds the flaws that a table was built with, and no others" (
  drawn: List<Choice>,
  picks: [u8; 15],
) {
  choices = drawn + [each(Choice.unicode, Choice.windows)]
  parts = flawed_subtables()
  no_sequences = hex("000e 0000000a 00000000")
  var records = List<Record>(), expected = List<(Int, FlawKind)>()
  var offsets = [4 + 8 * choices.size] + List<Int>()
  for index, (subtable, _) in parts { offsets.push(offsets[index] + subtable.size) }

  for index, choice in choices {
    offset = u32(
      offsets[if choice is :sequences { parts.size } else { Int(picks[Int(choice)]) % parts.size }]
    )
    records.push(Record { encoding: encoding(choice.platform_id, choice.encoding_id), offset })
    if index > 0 and Int(choice) < Int(choices[index - 1]) {
      expected.push((4 + 8 * index, :unsorted_record))
    }

    if choice.is_rival_among(choices) { expected.push((4 + 8 * index, :rival_encoding)) }

    format = parts[Int(picks[Int(choice)]) % parts.size].0.load_be16(0)
    if choice.is_unicode and (format == 12) != (choice is :unicode_full | :windows_full) {
      expected.push((4 + 8 * index, :mismatched_format))
    }
  }

  for index, (_, kinds) in parts {
    if choices.any(choice => choice.is_unicode and Int(picks[Int(choice)]) % parts.size == index) {
      expected.append(kinds.map(kind => (offsets[index], kind)))
    }
  }

  expect flaws_in(directory.write(records) + parts.flat_map(part => part.0) + no_sequences)
    == expected
}

test "format 12 suits just (0, 4) and (3, 10), and format 4 the other Unicode encodings" {
  unicode = each(directory.unicode_encodings)
  var suited = format4.write([1]), unsuited = format12.write([1])
  if unicode == encoding(0, 4) or unicode == encoding(3, 10) { swap(edit suited, edit unsuited) }
  expect flaws_in(table_of([(unicode, suited)])) == []
  expect flaws_in(table_of([(unicode, unsuited)])) == [(4, :mismatched_format)]
}

test "a skipped subtable is a flaw unless its format, its length field and its length all fit" {
  windows = (encoding(3, 1), format4.write([1]))
  for format in List.filled_by(17, number => number) + [0x104, 0xFFFF] {
    (field_at, field_size) = match format {
      0 | 2 | 4 | 6 => (2, 2)
      8 | 10 | 12 | 13 => (4, 4)
      14 => (2, 4)
      else => (2, 0)
    }

    for length in [u32(0), 3, 9, 12, 13, 0x100, 0x1_0000, 0xFFFF_FFFF] {
      if length > 0xFFFF and field_size < 4 { continue }

      var subtable = hex("{format.hex(4)} ffff ffff ffff ffff ffff")
      for at in 0..field_size {
        subtable[field_at + at] = length.be_bytes()[4 - field_size + at]
      }

      for size in 0..=subtable.size {
        fits = field_at + field_size <= size and (field_size == 0 or length <= size)
        found = flaws_in(table_of([windows, (encoding(4, 0), copy subtable[..size])]))
        expect found == if fits { [] } else { [(12, :subtable_past_end)] }
      }
    }
  }
}

test "each record that leads beyond the table has a flaw, even a repeated one" {
  mac = Record { encoding: encoding(1, 0), offset: each<u32>(59, 60, 61, 0x8000_0000, 0xFFFF_FFFF) }
  table = directory.write([mac, mac, Record { encoding: encoding(3, 1), offset: 28 }])
  expect flaws_in(table + format4.write([1])) == [(4, :subtable_past_end), (12, :subtable_past_end)]
}

fn passes_a_check(table: [u8]) -> Bool {
  map = CharacterMap.read(table) catch _ { return false }
  map.flaws().is_empty() and map.disagreements().is_empty()
}

// Between them, these have each choice of subtables, and Mac Roman in both formats.
fn written_tables() -> List<List<u8>> {
  var tables = List<List<u8>>()
  for other in [assign(0x43, 38), assign(0x2C7, 3), assign(0x1_F600, 900)] {
    for sequences in [List<Sequence>(), [sequence(0x41, 0xFE00, 7)]] {
      for is_full_range in [false, true] {
        for has_mac_roman in [false, true] {
          options = Options { is_full_range, has_mac_roman }
          tables.push(write_with_options([assign(0x41, 36), other], sequences, options))
        }
      }
    }
  }

  tables
}

test "a written table doesn't pass a check if it's cut short anywhere" {
  for table in written_tables() {
    for size in 0..=table.size { expect passes_a_check(table[..size]) == (size == table.size) }
  }
}

test "a written table doesn't pass a check if its count of records is too high" {
  for table in written_tables() {
    for count in table[3]..=255 {
      expect passes_a_check(table[..3] + [count] + table[4..]) == (count == table[3])
    }
  }
}

test "a subtable may start where the records end, and no sooner" {
  windows = Record { encoding: encoding(3, 1), offset: 28 }
  for offset in 0..=28 {
    custom = Record { encoding: encoding(4, 0), offset: u32(offset) }
    found = flaws_in(directory.write([windows, custom, custom]) + format4.write([1]))
    expect found.filter(flaw => flaw.1 is :subtable_inside_records).map(flaw => flaw.0)
      == if offset < 28 { [12, 20] } else { [] }
  }
}

test "the subtable of (0, 5) may not start among the records either" {
  // The last record is also the start of a format 14 subtable with no selectors.
  table = hex("0000 0003  0000 0005 00000014  0003 0001 0000001e  000e 0000 000a0000  0000")
  expect flaws_in(table + format4.write([1]))
    == [(4, :subtable_inside_records), (20, :subtable_past_end)]
}

test "flaws are in order even if a subtable lies among the records" {
  // The second and third records are also a format 4 subtable with no segments.
  table = hex(
    "0000 0005  0005 0000 00000000  0004 0010 00000000  0004 0011 00000000"
      + "0003 0001 0000000c  0003 0000 00000000"
  )

  expect flaws_in(table) == [
    (4, :subtable_inside_records),
    (12, :unsorted_record),
    (12, :no_last_segment),
    (12, :subtable_inside_records),
    (20, :subtable_inside_records),
    (28, :unsorted_record),
    (28, :subtable_inside_records),
    (36, :unsorted_record),
    (36, :rival_encoding),
    (36, :subtable_inside_records),
  ]
}

test "a range's flaw is in order among the others, and once however often (0, 5) repeats" {
  sequences = Record { encoding: encoding(0, 5), offset: 28 }
  table = directory.write([Record { encoding: encoding(3, 1), offset: 57 }, sequences, sequences])
    + three_defaults().1
    + hex("0004 0010 0000 0000 0000 0000 0000  0000")

  expect flaws_in(table)
    == [(12, :unsorted_record), (53, :base_without_drawing), (57, :no_last_segment)]
}

fn kinds_of_flaw(subtable: [u8]) -> List<FlawKind> {
  flaws_in(table_of([(encoding(3, 1), copy subtable)])).map(flaw => flaw.1)
}

test "a change to any one hint is a flaw" (stretches: List<Stretch>) {
  subtable = format4.write(glyphs_from(stretches))
  expect kinds_of_flaw(subtable) == []
  for at in 8..14 {
    var changed = copy subtable
    changed[at] ^= 2
    expect kinds_of_flaw(changed) == [:wrong_hints]
  }
}

test "the last segment is a flaw unless it holds U+FFFF alone, and any array is inside" {
  for (words, kinds) in [
    ("ffff 0000 ffff 0005 0000", List<FlawKind>()),
    ("ffff 0000 ffff 0001 0000 ff", []),
    ("ffff 0000 ffff 0001 0002 0007", []),
    ("ffff 0000 ffff 0001 0002 00", [:last_array_outside]),
    ("ffff 0000 ffff 0001 0001", [:last_array_outside]),
    ("ffff 0000 ffff 0001 ffff", [:last_array_outside]),
    ("ffff 0000 fffe 0001 0000", [:no_last_segment]),
    ("fffe 0000 fffe 0001 0000", [:no_last_segment]),
  ] {
    body = hex(words)
    expect kinds_of_flaw(hex("0004 {(14 + body.size).hex(4)} 0000 0002 0002 0000 0000") + body)
      == kinds
  }
}
