import ./cmap { CharacterMap, Options, write_with_options }
import ./format12
import ./samples { Stretch, assign, encoding, glyphs_from, hex, sequence, table_of, three_defaults }
import ./sequence_list { Sequence }

fn flaws_in(table: [u8]) -> List<(Int, FlawKind)> {
  CharacterMap.read(table).flaws().map(flaw => (flaw.offset, flaw.kind))
}

fn kinds_of_flaw(subtable: [u8]) -> List<FlawKind> {
  flaws_in(table_of([(encoding(3, 1), copy subtable)])).map(flaw => flaw.1)
}

// Returns the offsets of a format 14 subtable's flaws.
fn flawed_ranges(subtable: [u8], glyphs: [u16]) -> List<Int> {
  of_format14(format14.read(subtable, 0), glyphs).map(flaw => flaw.offset)
}

fn passes_a_check(table: [u8]) -> Bool {
  map = CharacterMap.read(table) catch _ { return false }
  map.flaws().is_empty() and map.disagreements().is_empty()
}

// Between them, these have each choice of subtables, and Mac Roman in both formats.
fn written_tables() -> List<List<u8>> {
  var tables = List<List<u8>>()
  for other in [assign(0x43, 38), assign(0x2C7, 3), assign(0x1_F600, 900)] {
    for sequences in [List<Sequence>(), [sequence(0x41, 0xFE00, 7)]] {
      for is_full_range in [false, true] {
        for has_mac_roman in [false, true] {
          options = Options { is_full_range, has_mac_roman }
          tables.push(write_with_options([assign(0x41, 36), other], sequences, options))
        }
      }
    }
  }

  tables
}

// A record's flaws.

test "format 12 suits just (0, 4) and (3, 10), and format 4 the other Unicode encodings" {
  unicode = each(directory.unicode_encodings)
  var suited = format4.write([1]), unsuited = format12.write([1])
  if unicode == encoding(0, 4) or unicode == encoding(3, 10) { swap(edit suited, edit unsuited) }
  expect flaws_in(table_of([(unicode, suited)])) == []
  expect flaws_in(table_of([(unicode, unsuited)])) == [(4, :mismatched_format)]
}

test "a skipped subtable is a flaw unless its format, its length field and its length all fit" {
  windows = (encoding(3, 1), format4.write([1]))
  for format in List.filled_by(17, number => number) + [0x104, 0xFFFF] {
    (field_at, field_size) = match format {
      0 | 2 | 4 | 6 => (2, 2)
      8 | 10 | 12 | 13 => (4, 4)
      14 => (2, 4)
      else => (2, 0)
    }

    for length in [u32(0), 3, 9, 12, 13, 0x100, 0x1_0000, 0xFFFF_FFFF] {
      if length > 0xFFFF and field_size < 4 { continue }

      var subtable = hex("{format.hex(4)} ffff ffff ffff ffff ffff")
      for at in 0..field_size {
        subtable[field_at + at] = length.be_bytes()[4 - field_size + at]
      }

      for size in 0..=subtable.size {
        fits = field_at + field_size <= size and (field_size == 0 or length <= size)
        found = flaws_in(table_of([windows, (encoding(4, 0), copy subtable[..size])]))
        expect found == if fits { [] } else { [(12, :subtable_past_end)] }
      }
    }
  }
}

test "each record that leads beyond the table has a flaw, even a repeated one" {
  mac = Record { encoding: encoding(1, 0), offset: each<u32>(59, 60, 61, 0x8000_0000, 0xFFFF_FFFF) }
  table = directory.write([mac, mac, Record { encoding: encoding(3, 1), offset: 28 }])
  expect flaws_in(table + format4.write([1])) == [(4, :subtable_past_end), (12, :subtable_past_end)]
}

test "a subtable may start where the records end, and no sooner" {
  windows = Record { encoding: encoding(3, 1), offset: 28 }
  for offset in 0..=28 {
    custom = Record { encoding: encoding(4, 0), offset: u32(offset) }
    found = flaws_in(directory.write([windows, custom, custom]) + format4.write([1]))
    expect found.filter(flaw => flaw.1 is :subtable_inside_records).map(flaw => flaw.0)
      == if offset < 28 { [12, 20] } else { [] }
  }
}

test "the subtable of (0, 5) may not start among the records either" {
  // The last record is also the start of a format 14 subtable with no selectors.
  table = hex("0000 0003  0000 0005 00000014  0003 0001 0000001e  000e 0000 000a0000  0000")
  expect flaws_in(table + format4.write([1]))
    == [(4, :subtable_inside_records), (20, :subtable_past_end)]
}

// Format 4's flaws.

test "a change to any one hint is a flaw" (stretches: List<Stretch>) {
  subtable = format4.write(glyphs_from(stretches))
  expect kinds_of_flaw(subtable) == []
  for at in 8..14 {
    var changed = copy subtable
    changed[at] ^= 2
    expect kinds_of_flaw(changed) == [:wrong_hints]
  }
}

test "the last segment is a flaw unless it holds U+FFFF alone, and any array is inside" {
  for (words, kinds) in [
    ("ffff 0000 ffff 0005 0000", List<FlawKind>()),
    ("ffff 0000 ffff 0001 0000 ff", []),
    ("ffff 0000 ffff 0001 0002 0007", []),
    ("ffff 0000 ffff 0001 0002 00", [:last_array_outside]),
    ("ffff 0000 ffff 0001 0001", [:last_array_outside]),
    ("ffff 0000 ffff 0001 ffff", [:last_array_outside]),
    ("ffff 0000 fffe 0001 0000", [:no_last_segment]),
    ("fffe 0000 fffe 0001 0000", [:no_last_segment]),
  ] {
    body = hex(words)
    expect kinds_of_flaw(hex("0004 {(14 + body.size).hex(4)} 0000 0002 0002 0000 0000") + body)
      == kinds
  }
}

// Format 14's flaws.

test "a range is flawed if any one of its bases has no drawing" {
  subtable = hex(
    "000e 00000025 00000001  00fe00 00000015 00000000  00000003  000001 02  000004 00  000006 01"
  )

  (base, offsets) =
    each<(Size, List<Int>)>((0, []), (1, [25]), (2, [25]), (3, [25]), (4, [29]), (5, []), (7, [33]))
  var glyphs = List.filled(8, u16(9))
  glyphs[base] = 0
  expect flawed_ranges(subtable, glyphs) == offsets
  expect flawed_ranges(subtable, List.filled(7, u16(9))) == [33]
}

test "a range is flawed once, even in lists that start at different offsets" {
  // The first list's first range is also the second list's count.
  subtable = hex(
    "000e 00000030 00000002  00fe00 00000020 00000000  00fe01 00000024 00000000"
      + "00000003  000000 02  000005 00  000007 00"
  )

  expect flawed_ranges(subtable, [1, 1, 1]) == [40, 44]
}

// The whole report.

test "each kind has a message of its own" {
  messages = FlawKind.all.map(kind => Flaw { kind, offset: 12 }.message())
  expect Set.of(messages).size == FlawKind.all.size
  expect messages.all(message => message.starts_with("at byte 12: "))
}

test "flaws are in order even if a subtable lies among the records" {
  // The second and third records are also a format 4 subtable with no segments.
  table = hex(
    "0000 0005  0005 0000 00000000  0004 0010 00000000  0004 0011 00000000"
      + "0003 0001 0000000c  0003 0000 00000000"
  )

  expect flaws_in(table) == [
    (4, :subtable_inside_records),
    (12, :unsorted_record),
    (12, :no_last_segment),
    (12, :subtable_inside_records),
    (20, :subtable_inside_records),
    (28, :unsorted_record),
    (28, :subtable_inside_records),
    (36, :unsorted_record),
    (36, :rival_encoding),
    (36, :subtable_inside_records),
  ]
}

test "a range's flaw is in order among the others, and once however often (0, 5) repeats" {
  sequences = Record { encoding: encoding(0, 5), offset: 28 }
  table = directory.write([Record { encoding: encoding(3, 1), offset: 57 }, sequences, sequences])
    + three_defaults().1
    + hex("0004 0010 0000 0000 0000 0000 0000  0000")

  expect flaws_in(table)
    == [(12, :unsorted_record), (53, :base_without_drawing), (57, :no_last_segment)]
}

test "a written table doesn't pass a check if it's cut short anywhere" {
  for table in written_tables() {
    for size in 0..=table.size { expect passes_a_check(table[..size]) == (size == table.size) }
  }
}

test "a written table doesn't pass a check if its count of records is too high" {
  for table in written_tables() {
    for count in table[3]..=255 {
      expect passes_a_check(table[..3] + [count] + table[4..]) == (count == table[3])
    }
  }
}

// Generated tables, against a model.

// These are in ascending order.
table Choice   | platform_id: u16 | encoding_id: u16 | is_unicode: Bool {
  oldest       | 0                | 0                | true
  unicode      | 0                | 3                | true
  unicode_full | 0                | 4                | true
  sequences    | 0                | 5                | false
  last_resort  | 0                | 6                | false
  unknown      | 0                | 65535            | false
  mac_roman    | 1                | 0                | false
  iso_ascii    | 2                | 0                | false
  iso_unknown  | 2                | 9                | false
  symbol       | 3                | 0                | false
  windows      | 3                | 1                | true
  shift_jis    | 3                | 2                | false
  windows_full | 3                | 10               | true
  windows_last | 3                | 65535            | false
  custom       | 4                | 6                | false
}

fn Choice.is_rival_among(self, choices: [Choice]) -> Bool {
  match self {
    :last_resort | :iso_ascii | :iso_unknown | :symbol => true
    :sequences | :unknown =>
      not choices.any(other => other is :unicode_full | :windows | :windows_full)
    :shift_jis | :windows_last => not choices.any(other => other is :windows | :windows_full)
    else => false
  }
}

// A subtable at its place in a table, and the flaws that it has under a Unicode encoding.
data Part { offset: u32, bytes: List<u8>, kinds: List<FlawKind> }

// Lays out the subtables that follow this many records. The last is the one for (0, 5).
fn parts_after(record_count: Size) -> List<Part> {
  subtables: List<(List<u8>, List<FlawKind>)> = [
    (format4.write([1]), []),
    (format12.write([1]), []),
    (hex("0004 0010 0000 0000 0009 0009 0009  0000"), [:no_last_segment]),
    (
      hex("0004 0018 0000 0002 0000 0000 0000  0041 0000 0041 0001 0000"),
      [:no_last_segment, :wrong_hints],
    ),
    (
      hex("0004 0018 0000 0002 0002 0000 0002  ffff 0000 ffff 0001 0002"),
      [:last_array_outside, :wrong_hints],
    ),
    (hex("000e 0000000a 00000000"), []),
  ]

  var parts = List<Part>(), offset = u32(4 + 8 * record_count)
  for (bytes, kinds) in subtables {
    parts.push(Part { offset, bytes, kinds })
    offset += u32(bytes.size)
  }

  parts
}

// There's one pick for each encoding, so a record that repeats leads to the same part.
fn Choice.pick(self, parts: [Part], picks: [u8]) -> Part {
  last = parts.size - 1
  parts[if self is :sequences { last } else { Int(picks[Int(self)]) % last }]
}

// Returns the flaws that the record at `index` should have, if it leads to this part.
fn record_kinds(choices: [Choice], index: Size, part: Part) -> List<FlawKind> {
  choice = choices[index]
  is_format12 = part.bytes.load_be16(0) == 12
  var kinds = List<FlawKind>()
  if index > 0 and Int(choice) < Int(choices[index - 1]) { kinds.push(:unsorted_record) }
  if choice.is_rival_among(choices) { kinds.push(:rival_encoding) }
  if choice.is_unicode and is_format12 != (choice is :unicode_full | :windows_full) {
    kinds.push(:mismatched_format)
  }

  kinds
}

test "a check finds the flaws that a table was built with, and no others" (
  drawn: List<Choice>,
  picks: [u8; 15],
) {
  choices = drawn + [each(Choice.unicode, Choice.windows)]
  parts = parts_after(choices.size)
  var records = List<Record>(), expected = List<(Int, FlawKind)>(), unicode_offsets = Set<u32>()
  for index, choice in choices {
    picked = choice.pick(parts, picks)
    offset = picked.offset
    records.push(Record { encoding: encoding(choice.platform_id, choice.encoding_id), offset })
    for kind in record_kinds(choices, index, picked) { expected.push((4 + 8 * index, kind)) }
    if choice.is_unicode { unicode_offsets.add(offset) }
  }

  // A subtable is only judged if a Unicode record leads to it.
  for Part { offset, kinds, .. } in parts {
    if unicode_offsets.has(offset) { expected.append(kinds.map(kind => (Int(offset), kind))) }
  }

  expect flaws_in(directory.write(records) + parts.flat_map(part => part.bytes)) == expected
}
