// What the claims of the exported functions mean, in terms of OpenType's own lookup.

part of cmap

// Whether every subtable of characters is well formed and gives the right glyph for each one in its
// range, and no character that has a drawing is outside all of their ranges.
pub spec fn is_exact(table: [u8], assignments: [Assignment]) -> Bool {
  count = opentype.record_count(table)
  count > 0
    and opentype.is_unicode(table, count - 1)
    and every record in 0..count {
      subtable = opentype.subtable_of(table, record)
      if opentype.is_mac_roman(table, record) {
        is_exact_mac_roman(subtable, assignments)
      } else {
        opentype.is_for_sequences(table, record) or is_exact_subtable(subtable, assignments)
      }
    }
    and every item in assignments {
      item.glyph == 0
        or opentype.is_in_range(opentype.subtable_of(table, count - 1), item.character)
    }
}

pub spec fn is_exact_subtable(subtable: [u8], assignments: [Assignment]) -> Bool {
  opentype.is_well_formed(subtable)
    and opentype.has_standard_fields(subtable)
    and every character: u32 {
      if opentype.is_in_range(subtable, character) {
        glyph_map.is_right_glyph(assignments, character, opentype.glyph(subtable, character))
      }
    }
}

pub spec fn is_exact_mac_roman(subtable: [u8], assignments: [Assignment]) -> Bool {
  opentype.is_code_table(subtable) and every code in 0..256 {
    character = mac_roman.character_of(code)
    glyph_map.is_right_glyph(assignments, character, opentype.code_glyph(subtable, code))
  }
}

// Whether the table is sound and tidy, and has just what was assigned.
pub spec fn is_written(table: [u8], assignments: [Assignment], sequences: [Sequence]) -> Bool {
  is_exact(table, assignments)
    and subtables_agree(table)
    and soundness.is_sound_table(table)
    and has_tidy_records(table)
    and glyph_map.from_assignments(assignments) returns glyphs
    and format14.is_exact(opentype.sequence_subtable_of(table), sequences, glyphs)
}

// Whether each subtable of characters is what its format's writer makes of these glyphs alone.
pub spec fn depends_only_on(table: [u8], glyphs: glyph_map.GlyphMap) -> Bool {
  every record in 0..opentype.record_count(table) {
    subtable = opentype.subtable_of(table, record)
    match opentype.format(subtable) {
      4 => format4.write(glyphs) returns written and subtable == written
      12 => subtable == format12.write(glyphs)
      0 | 6 => subtable == mac_roman.write(glyphs)
      else => opentype.is_for_sequences(table, record)
    }
  }
}

// Which subtables a table has.
pub data Layout { has_format4: Bool, has_format12: Bool, has_mac_roman: Bool, has_sequences: Bool }

pub spec fn layout_for(
  assignments: [Assignment],
  sequences: [Sequence],
  options: Options,
) -> Layout {
  Layout {
    has_format4: not options.is_full_range,
    has_format12: options.is_full_range
      or any item in assignments { item.character > 0xFFFF and item.glyph != 0 },
    has_mac_roman: options.has_mac_roman and mac_roman.has_a_drawing(assignments),
    has_sequences: sequence_list.have_a_drawing(sequences),
  }
}

// Whether the table has just these subtables' records, in order, and then one copy of each
// subtable, with no spare byte.
pub spec fn has_layout(table: [u8], layout: Layout) -> Bool {
  Layout { has_format4, has_format12, has_mac_roman, has_sequences } = layout

  // The indexes of the records.
  full_range = one_if(has_format4)
  sequences = full_range + one_if(has_format12)
  mac = sequences + one_if(has_sequences)
  windows = mac + one_if(has_mac_roman)
  count = windows + one_if(has_format4) + one_if(has_format12)

  // The offsets of the subtables.
  sixteen_bit_at = 4 + 8 * count
  full_range_at = sixteen_bit_at + size_if(has_format4, table, 0)
  mac_at = full_range_at + size_if(has_format12, table, full_range)
  sequences_at = mac_at + size_if(has_mac_roman, table, mac)

  opentype.record_count(table) == count
    and table.size == sequences_at + size_if(has_sequences, table, sequences)
    and (not has_format4 or is_record(table, 0, (0, 3, 4), sixteen_bit_at))
    and (not has_format12 or is_record(table, full_range, (0, 4, 12), full_range_at))
    and (not has_sequences or is_record(table, sequences, (0, 5, 14), sequences_at))
    and (not has_mac_roman
      or is_record(table, mac, (1, 0, 0), mac_at)
      or is_record(table, mac, (1, 0, 6), mac_at))
    and (not has_format4 or is_record(table, windows, (3, 1, 4), sixteen_bit_at))
    and (not has_format12 or is_record(table, count - 1, (3, 10, 12), full_range_at))
}

spec fn one_if(is_there: Bool) -> Int {
  if is_there { 1 } else { 0 }
}

spec fn size_if(is_there: Bool, table: [u8], record: Size) -> Int {
  if is_there { opentype.subtable_of(table, record).size } else { 0 }
}

spec fn is_record(table: [u8], record: Size, kind: (Int, Int, Int), offset: Int) -> Bool {
  record_of(table, record) == kind and opentype.offset_of(table, record) == offset
}

// Whether each record is of a kind that we write, leads beyond the records, and is higher than all
// those before it.
spec fn has_tidy_records(table: [u8]) -> Bool {
  every record in 0..opentype.record_count(table) {
    record_of(table, record) is (0, 3, 4)
        | (0, 4, 12)
        | (0, 5, 14)
        | (1, 0, 0 | 6)
        | (3, 1, 4)
        | (3, 10, 12)
      and opentype.offset_of(table, record) >= 4 + 8 * opentype.record_count(table)
      and every earlier in 0..record {
        soundness.sort_key(table, earlier) < soundness.sort_key(table, record)
      }
  }
}

// Returns a record's platform and encoding, and its subtable's format.
spec fn record_of(table: [u8], record: Size) -> (Int, Int, Int) {
  (
    opentype.platform_id(table, record),
    opentype.encoding_id(table, record),
    opentype.format(opentype.subtable_of(table, record)),
  )
}

// Whether each subtable of characters is as short as its format allows.
pub spec fn is_smallest(table: [u8], glyphs: [u16]) -> Bool {
  every record in 0..opentype.record_count(table) {
    subtable = opentype.subtable_of(table, record)
    if opentype.format(subtable) == 4 {
      format4.is_least_length(subtable.size, glyphs)
    } else if opentype.is_mac_roman(table, record) {
      mac_roman.is_smallest(subtable, glyphs)
    } else {
      opentype.is_for_sequences(table, record) or format12.is_least_length(subtable.size, glyphs)
    }
  }
}

// This is about the Unicode subtables, and `mac_roman_agrees` has the rest.
pub spec fn subtables_agree(table: [u8]) -> Bool {
  every first in 0..opentype.record_count(table) {
    every second in 0..opentype.record_count(table) {
      opentype.is_for_sequences(table, first)
        or opentype.is_for_sequences(table, second)
        or opentype.is_mac_roman(table, first)
        or opentype.is_mac_roman(table, second)
        or opentype.agree(opentype.subtable_of(table, first), opentype.subtable_of(table, second))
    }
  }
}

// Whether the map has just the table's Unicode subtables, as OpenType defines them.
pub spec fn CharacterMap.is_reading_of(self, table: [u8]) -> Bool {
  is_in(table, @main)
    and every other in @others { is_in(table, other) }
    and every record in 0..opentype.record_count(table) {
      if opentype.is_unicode(table, record) {
        @main.is_reading_of(opentype.subtable_of(table, record))
          or any other in @others { other.is_reading_of(opentype.subtable_of(table, record)) }
      }
    }
}

spec fn is_in(table: [u8], subtable: UnicodeSubtable) -> Bool {
  any record in 0..opentype.record_count(table) {
    opentype.is_unicode(table, record)
      and subtable.is_reading_of(opentype.subtable_of(table, record))
  }
}

pub spec fn CharacterMap.has_sequences_of(self, table: [u8]) -> Bool {
  subtables.is_sequence_subtable_of(@sequence_subtable, table)
}

// Whether the main subtable is the most preferred one in format 12, or else the most preferred one.
pub spec fn CharacterMap.has_preferred_main(self, table: [u8]) -> Bool {
  every record in 0..opentype.record_count(table) {
    if opentype.is_unicode(table, record) {
      is_full_range = opentype.format(opentype.subtable_of(table, record)) == 12
      if is_full_range == @main.is_full_range {
        @main.encoding.rank() <= opentype.rank_of(table, record)
      } else {
        @main.is_full_range
      }
    }
  }
}

// Whether each subtable goes by the most preferred of the encodings that lead to it, and so is
// there only once.
pub spec fn CharacterMap.has_preferred_names(self, table: [u8]) -> Bool {
  has_preferred_name(table, @main) and every other in @others {
    has_preferred_name(table, other) and other.encoding != @main.encoding
  }
}

spec fn has_preferred_name(table: [u8], subtable: UnicodeSubtable) -> Bool {
  any record in 0..opentype.record_count(table) {
    subtable.encoding.is_at(table, record)
      and opentype.is_unicode(table, record)
      and subtable.is_reading_of(opentype.subtable_of(table, record))
      and every other in 0..opentype.record_count(table) {
        opentype.offset_of(table, other) != opentype.offset_of(table, record)
          or subtable.encoding.rank() <= opentype.rank_of(table, other)
      }
  }
}

// Whether each Unicode subtable is there under an encoding that leads to it. So a report names
// every subtable that needs mending, even if two of them have the same glyphs.
pub spec fn CharacterMap.names_every_subtable(self, table: [u8]) -> Bool {
  every record in 0..opentype.record_count(table) {
    if opentype.is_unicode(table, record) {
      offset = opentype.offset_of(table, record)
      leads_to(table, @main.encoding, offset)
        or any other in @others { leads_to(table, other.encoding, offset) }
    }
  }
}

spec fn leads_to(table: [u8], encoding: Encoding, offset: Int) -> Bool {
  any record in 0..opentype.record_count(table) {
    encoding.is_at(table, record) and opentype.offset_of(table, record) == offset
  }
}

// Whether these are the encodings of just the records that aren't read.
pub spec fn are_skipped(encodings: [Encoding], table: [u8]) -> Bool {
  every encoding in encodings {
    any record in 0..opentype.record_count(table) {
      encoding.is_at(table, record) and not is_read(table, record)
    }
  }
    and every record in 0..opentype.record_count(table) {
      is_read(table, record) or any encoding in encodings { encoding.is_at(table, record) }
    }
}

spec fn is_read(table: [u8], record: Size) -> Bool {
  opentype.is_unicode(table, record) or opentype.is_for_sequences(table, record)
}

// Whether the map has all of the table's flaws and no others, in order.
pub spec fn CharacterMap.has_flaws_of(self, table: [u8]) -> Bool {
  flaws.are_just_those_of(@flaws(), table, @main.glyphs)
}

pub spec fn Disagreement.is_between(self, main: UnicodeSubtable, other: UnicodeSubtable) -> Bool {
  subtables.differ_on(main, other, @character)
    and @main_encoding == main.encoding
    and @main_glyph == glyph_of(main.glyphs, @character)
    and @other_encoding == other.encoding
    and @other_glyph == glyph_of(other.glyphs, @character)
}

// A report is in this order, so it never repeats itself.
pub spec fn Disagreement.comes_before(self, next: Disagreement) -> Bool {
  @other_encoding.rank() < next.other_encoding.rank()
    or (@other_encoding == next.other_encoding and @character < next.character)
}

pub spec fn are_all_listed(
  found: [Disagreement],
  main: UnicodeSubtable,
  other: UnicodeSubtable,
) -> Bool {
  every character: u32 {
    if subtables.differ_on(main, other, character) {
      any item in found { item.character == character and item.is_between(main, other) }
    }
  }
}

// Checking a table reports a character exactly when two of its Unicode subtables disagree on it,
// even if neither of them is the main one.
pub proof fn checking_is_exact(table: [u8], map: CharacterMap, character: u32) {
  require map.is_reading_of(table)

  claim (any item in map.disagreements() { item.character == character })
    == any first in 0..opentype.record_count(table) {
      any second in 0..opentype.record_count(table) {
        opentype.is_unicode(table, first)
          and opentype.is_unicode(table, second)
          and not opentype.agree_on(
            opentype.subtable_of(table, first),
            opentype.subtable_of(table, second),
            character,
          )
      }
    }
}

// In a table that has no flaw, every subtable lies between the records' end and the table's,
// whether it's read or skipped.
pub proof fn subtables_are_in_place(table: [u8], map: CharacterMap, record: Size) {
  require soundness.is_sound_table(table), map.has_flaws_of(table), map.flaws().is_empty()
  require record < opentype.record_count(table)

  claim is_in_place(table, record)

  every_record_passes(table, map)
}

pub spec fn is_in_place(table: [u8], record: Size) -> Bool {
  offset = opentype.offset_of(table, record)
  offset >= 4 + 8 * opentype.record_count(table) and soundness.subtable_fits(table, offset)
}

// In a table that has no flaw, FreeType starts with a subtable that was compared.
pub proof fn default_is_compared(table: [u8], map: CharacterMap, record: Size) {
  require map.has_flaws_of(table), map.flaws().is_empty()
  require record < opentype.record_count(table), is_freetype_default(table, record)

  claim opentype.is_unicode(table, record)

  every_record_passes(table, map)
  records_ascend(table, record)
}

// FreeType takes the last record for (0, 4) or (3, 10). If there's none, it takes the last one for
// (3, 1) or of platform 0 or 2, whatever its subtable holds.
pub spec fn is_freetype_default(table: [u8], record: Size) -> Bool {
  weight = freetype_weight(table, record)
  weight > 0
    and every earlier in 0..record { freetype_weight(table, earlier) <= weight }
    and every later in record + 1..opentype.record_count(table) {
      freetype_weight(table, later) < weight
    }
}

spec fn freetype_weight(table: [u8], record: Size) -> Int {
  match (opentype.platform_id(table, record), opentype.encoding_id(table, record)) {
    (0, 4) | (3, 10) => 2
    (0 | 2, _) | (3, 1) => 1
    else => 0
  }
}

// The rest are about `write_with_options`, and so about the four writers that are short for it.

// A table that was written is always read. It has just what was assigned, and passes a check. Its
// Mac Roman subtable is skipped, and nothing else is.
pub proof fn reading_undoes_writing(
  assignments: [Assignment],
  sequences: [Sequence],
  options: Options,
  base: u32,
  selector: u32,
) {
  claim if write_with_options(assignments, sequences, options) returns table {
    map = CharacterMap.read(table)
    map.is_as_assigned(assignments, sequences, base, selector)
      and map.skips_just_mac_roman(layout_for(assignments, sequences, options))
  }

  if write_with_options(assignments, sequences, options) returns table {
    reads_back(table, assignments, sequences, base, selector)
    only_mac_roman_is_skipped(table, layout_for(assignments, sequences, options))
  }
}

// Whether the map gives a sequence and its base, which may be any character, just what they were
// assigned, and passes a check.
pub spec fn CharacterMap.is_as_assigned(
  self,
  assignments: [Assignment],
  sequences: [Sequence],
  base: u32,
  selector: u32,
) -> Bool {
  glyph_map.is_right_glyph(assignments, base, @glyph(base))
    and sequence_list.is_right_glyph(sequences, base, selector, @sequence_glyph(base, selector))
    and @disagreements().is_empty()
    and @flaws().is_empty()
}

pub spec fn CharacterMap.skips_just_mac_roman(self, layout: Layout) -> Bool {
  @skipped_encodings().is_empty() == not layout.has_mac_roman
    and every encoding in @skipped_encodings() { encoding == directory.mac_roman }
}

// A font builder that lists a table and writes it again changes no character's glyph, and no
// sequence's unless it leaves those out. Only format 4 can refuse the listing, by overflowing.
pub proof fn rewriting_loses_nothing(
  map: CharacterMap,
  passes_sequences: Bool,
  options: Options,
  base: u32,
  selector: u32,
) {
  spec assignments = map.assignments()
  spec sequences = if passes_sequences { map.sequences() } else { [] }

  claim if write_with_options(assignments, sequences, options) fails WriteError(error) {
    error is :overflow(_) and not options.is_full_range
  }

  claim if write_with_options(assignments, sequences, options) returns table {
    again = CharacterMap.read(table)
    again.glyph(base) == map.glyph(base)
      and (not passes_sequences
        or again.sequence_glyph(base, selector) == map.sequence_glyph(base, selector))
  }

  reading_undoes_writing(assignments, sequences, options, base, selector)
}

// If nothing is skipped and nothing disagrees, rewriting keeps every drawing that any record's
// subtable gave. So those are the only two things that a caller has to warn of.
pub proof fn losses_can_be_foreseen(
  table: [u8],
  map: CharacterMap,
  sequences: [Sequence],
  options: Options,
  record: Size,
  character: u32,
) {
  require map.is_reading_of(table),
    map.has_sequences_of(table),
    are_skipped(map.skipped_encodings(), table)
  require map.skipped_encodings().is_empty(), map.disagreements().is_empty()
  require record < opentype.record_count(table)

  spec drawing = opentype.glyph(opentype.subtable_of(table, record), character)

  claim if write_with_options(map.assignments(), sequences, options) returns rewritten {
    drawing == 0 or CharacterMap.read(rewritten).glyph(character) == drawing
  }

  if opentype.is_for_sequences(table, record) {
    prove opentype.format(opentype.subtable_of(table, record)) == 14
  } else {
    main_has_every_drawing(table, map, record, character)
  }

  reading_undoes_writing(map.assignments(), sequences, options, character, 0)
}

// Software that uses Mac Roman never shows another drawing than software that uses Unicode.
pub proof fn mac_roman_agrees(
  assignments: [Assignment],
  sequences: [Sequence],
  options: Options,
  code: mac_roman.Code,
) {
  claim if write_with_options(assignments, sequences, options) returns table {
    every mac in 0..opentype.record_count(table) {
      every unicode in 0..opentype.record_count(table) {
        if opentype.is_mac_roman(table, mac) and opentype.is_unicode(table, unicode) {
          opentype.code_glyph(opentype.subtable_of(table, mac), code)
            == opentype.glyph(opentype.subtable_of(table, unicode), mac_roman.character_of(code))
        }
      }
    }
  }

  if write_with_options(assignments, sequences, options) returns table {
    exact_mac_roman_agrees(table, assignments, code)
  }
}

// Asking for Mac Roman gets no table refused, and changes no byte of the other subtables.
pub proof fn mac_roman_changes_nothing_else(
  assignments: [Assignment],
  sequences: [Sequence],
  is_full_range: Bool,
) {
  spec without = Options { is_full_range }
  spec asked = Options { is_full_range, has_mac_roman: true }

  claim if write_with_options(assignments, sequences, without) returns plain {
    write_with_options(assignments, sequences, asked) returns table
      and keeps_subtables(plain, table)
  }

  if write_with_options(assignments, sequences, without) returns plain {
    if write_with_options(assignments, sequences, asked) returns table {
      if glyph_map.from_assignments(assignments) returns glyphs {
        before = layout_for(assignments, sequences, without)
        subtables_are_kept(plain, table, glyphs, before, layout_for(assignments, sequences, asked))
      }
    }
  }
}

// Adding sequences changes no byte of the other subtables, Mac Roman's included.
pub proof fn sequences_change_nothing_else(
  assignments: [Assignment],
  sequences: [Sequence],
  options: Options,
) {
  claim if write_with_options(assignments, sequences, options) returns table {
    if write_with_options(assignments, [], options) returns plain { keeps_subtables(plain, table) }
  }

  if write_with_options(assignments, sequences, options) returns table {
    if write_with_options(assignments, [], options) returns plain {
      if glyph_map.from_assignments(assignments) returns glyphs {
        layout = layout_for(assignments, sequences, options)
        subtables_are_kept(plain, table, glyphs, Layout { ..layout, has_sequences: false }, layout)
      }
    }
  }
}

// Whether each of the first table's encodings leads to the same bytes in the second.
pub spec fn keeps_subtables(before: [u8], after: [u8]) -> Bool {
  every first in 0..opentype.record_count(before) {
    any second in 0..opentype.record_count(after) {
      record_of(before, first) == record_of(after, second)
        and opentype.subtable_of(before, first) == opentype.subtable_of(after, second)
    }
  }
}
