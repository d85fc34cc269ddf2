// Why a table's subtables go by the right encodings, and one that was written reads back the same.

part of cmap

proof fn name_is_preferred(table: [u8], records: [Record], subtable: UnicodeSubtable) {
  require records.size == opentype.record_count(table)
  require every index, record in records { record.is_at(table, index) }
  require any record in records { subtable.is_named_by(table, records, record) }
  claim has_preferred_name(table, subtable)

  if records.find_where(record => subtable.is_named_by(table, records, record)) is some(index) {
    prove subtable.encoding.is_at(table, index) and opentype.is_unicode(table, index)
    prove subtable.is_reading_of(opentype.subtable_of(table, index))
  }
}

proof fn none_is_left_out(
  table: [u8],
  records: [Record],
  all: [UnicodeSubtable],
  map: CharacterMap,
) {
  require records.size == opentype.record_count(table)
  require every index, record in records { record.is_at(table, index) }
  require every index, record in records {
    if opentype.is_unicode(table, index) {
      any subtable in all {
        records.has(Record { encoding: subtable.encoding, offset: record.offset })
      }
    }
  }

  require every subtable in all {
    subtable.encoding == map.main.encoding
      or any other in map.others { other.encoding == subtable.encoding }
  }

  claim map.names_every_subtable(table)
}

proof fn every_record_passes(table: [u8], map: CharacterMap) {
  require map.has_flaws_of(table), map.flaws().is_empty()
  claim every record in 0..opentype.record_count(table) {
    every kind: flaws.FlawKind { not soundness.record_has_flaw(table, record, kind) }
  } by {
    prove not soundness.has_flaw(table, map.main.glyphs, Flaw { kind, offset: 4 + 8 * record })
  }
}

proof fn records_ascend(table: [u8], last: Size) {
  require every record in 0..=last {
    not soundness.record_has_flaw(table, record, :unsorted_record)
  }

  claim every earlier in 0..last {
    soundness.sort_key(table, earlier) <= soundness.sort_key(table, last)
  }

  if last > 0 { records_ascend(table, last - 1) }
}

// The main subtable has the widest range, so no assigned character is outside it.
proof fn main_is_exact(table: [u8], assignments: [Assignment], map: CharacterMap, character: u32) {
  require is_exact(table, assignments), soundness.is_sound_table(table), map.is_reading_of(table)
  claim glyph_map.is_right_glyph(assignments, character, glyph_of(map.main.glyphs, character))
}

proof fn nothing_disagrees(table: [u8], map: CharacterMap) {
  require subtables_agree(table), map.is_reading_of(table)
  claim map.disagreements().is_empty()

  if map.disagreements().first() is some(item) {
    prove every first in 0..opentype.record_count(table) {
      every second in 0..opentype.record_count(table) {
        if opentype.is_unicode(table, first) and opentype.is_unicode(table, second) {
          opentype.agree_on(
            opentype.subtable_of(table, first),
            opentype.subtable_of(table, second),
            item.character,
          )
        }
      }
    }
  }
}

proof fn records_have_no_flaw(table: [u8], assignments: [Assignment], flaw: Flaw) {
  require is_exact(table, assignments), has_tidy_records(table)
  claim every record in 0..opentype.record_count(table) {
    not soundness.has_flaw_at(table, record, flaw)
  }
}

// The main subtable gives each base the glyph that the writer took for its own.
proof fn sequences_are_exact(
  table: [u8],
  assignments: [Assignment],
  sequences: [Sequence],
  map: CharacterMap,
) {
  require is_written(table, assignments, sequences), map.is_reading_of(table)
  claim format14.is_exact(opentype.sequence_subtable_of(table), sequences, map.main.glyphs)

  if glyph_map.from_assignments(assignments) returns glyphs {
    prove every base: u32 { glyph_of(glyphs, base) == glyph_of(map.main.glyphs, base) } by {
      main_is_exact(table, assignments, map, base)
    }
  }
}

proof fn ranges_have_no_flaw(subtable: [u8], sequences: [Sequence], glyphs: [u16], offset: Int) {
  require format14.is_exact(subtable, sequences, glyphs)
  claim not soundness.has_flawed_range(subtable, glyphs, offset)

  prove every record in 0..opentype.selector_count(subtable) {
    every base in 0..0x200_0000 {
      if opentype.is_in_ranges(opentype.default_list(subtable, record), base) {
        glyph_of(glyphs, base) != 0
      }
    }
  } by {
    prove opentype.is_default(subtable, u32(base), u32(opentype.var_selector(subtable, record)))
  }
}

proof fn has_no_flaw(table: [u8], assignments: [Assignment], sequences: [Sequence]) {
  require is_written(table, assignments, sequences)
  claim CharacterMap.read(table).flaws().is_empty()

  if CharacterMap.read(table) returns map {
    if map.flaws().first() is some(flaw) {
      records_have_no_flaw(table, assignments, flaw)
      sequences_are_exact(table, assignments, sequences, map)
      if map.sequence_subtable is some(subtable) {
        ranges_have_no_flaw(
          subtable.bytes,
          sequences,
          map.main.glyphs,
          flaw.offset - subtable.offset,
        )
      }

      prove not soundness.has_flaw(table, map.main.glyphs, flaw)
    }
  }
}

proof fn reads_back(
  table: [u8],
  assignments: [Assignment],
  sequences: [Sequence],
  base: u32,
  selector: u32,
) {
  require is_written(table, assignments, sequences)
  claim CharacterMap.read(table).is_as_assigned(assignments, sequences, base, selector)

  has_no_flaw(table, assignments, sequences)
  if CharacterMap.read(table) returns map {
    main_is_exact(table, assignments, map, base)
    nothing_disagrees(table, map)
    sequences_are_exact(table, assignments, sequences, map)
    prove map.sequence_glyph(base, selector)
      == format14.lookup(opentype.sequence_subtable_of(table), map.main.glyphs, base, selector)
  }
}

proof fn only_mac_roman_is_skipped(table: [u8], layout: Layout) {
  require has_layout(table, layout), soundness.is_sound_table(table)
  claim CharacterMap.read(table).skips_just_mac_roman(layout)

  mac = one_if(layout.has_format4) + one_if(layout.has_format12) + one_if(layout.has_sequences)
  prove every record in 0..opentype.record_count(table) {
    is_read(table, record) == not (layout.has_mac_roman and record == mac)
  }

  prove if layout.has_mac_roman {
    mac < opentype.record_count(table) and not is_read(table, mac)
  }

  if CharacterMap.read(table) returns map {
    if map.skipped_encodings().first() is some(encoding) {
      prove any record in 0..opentype.record_count(table) {
        encoding.is_at(table, record) and not is_read(table, record)
      }
    }
  }
}

// The main subtable has the widest range, so every other drawing is compared with its own.
proof fn main_has_every_drawing(table: [u8], map: CharacterMap, record: Size, character: u32) {
  require map.is_reading_of(table), map.disagreements().is_empty()
  require record < opentype.record_count(table), opentype.is_unicode(table, record)

  spec drawing = opentype.glyph(opentype.subtable_of(table, record), character)

  claim drawing == 0 or map.glyph(character) == drawing
}
