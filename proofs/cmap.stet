// Why a table's subtables go by the right encodings, and one that was written reads back the same.

part of cmap

proof fn name_is_preferred(table: [u8], records: [Record], subtable: Subtable) {
  require records.size == opentype.record_count(table)
  require every index, record in records { record.is_at(table, index) }
  require any record in records { subtable.is_named_by(table, records, record) }
  claim has_preferred_name(table, subtable)

  if records.find_where(record => subtable.is_named_by(table, records, record)) is some(index) {
    prove subtable.encoding.is_at(table, index) and opentype.is_unicode(table, index)
    prove subtable.is_reading_of(opentype.subtable_of(table, index))
  }
}

proof fn none_is_left_out(table: [u8], records: [Record], all: [Subtable], map: CharacterMap) {
  require records.size == opentype.record_count(table)
  require every index, record in records { record.is_at(table, index) }
  require every index, record in records {
    if opentype.is_unicode(table, index) {
      any subtable in all {
        records.has(Record { encoding: subtable.encoding, offset: record.offset })
      }
    }
  }

  require every subtable in all {
    subtable.encoding == map.main.encoding
      or any other in map.others { other.encoding == subtable.encoding }
  }

  claim map.names_every_subtable(table)
}

// What both writers claim of their table.
spec fn is_written(table: [u8], assignments: [Assignment]) -> Bool {
  is_exact(table, assignments)
    and subtables_agree(table)
    and soundness.is_sound_table(table)
    and every record in 0..opentype.record_count(table) { opentype.is_unicode(table, record) }
}

// The main subtable has the widest range, so no assigned character is outside it.
proof fn main_is_exact(table: [u8], assignments: [Assignment], map: CharacterMap, character: u32) {
  require is_written(table, assignments), map.is_reading_of(table)
  claim glyph_map.is_right_glyph(assignments, character, glyph_of(map.main.glyphs, character))
}

proof fn nothing_disagrees(table: [u8], assignments: [Assignment], map: CharacterMap) {
  require is_written(table, assignments), map.is_reading_of(table)
  claim map.disagreements().is_empty()

  if map.disagreements().first() is some(item) { checking_is_exact(table, map, item.character) }
}

proof fn reads_back(table: [u8], assignments: [Assignment], character: u32) {
  require is_written(table, assignments)
  claim glyph_map.is_right_glyph(assignments, character, CharacterMap.read(table).glyph(character))
  claim CharacterMap.read(table).disagreements().is_empty()

  if CharacterMap.read(table) returns map {
    main_is_exact(table, assignments, map, character)
    nothing_disagrees(table, assignments, map)
  }
}

proof fn has_no_flaw(table: [u8], assignments: [Assignment]) {
  require is_written(table, assignments)
  require has_only_format4(table, false)
    or has_only_format12(table, false)
    or has_both_formats(table, false)
  claim CharacterMap.read(table).flaws().is_empty()

  if CharacterMap.read(table) returns map {
    if map.flaws().first() is some(flaw) {
      prove not soundness.has_flaw(table, map.main.glyphs, flaw)
    }
  }
}

// The main subtable has the widest range, so every other drawing is compared with its own.
proof fn main_has_every_drawing(table: [u8], map: CharacterMap, record: Size, character: u32) {
  require map.is_reading_of(table), map.disagreements().is_empty()
  require record < opentype.record_count(table), opentype.is_unicode(table, record)

  spec drawing = opentype.glyph(opentype.subtable_of(table, record), character)

  claim drawing == 0 or map.glyph(character) == drawing
}
