// Why a table is right if its subtables are, whichever of them it has.

part of cmap

spec fn are_whole(sixteen_bit: [u8], full_range: [u8], mac: [u8], sequences: [u8]) -> Bool {
  (sixteen_bit.is_empty() or opentype.is_whole(sixteen_bit, 4))
    and (full_range.is_empty() or opentype.is_whole(full_range, 12))
    and full_range.size <= 16 + 12 * 0x11_0000
    and (mac.is_empty() or opentype.is_code_table(mac))
    and (sequences.is_empty() or opentype.is_whole(sequences, 14))
}

spec fn layout_of(sixteen_bit: [u8], full_range: [u8], mac: [u8], sequences: [u8]) -> Layout {
  Layout {
    has_format4: not sixteen_bit.is_empty(),
    has_format12: not full_range.is_empty(),
    has_mac_roman: not mac.is_empty(),
    has_sequences: not sequences.is_empty(),
  }
}

spec fn is_made_of(
  table: [u8],
  sixteen_bit: [u8],
  full_range: [u8],
  mac: [u8],
  sequences: [u8],
) -> Bool {
  soundness.has_sound_directory(table)
    and has_layout(table, layout_of(sixteen_bit, full_range, mac, sequences))
    and every record in 0..opentype.record_count(table) {
      subtable = opentype.subtable_of(table, record)
      match opentype.format(subtable) {
        4 => subtable == sixteen_bit
        12 => subtable == full_range
        14 => subtable == sequences
        else => subtable == mac
      }
    }
}

proof fn records_are_tidy(table: [u8], layout: Layout) {
  require has_layout(table, layout)
  claim has_tidy_records(table)
}

proof fn sequences_are_found(
  table: [u8],
  sixteen_bit: [u8],
  full_range: [u8],
  mac: [u8],
  sequences: [u8],
) {
  require is_made_of(table, sixteen_bit, full_range, mac, sequences), has_tidy_records(table)
  claim opentype.sequence_subtable_of(table) == sequences
}

// Whether these are the glyphs that were assigned.
spec fn are_assigned(glyphs: [u16], assignments: [Assignment]) -> Bool {
  every character: u32 {
    glyph_map.is_right_glyph(assignments, character, glyph_of(glyphs, character))
  }
}

proof fn mac_roman_is_exact(mac: [u8], assignments: [Assignment], glyphs: [u16]) {
  require are_assigned(glyphs, assignments)
  claim if mac_roman.is_exact(mac, glyphs) { is_exact_mac_roman(mac, assignments) }
  claim mac_roman.has_a_drawing(assignments)
    == any code in 0..256 { glyph_of(glyphs, mac_roman.character_of(code)) != 0 }
}

proof fn table_is_exact(
  table: [u8],
  sixteen_bit: [u8],
  full_range: [u8],
  mac: [u8],
  sequences: [u8],
  assignments: [Assignment],
) {
  require is_made_of(table, sixteen_bit, full_range, mac, sequences), has_tidy_records(table)
  require not sixteen_bit.is_empty() or not full_range.is_empty()
  require sixteen_bit.is_empty() or is_exact_subtable(sixteen_bit, assignments)
  require if full_range.is_empty() {
    every item in assignments { item.glyph == 0 or item.character <= 0xFFFF }
  } else {
    is_exact_subtable(full_range, assignments)
  }

  require mac.is_empty() or is_exact_mac_roman(mac, assignments)
  claim is_exact(table, assignments)
}

proof fn exact_subtables_agree(table: [u8], assignments: [Assignment]) {
  require is_exact(table, assignments)
  claim subtables_agree(table)
}

proof fn exact_mac_roman_agrees(table: [u8], assignments: [Assignment], code: mac_roman.Code) {
  require is_exact(table, assignments)
  claim every mac in 0..opentype.record_count(table) {
    every unicode in 0..opentype.record_count(table) {
      if opentype.is_mac_roman(table, mac) and opentype.is_unicode(table, unicode) {
        opentype.code_glyph(opentype.subtable_of(table, mac), code)
          == opentype.glyph(opentype.subtable_of(table, unicode), mac_roman.character_of(code))
      }
    }
  }
}

proof fn table_is_sound(
  table: [u8],
  sixteen_bit: [u8],
  full_range: [u8],
  mac: [u8],
  sequences: [u8],
) {
  require is_made_of(table, sixteen_bit, full_range, mac, sequences), has_tidy_records(table)
  require not sixteen_bit.is_empty() or not full_range.is_empty()
  require sixteen_bit.is_empty() or soundness.is_sound_format4(sixteen_bit)
  require full_range.is_empty() or soundness.is_sound_format12(full_range)
  require sequences.is_empty() or soundness.is_sound_format14(sequences)
  claim soundness.is_sound_table(table)
}

proof fn subtables_are_kept(
  plain: [u8],
  table: [u8],
  glyphs: glyph_map.GlyphMap,
  before: Layout,
  after: Layout,
) {
  require depends_only_on(plain, glyphs), depends_only_on(table, glyphs)
  require has_layout(plain, before), has_layout(table, after)
  require before.has_format4 == after.has_format4, before.has_format12 == after.has_format12
  require if before.has_mac_roman { after.has_mac_roman }
  require if before.has_sequences {
    after.has_sequences
      and opentype.sequence_subtable_of(plain) == opentype.sequence_subtable_of(table)
  }

  claim keeps_subtables(plain, table)

  records_are_tidy(plain, before)
  records_are_tidy(table, after)

  // Records are only added after those of (0, 3) and (0, 4), and before Windows's.
  unicode = one_if(before.has_format4) + one_if(before.has_format12)
  count = opentype.record_count(plain)
  prove every first in 0..count {
    is_moved = first >= unicode + one_if(before.has_sequences)
    second = if first >= count - unicode {
      first + opentype.record_count(table) - count
    } else if is_moved {
      unicode + one_if(after.has_sequences)
    } else {
      first
    }

    0 <= second < opentype.record_count(table)
      and record_of(plain, first) == record_of(table, second)
      and opentype.subtable_of(plain, first) == opentype.subtable_of(table, second)
  }
}
