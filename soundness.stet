// Which tables the reader has to accept, as NOTES.md lists them. It has to refuse all the others.
// It also says which flaws a check has to find in those that are accepted.

import ./flaws { Flaw, FlawKind }
import ./opentype

pub spec fn is_sound_table(table: [u8]) -> Bool {
  count = opentype.record_count(table)
  has_sound_directory(table)
    and any record in 0..count { opentype.is_unicode(table, record) }
    and every record in 0..count {
      if opentype.is_unicode(table, record) {
        is_sound_subtable(opentype.subtable_of(table, record)) and has_one_offset(table, record)
      }
    }
    and every record in 0..count {
      if opentype.is_for_sequences(table, record) {
        is_sound_format14(opentype.subtable_of(table, record)) and has_one_offset(table, record)
      }
    }
}

// Whether the version is 0, and all the records are there.
pub spec fn has_sound_directory(table: [u8]) -> Bool {
  opentype.u16_at(table, 0) == 0 and 4 + 8 * opentype.record_count(table) <= table.size
}

// Whether every record with this one's encoding leads to the same place.
pub spec fn has_one_offset(table: [u8], record: Size) -> Bool {
  every other in 0..opentype.record_count(table) {
    opentype.platform_id(table, other) != opentype.platform_id(table, record)
      or opentype.encoding_id(table, other) != opentype.encoding_id(table, record)
      or opentype.offset_of(table, other) == opentype.offset_of(table, record)
  }
}

pub spec fn is_sound_subtable(subtable: [u8]) -> Bool {
  is_sound_format4(subtable) or is_sound_format12(subtable)
}

pub spec fn is_sound_format4(subtable: [u8]) -> Bool {
  opentype.is_whole(subtable, 4)
    and opentype.u16_at(subtable, 6) % 2 == 0
    and 16 + 8 * opentype.segment_count(subtable) <= subtable.size
    and opentype.has_sorted_segments(subtable)
    and every segment in 0..opentype.segment_count(subtable) { is_sound_segment(subtable, segment) }
}

// Only U+FFFF is forgiven an array outside the subtable, since any other character would be lost.
pub spec fn is_sound_segment(subtable: [u8], segment: Size) -> Bool {
  opentype.is_run_or_whole_array(subtable, segment)
    or (opentype.start_code(subtable, segment) == 0xFFFF
      and opentype.array_end(subtable, segment) > subtable.size)
}

pub spec fn is_sound_format12(subtable: [u8]) -> Bool {
  opentype.is_whole(subtable, 12)
    and 16 + 12 * opentype.group_count(subtable) <= subtable.size
    and opentype.has_sorted_groups(subtable)
    and every group in 0..opentype.group_count(subtable) { is_sound_group(subtable, group) }
}

pub spec fn is_sound_group(subtable: [u8], group: Size) -> Bool {
  last = opentype.end_char_code(subtable, group)
  last <= 0x10_FFFF and opentype.group_glyph(subtable, group, u32(last)) <= 0xFFFF
}

pub spec fn is_sound_format14(subtable: [u8]) -> Bool {
  opentype.is_whole(subtable, 14)
    and 10 + 11 * opentype.selector_count(subtable) <= subtable.size
    and every record in 0..opentype.selector_count(subtable) { is_sound_selector(subtable, record) }
}

pub spec fn is_sound_selector(subtable: [u8], record: Size) -> Bool {
  selector = opentype.var_selector(subtable, record)
  opentype.is_variation_selector(selector)
    and (record == 0 or opentype.var_selector(subtable, record - 1) < selector)
    and list_fits(subtable, opentype.default_offset(subtable, record), 4)
    and list_fits(subtable, opentype.explicit_offset(subtable, record), 5)
    and are_sound_lists(
      opentype.default_list(subtable, record),
      opentype.explicit_list(subtable, record),
    )
}

// Whether there's no list, or it lies between the selectors' records and the subtable's end.
pub spec fn list_fits(subtable: [u8], offset: Int, entry_size: Int) -> Bool {
  offset == 0
    or (10 + 11 * opentype.selector_count(subtable) <= offset
      and offset + 4 + entry_size * opentype.u32_at(subtable, offset) <= subtable.size)
}

pub spec fn are_sound_lists(ranges: [u8], mappings: [u8]) -> Bool {
  are_sound_ranges(ranges) and are_sound_mappings(mappings) and are_apart(ranges, mappings)
}

pub spec fn are_sound_ranges(list: [u8]) -> Bool {
  every range in 0..opentype.range_count(list) { is_sound_range(list, range) }
}

pub spec fn is_sound_range(list: [u8], range: Size) -> Bool {
  opentype.range_end(list, range) <= 0x10_FFFF
    and (range == 0 or opentype.range_end(list, range - 1) < opentype.range_start(list, range))
}

pub spec fn are_sound_mappings(list: [u8]) -> Bool {
  every mapping in 0..opentype.mapping_count(list) { is_sound_mapping(list, mapping) }
}

pub spec fn is_sound_mapping(list: [u8], mapping: Size) -> Bool {
  base = opentype.mapped_base(list, mapping)
  base <= 0x10_FFFF and (mapping == 0 or opentype.mapped_base(list, mapping - 1) < base)
}

pub spec fn are_apart(ranges: [u8], mappings: [u8]) -> Bool {
  every mapping in 0..opentype.mapping_count(mappings) {
    not opentype.is_in_ranges(ranges, opentype.mapped_base(mappings, mapping))
  }
}

// `glyphs` has the main subtable's drawings.
pub spec fn has_flaw(table: [u8], glyphs: [u16], flaw: Flaw) -> Bool {
  any record in 0..opentype.record_count(table) { has_flaw_at(table, record, flaw) }
    or any record in 0..opentype.record_count(table) {
      opentype.is_for_sequences(table, record)
        and flaw.kind is :base_without_drawing
        and has_flawed_range(
          opentype.subtable_of(table, record),
          glyphs,
          flaw.offset - opentype.offset_of(table, record),
        )
    }
}

// Whether a default range lies at this offset in a format 14 subtable, and has a base with no
// drawing.
pub spec fn has_flawed_range(subtable: [u8], glyphs: [u16], offset: Int) -> Bool {
  any record in 0..opentype.selector_count(subtable) {
    list = opentype.default_list(subtable, record)
    any range in 0..opentype.range_count(list) {
      offset == opentype.default_offset(subtable, record) + 4 + 4 * range
        and lacks_a_drawing(
          glyphs,
          opentype.range_start(list, range),
          opentype.range_end(list, range),
        )
    }
  }
}

pub spec fn lacks_a_drawing(glyphs: [u16], first: Int, last: Int) -> Bool {
  any base in first..=last { (glyphs.get(base) else 0) == 0 }
}

// Whether the flaw is this record's, or its subtable's.
pub spec fn has_flaw_at(table: [u8], record: Size, flaw: Flaw) -> Bool {
  (flaw.offset == 4 + 8 * record and record_has_flaw(table, record, flaw.kind))
    or (flaw.offset == opentype.offset_of(table, record)
      and opentype.is_unicode(table, record)
      and subtable_has_flaw(opentype.subtable_of(table, record), flaw.kind))
}

pub spec fn record_has_flaw(table: [u8], record: Size, kind: FlawKind) -> Bool {
  match kind {
    :unsorted_record => record > 0 and sort_key(table, record) < sort_key(table, record - 1)
    :rival_encoding => may_be_preferred(table, record)
    :mismatched_format => (
      opentype.platform_id(table, record),
      opentype.encoding_id(table, record),
      opentype.format(opentype.subtable_of(table, record)),
    ) is (0, 4, 4) | (3, 10, 4) | (0, 0..=3, 12) | (3, 1, 12)
    :subtable_past_end => not opentype.is_unicode(table, record)
      and not opentype.is_for_sequences(table, record)
      and not subtable_fits(table, opentype.offset_of(table, record))
    :subtable_inside_records =>
      opentype.offset_of(table, record) < 4 + 8 * opentype.record_count(table)
    :last_array_outside | :no_last_segment | :wrong_hints | :base_without_drawing => false
  }
}

// Whether software may use this record's subtable in place of those that are compared.
pub spec fn may_be_preferred(table: [u8], record: Size) -> Bool {
  platform = opentype.platform_id(table, record)
  encoding = opentype.encoding_id(table, record)
  has_windows = has_record(table, 3, 1) or has_record(table, 3, 10)
  (platform, encoding) is (0, 6) | (3, 0) | (2, _)
    or (platform == 0 and encoding >= 5 and not has_windows and not has_record(table, 0, 4))
    or (platform == 3 and not has_windows)
}

pub spec fn has_record(table: [u8], platform: Int, encoding: Int) -> Bool {
  any record in 0..opentype.record_count(table) {
    opentype.platform_id(table, record) == platform
      and opentype.encoding_id(table, record) == encoding
  }
}

// Whether a subtable's format field, length field and stated length all end inside the table.
pub spec fn subtable_fits(table: [u8], offset: Size) -> Bool {
  length = opentype.length_at(table, offset)
  offset + 2 <= table.size and match opentype.u16_at(table, offset) {
    0 | 2 | 4 | 6 => offset + max(4, length) <= table.size
    8 | 10 | 12 | 13 => offset + max(8, length) <= table.size
    14 => offset + max(6, length) <= table.size
    else => true
  }
}

pub spec fn sort_key(table: [u8], record: Size) -> Int {
  65_536 * opentype.platform_id(table, record) + opentype.encoding_id(table, record)
}

pub spec fn subtable_has_flaw(subtable: [u8], kind: FlawKind) -> Bool {
  count = opentype.segment_count(subtable)
  opentype.format(subtable) == 4 and match kind {
    :unsorted_record | :rival_encoding | :mismatched_format | :base_without_drawing => false
    :subtable_past_end | :subtable_inside_records => false
    // In a sound subtable, that can only be the segment for U+FFFF.
    :last_array_outside => any segment in 0..count {
      not opentype.is_run_or_whole_array(subtable, segment)
    }
    :no_last_segment => not opentype.has_last_segment(subtable)
    :wrong_hints => count > 0 and not opentype.has_true_hints(subtable)
  }
}
