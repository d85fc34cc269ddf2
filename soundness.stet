// Which tables the reader has to accept, as NOTES.md lists them. It has to refuse all the others.

import ./opentype

pub spec fn is_sound_format4(subtable: [u8]) -> Bool {
  opentype.is_whole(subtable, 4)
    and opentype.u16_at(subtable, 6) % 2 == 0
    and 16 + 8 * opentype.segment_count(subtable) <= subtable.size
    and opentype.has_sorted_segments(subtable)
    and every segment in 0..opentype.segment_count(subtable) { is_sound_segment(subtable, segment) }
}

// Only U+FFFF is forgiven an array outside the subtable, since any other character would be lost.
pub spec fn is_sound_segment(subtable: [u8], segment: Size) -> Bool {
  opentype.is_run_or_whole_array(subtable, segment)
    or (opentype.start_code(subtable, segment) == 0xFFFF
      and opentype.array_end(subtable, segment) > subtable.size)
}

pub spec fn is_sound_format12(subtable: [u8]) -> Bool {
  opentype.is_whole(subtable, 12)
    and 16 + 12 * opentype.group_count(subtable) <= subtable.size
    and opentype.has_sorted_groups(subtable)
    and every group in 0..opentype.group_count(subtable) { is_sound_group(subtable, group) }
}

pub spec fn is_sound_group(subtable: [u8], group: Size) -> Bool {
  last = opentype.end_char_code(subtable, group)
  last <= 0x10_FFFF and opentype.group_glyph(subtable, group, u32(last)) <= 0xFFFF
}
