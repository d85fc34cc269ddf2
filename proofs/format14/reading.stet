// Why searching the bytes of a sound format 14 subtable gives each sequence its glyph.

part of format14

proof fn selectors_rise(subtable: [u8]) {
  require soundness.is_sound_format14(subtable)
  claim every later in 0..opentype.selector_count(subtable) {
    every earlier in 0..later {
      opentype.var_selector(subtable, earlier) < opentype.var_selector(subtable, later)
    }
  }
}

proof fn ranges_rise(list: [u8]) {
  require soundness.are_sound_ranges(list)
  claim every later in 0..opentype.range_count(list) {
    every earlier in 0..later {
      opentype.range_end(list, earlier) < opentype.range_start(list, later)
    }
  }
}

proof fn mappings_rise(list: [u8]) {
  require soundness.are_sound_mappings(list)
  claim every later in 0..opentype.mapping_count(list) {
    every earlier in 0..later {
      opentype.mapped_base(list, earlier) < opentype.mapped_base(list, later)
    }
  }
}

proof fn lookups_in_record(subtable: [u8], record: Size, glyphs: [Glyph]) {
  require soundness.is_sound_format14(subtable), record < opentype.selector_count(subtable)
  claim every base: u32 {
    lookup(subtable, glyphs, base, u32(opentype.var_selector(subtable, record)))
      == opentype.record_glyph(subtable, record, base, glyph_of(glyphs, base))
  }

  selectors_rise(subtable)
}

spec fn is_listed_default(item: Sequence, ranges: [u8], selector: u32, glyphs: [Glyph]) -> Bool {
  item.selector == selector
    and item.base <= last_code_point
    and item.glyph != missing
    and item.glyph == glyph_of(glyphs, item.base)
    and opentype.is_in_ranges(ranges, item.base)
}

spec fn is_listed_explicit(item: Sequence, mappings: [u8], selector: u32) -> Bool {
  item.selector == selector
    and item.base <= last_code_point
    and item.glyph != missing
    and item.glyph == opentype.explicit_glyph(mappings, item.base)
}
