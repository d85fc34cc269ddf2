// Why searching the bytes of a sound format 14 subtable gives each sequence its glyph.

part of format14

proof fn selectors_rise(subtable: [u8]) {
  require soundness.is_sound_format14(subtable)
  claim every later in 0..opentype.selector_count(subtable) {
    every earlier in 0..later {
      opentype.var_selector(subtable, earlier) < opentype.var_selector(subtable, later)
    }
  }
}

proof fn ranges_rise(list: [u8]) {
  require soundness.are_sound_ranges(list)
  claim every later in 0..opentype.range_count(list) {
    every earlier in 0..later {
      opentype.range_end(list, earlier) < opentype.range_start(list, later)
    }
  }
}

proof fn mappings_rise(list: [u8]) {
  require soundness.are_sound_mappings(list)
  claim every later in 0..opentype.mapping_count(list) {
    every earlier in 0..later {
      opentype.mapped_base(list, earlier) < opentype.mapped_base(list, later)
    }
  }
}

// Whether the four bytes here, taken as a range, have a base with no drawing.
spec fn is_flawed_at(subtable: [u8], glyphs: [Glyph], at: Int) -> Bool {
  first = opentype.u24_at(subtable, at)
  soundness.lacks_a_drawing(glyphs, first, first + opentype.u8_at(subtable, at + 3))
}

// Whether each flaw that was found is real, and each flawed range that was seen has been found.
spec fn SequenceSubtable.are_flaws_so_far(
  self,
  glyphs: [Glyph],
  found: [Flaw],
  is_seen: [Bool],
) -> Bool {
  every flaw in found {
    flaw.kind is :base_without_drawing
      and soundness.has_flawed_range(@bytes, glyphs, flaw.offset - @offset)
  }
    and every at in 0..is_seen.size {
      if is_seen[at] and is_flawed_at(@bytes, glyphs, at) {
        any flaw in found { flaw.offset == @offset + at }
      }
    }
}

// Whether a record's first `count` ranges have been seen.
spec fn are_seen(subtable: [u8], record: Size, count: Int, is_seen: [Bool]) -> Bool {
  every range in 0..count {
    is_seen.get(opentype.default_offset(subtable, record) + 4 + 4 * range) == true
  }
}

proof fn ranges_lie_in_place(subtable: [u8], record: Size, glyphs: [Glyph]) {
  require soundness.is_sound_format14(subtable), record < opentype.selector_count(subtable)

  spec list = opentype.default_list(subtable, record)

  claim every range in 0..opentype.range_count(list) {
    is_flawed_at(subtable, glyphs, opentype.default_offset(subtable, record) + 4 + 4 * range)
      == soundness.lacks_a_drawing(
        glyphs,
        opentype.range_start(list, range),
        opentype.range_end(list, range),
      )
  }
}

proof fn lookups_in_record(subtable: [u8], record: Size, glyphs: [Glyph]) {
  require soundness.is_sound_format14(subtable), record < opentype.selector_count(subtable)
  claim every base: u32 {
    lookup(subtable, glyphs, base, u32(opentype.var_selector(subtable, record)))
      == opentype.record_glyph(subtable, record, base, glyph_of(glyphs, base))
  }

  selectors_rise(subtable)
}

spec fn is_listed_default(item: Sequence, ranges: [u8], selector: u32, glyphs: [Glyph]) -> Bool {
  item.selector == selector
    and item.base <= last_code_point
    and item.glyph != missing
    and item.glyph == glyph_of(glyphs, item.base)
    and opentype.is_in_ranges(ranges, item.base)
}

spec fn is_listed_explicit(item: Sequence, mappings: [u8], selector: u32) -> Bool {
  item.selector == selector
    and item.base <= last_code_point
    and item.glyph != missing
    and item.glyph == opentype.explicit_glyph(mappings, item.base)
}

// Whether each base with a drawing, from `start` up to but not including `end`, has been found.
spec fn are_listed(found: [Sequence], glyphs: [Glyph], start: Int, end: Int) -> Bool {
  every base in start..end {
    glyph_of(glyphs, base) == missing or any item in found { item.base == base }
  }
}
