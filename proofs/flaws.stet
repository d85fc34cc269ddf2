// Why judging each default range just once finds all of those that are flawed.

part of flaws

// Whether the four bytes here, taken as a range, have a base with no drawing.
spec fn is_flawed_at(subtable: [u8], glyphs: [Glyph], at: Int) -> Bool {
  first = opentype.u24_at(subtable, at)
  soundness.lacks_a_drawing(glyphs, first, first + opentype.u8_at(subtable, at + 3))
}

// Whether each flaw that was found is real, each flawed range that was seen has been found, and all
// the ranges before this one of this record have been seen.
spec fn is_searched_up_to(
  subtable: SequenceSubtable,
  glyphs: [Glyph],
  found: [Flaw],
  is_seen: [Bool],
  record: Size,
  range: Size,
) -> Bool {
  bytes = subtable.bytes
  is_seen.size == bytes.size
    and every flaw in found {
      flaw.kind is :base_without_drawing
        and soundness.has_flawed_range(bytes, glyphs, flaw.offset - subtable.offset)
    }
    and every at in 0..is_seen.size {
      if is_seen[at] and is_flawed_at(bytes, glyphs, at) {
        any flaw in found { flaw.offset == subtable.offset + at }
      }
    }
    and every earlier in 0..record {
      are_seen(bytes, earlier, opentype.range_count(opentype.default_list(bytes, earlier)), is_seen)
    }
    and are_seen(bytes, record, range, is_seen)
}

// Whether a record's first `count` ranges have been seen.
spec fn are_seen(subtable: [u8], record: Size, count: Int, is_seen: [Bool]) -> Bool {
  every range in 0..count {
    is_seen.get(opentype.default_offset(subtable, record) + 4 + 4 * range) == true
  }
}

proof fn ranges_lie_in_place(subtable: [u8], record: Size, glyphs: [Glyph]) {
  require soundness.is_sound_format14(subtable), record < opentype.selector_count(subtable)

  spec list = opentype.default_list(subtable, record)

  claim every range in 0..opentype.range_count(list) {
    is_flawed_at(subtable, glyphs, opentype.default_offset(subtable, record) + 4 + 4 * range)
      == soundness.lacks_a_drawing(
        glyphs,
        opentype.range_start(list, range),
        opentype.range_end(list, range),
      )
  }
}

proof fn no_range_is_missed(
  subtable: SequenceSubtable,
  glyphs: [Glyph],
  found: [Flaw],
  is_seen: [Bool],
) {
  spec bytes = subtable.bytes

  require is_searched_up_to(subtable, glyphs, found, is_seen, opentype.selector_count(bytes), 0)

  claim every record in 0..opentype.selector_count(bytes) {
    list = opentype.default_list(bytes, record)
    every range in 0..opentype.range_count(list) {
      if soundness.lacks_a_drawing(
        glyphs,
        opentype.range_start(list, range),
        opentype.range_end(list, range),
      ) {
        any flaw in found {
          flaw.offset == subtable.offset + opentype.default_offset(bytes, record) + 4 + 4 * range
        }
      }
    }
  }
}
