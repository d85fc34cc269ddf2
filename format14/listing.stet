// Lists the sequences of a subtable that has been read.

part of format14

// Lists the sequences that have a drawing, in order of base and then selector. `glyphs` has the
// bases' own drawings.
pub fn SequenceSubtable.sequences(self, glyphs: [Glyph]) -> List<Sequence> {
  claim sequence_list.is_tidy(result)
  claim every item in result {
    sequence_list.is_in_unicode(item)
      and item.glyph == lookup(@bytes, glyphs, item.base, item.selector)
  }

  claim every base: u32 {
    every selector: u32 {
      lookup(@bytes, glyphs, base, selector) == 0
        or any item in result { item.base == base and item.selector == selector }
    }
  }

  proof selectors_rise(@bytes)
  var found = List<Sequence>()
  for index in 0..@selector_count() {
    invariant sequence_list.has_no_repeat(found)
    invariant every item in found {
      index > 0
        and item.selector <= opentype.var_selector(@bytes, index - 1)
        and item.glyph != 0
        and sequence_list.is_in_unicode(item)
        and item.glyph == lookup(@bytes, glyphs, item.base, item.selector)
    }

    invariant every earlier in 0..index {
      every base: u32 {
        opentype.record_glyph(@bytes, earlier, base, glyph_of(glyphs, base)) == 0
          or any item in found {
            item.base == base and item.selector == opentype.var_selector(@bytes, earlier)
          }
      }
    }

    found.append(sequences_at(@bytes, index, glyphs))
  }

  found.sort_by(sequence => (sequence.base, sequence.selector))
  found
}

// Lists the sequences of one selector.
fn sequences_at(subtable: [u8], index: Size, glyphs: [Glyph]) -> List<Sequence> {
  proved require soundness.is_sound_format14(subtable), index < opentype.selector_count(subtable)

  claim sequence_list.has_no_repeat(result)
  claim every item in result {
    item.selector == opentype.var_selector(subtable, index)
      and sequence_list.is_in_unicode(item)
      and item.glyph != 0
      and item.glyph
        == opentype.record_glyph(subtable, index, item.base, glyph_of(glyphs, item.base))
  }

  claim every base: u32 {
    opentype.record_glyph(subtable, index, base, glyph_of(glyphs, base)) == 0
      or any item in result { item.base == base }
  }

  selector = u32(load_be24(subtable, record_at(index)))
  default_sequences(ranges_of(subtable, index), selector, glyphs)
    + explicit_sequences(mappings_of(subtable, index), selector)
}

fn default_sequences(ranges: [u8], selector: u32, glyphs: [Glyph]) -> List<Sequence> {
  proved require soundness.are_sound_ranges(ranges)

  claim sequence_list.has_no_repeat(result)
  claim every item in result { is_listed_default(item, ranges, selector, glyphs) }
  claim every base: u32 {
    if opentype.is_in_ranges(ranges, base) and glyph_of(glyphs, base) != 0 {
      any item in result { item.base == base }
    }
  }

  var found = List<Sequence>()
  for index in 0..ranges.size / range_size {
    (first, last) = load_range(ranges, index)
    for base in first..last + 1 {
      invariant every item in found {
        is_listed_default(item, ranges, selector, glyphs) and item.base < base
      }

      glyph = glyph_of(glyphs, base)
      if glyph != missing { found.push(Sequence { base: u32(base), selector, glyph }) }
    }
  }

  found
}

fn explicit_sequences(mappings: [u8], selector: u32) -> List<Sequence> {
  proved require soundness.are_sound_mappings(mappings)

  claim sequence_list.has_no_repeat(result)
  claim every item in result { is_listed_explicit(item, mappings, selector) }
  claim every base: u32 {
    opentype.explicit_glyph(mappings, base) == 0 or any item in result { item.base == base }
  }

  proof mappings_rise(mappings)
  var found = List<Sequence>()
  for index in 0..mappings.size / mapping_size {
    invariant every item in found {
      is_listed_explicit(item, mappings, selector)
        and index > 0
        and item.base <= opentype.mapped_base(mappings, index - 1)
    }

    (base, glyph) = load_mapping(mappings, index)
    if glyph != missing { found.push(Sequence { base: u32(base), selector, glyph }) }
  }

  found
}
