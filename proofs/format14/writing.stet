// Why the bytes of a format 14 subtable that was written give each sequence its glyph, and why its
// length fits in 32 bits.

part of format14

// Whether the bases are Unicode's, and each is above those before it.
spec fn are_rising(run: [Sequence]) -> Bool {
  every index, item in run {
    item.base <= last_code_point and every earlier in run[..index] { earlier.base < item.base }
  }
}

proof fn bases_outnumber_items(run: [Sequence]) {
  require are_rising(run)
  claim every index, item in run { index <= item.base }
}

// Whether these are whole entries, and no more than there are bases.
spec fn are_entries(entries: [u8], entry_size: Int) -> Bool {
  (entry_size == range_size or entry_size == mapping_size)
    and entries.size % entry_size == 0
    and entries.size <= entry_size * base_count
}

spec fn are_sound(lists: Lists) -> Bool {
  opentype.is_variation_selector(lists.selector)
    and are_entries(lists.ranges, range_size)
    and are_entries(lists.mappings, mapping_size)
    and soundness.are_sound_lists(lists.ranges, lists.mappings)
}

// Whether the lists have just those of the sequences that have their selector, each in the right
// one.
spec fn describes(lists: Lists, sequences: [Sequence], glyphs: [Glyph]) -> Bool {
  every base: u32 { describes_base(lists, sequences, glyphs, base) }
}

spec fn describes_base(lists: Lists, sequences: [Sequence], glyphs: [Glyph], base: u32) -> Bool {
  own = Sequence { base, selector: lists.selector, glyph: glyph_of(glyphs, base) }
  if opentype.is_in_ranges(lists.ranges, base) { return sequences.has(own) }

  not sequences.has(own)
    and sequence_list.is_right_glyph(
      sequences,
      base,
      lists.selector,
      opentype.explicit_glyph(lists.mappings, base),
    )
}

// Whether the plan can be encoded. No two have the same selector, so there are at most 260.
spec fn is_sound_plan(plan: [Lists]) -> Bool {
  plan.size <= 260 and every index, lists in plan {
    are_sound(lists) and (index == 0 or plan[index - 1].selector < lists.selector)
  }
}

// Counts Unicode's variation selectors up to this one.
spec fn selectors_up_to(last: Int) -> Int {
  if last <= 0x180D {
    last - 0x180A
  } else if last <= 0x180F {
    4
  } else if last <= 0xFE0F {
    4 + (last - 0xFDFF)
  } else {
    20 + (last - 0xE_00FF)
  }
}

// Whether the body, which starts at `body_start`, has this list at `offset`, or none is needed.
spec fn has_list(body: [u8], body_start: Int, offset: Int, entries: [u8], entry_size: Int) -> Bool {
  if entries.is_empty() { return offset == 0 }

  at = offset - body_start
  0 <= at
    and at + count_size + entries.size <= body.size
    and entry_size * opentype.u32_at(body, at) == entries.size
    and body[at + count_size..at + count_size + entries.size] == entries
}

spec fn has_record(records: [u8], body: [u8], body_start: Int, index: Int, lists: Lists) -> Bool {
  at = record_size * index
  ranges_at = opentype.u32_at(records, at + default_field)
  mappings_at = opentype.u32_at(records, at + explicit_field)
  opentype.u24_at(records, at) == lists.selector
    and has_list(body, body_start, ranges_at, lists.ranges, range_size)
    and has_list(body, body_start, mappings_at, lists.mappings, mapping_size)
}

// Whether the subtable has these lists under its record at `index`.
spec fn stores(subtable: [u8], index: Size, lists: Lists) -> Bool {
  opentype.var_selector(subtable, index) == lists.selector
    and soundness.list_fits(subtable, opentype.default_offset(subtable, index), range_size)
    and soundness.list_fits(subtable, opentype.explicit_offset(subtable, index), mapping_size)
    and opentype.default_list(subtable, index) == lists.ranges
    and opentype.explicit_list(subtable, index) == lists.mappings
}

proof fn lookups_are_exact(subtable: [u8], plan: [Lists], sequences: [Sequence], glyphs: [Glyph]) {
  require soundness.is_sound_format14(subtable), opentype.selector_count(subtable) == plan.size
  require sequence_list.is_arranged(sequences)
  require every index, lists in plan {
    stores(subtable, index, lists) and describes(lists, sequences, glyphs)
  }

  require every item in sequences {
    any lists in plan { lists.selector == item.selector }
  }

  claim is_exact(subtable, sequences, glyphs)

  prove every base: u32 {
    every selector: u32 {
      sequence_list.is_right_glyph(
        sequences,
        base,
        selector,
        lookup(subtable, glyphs, base, selector),
      )
        and opentype.is_default(subtable, base, selector)
          == sequences.has(Sequence { base, selector, glyph: glyph_of(glyphs, base) })
    }
  } by {
    if plan.find_where(lists => lists.selector == selector) is some(index) {
      lookups_in_record(subtable, index, glyphs)
      prove describes_base(plan[index], sequences, glyphs, base)
    }
  }
}
