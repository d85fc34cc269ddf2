// Variation sequences, in the form that the writers take and a listing returns.

must not panic

import ./errors { SequenceConflict, WriteError }
import ./glyph_map { last_code_point, missing }
import ./opentype

// Gives a drawing to a base character that's followed by a variation selector.
pub data Sequence { base: u32, selector: u32, glyph: u16 }

// These are Mongolian's, the standard ones and the ideographs'. U+180E is a vowel separator.
pub fn is_selector(character: Int) -> Bool {
  character is 0x180B..=0x180D | 0x180F | 0xFE00..=0xFE0F | 0xE_0100..=0xE_01EF
}

// Whether the bases and selectors are all Unicode's, and no sequence is given two different glyphs.
pub spec fn are_valid(sequences: [Sequence]) -> Bool {
  every a in sequences {
    is_in_unicode(a) and every b in sequences { not a.is_same_as(b) or a.glyph == b.glyph }
  }
}

pub spec fn is_in_unicode(sequence: Sequence) -> Bool {
  sequence.base <= 0x10_FFFF and opentype.is_variation_selector(sequence.selector)
}

pub spec fn Sequence.is_same_as(self, other: Sequence) -> Bool {
  @base == other.base and @selector == other.selector
}

// Whether the error names something that's really wrong with the sequences.
pub spec fn is_fault_in(sequences: [Sequence], error: WriteError) -> Bool {
  match error {
    :not_a_selector(item) =>
      sequences.has(item) and not opentype.is_variation_selector(item.selector)
    :base_beyond_unicode(item) => sequences.has(item) and item.base > 0x10_FFFF
    :sequence_conflict(SequenceConflict {
      base,
      selector,
      first_glyph,
      second_glyph,
    }) => first_glyph != second_glyph and any index, item in sequences {
      item == Sequence { base, selector, glyph: second_glyph }
        and sequences[..index].has(Sequence { base, selector, glyph: first_glyph })
    }
    :beyond_unicode(_) | :conflict(_) | :overflow(_) => false
  }
}

// Whether this is the glyph that the sequence was assigned, or glyph 0 if it wasn't assigned one.
pub spec fn is_right_glyph(sequences: [Sequence], base: u32, selector: u32, glyph: Int) -> Bool {
  every item in sequences {
    item.base != base or item.selector != selector or item.glyph == glyph
  } and (glyph == 0 or any item in sequences { item.base == base and item.selector == selector })
}

pub spec fn have_a_drawing(sequences: [Sequence]) -> Bool {
  any item in sequences { item.glyph != 0 }
}

// Whether each sequence is listed once, in order of base and then selector, and has a drawing.
pub spec fn is_tidy(sequences: [Sequence]) -> Bool {
  every index, item in sequences {
    item.glyph != 0 and every earlier in sequences[..index] {
      earlier.base < item.base or (earlier.base == item.base and earlier.selector < item.selector)
    }
  }
}

// The same, but in order of selector and then base, and all in Unicode.
pub spec fn is_arranged(sequences: [Sequence]) -> Bool {
  every index, item in sequences {
    item.glyph != 0 and is_in_unicode(item) and every earlier in sequences[..index] {
      earlier.selector < item.selector
        or (earlier.selector == item.selector and earlier.base < item.base)
    }
  }
}

pub spec fn has_no_repeat(sequences: [Sequence]) -> Bool {
  every index, item in sequences {
    every earlier in sequences[..index] { not earlier.is_same_as(item) }
  }
}

// Returns each sequence that has a drawing once, in order of selector and then base. They may come
// in any order, and may repeat.
pub fn arrange(sequences: [Sequence]) -> List<Sequence> fails WriteError {
  claim succeeds == are_valid(sequences)
  claim if fails WriteError(error) { is_fault_in(sequences, error) }
  claim if succeeds { is_arranged(result) }
  claim if succeeds {
    every item: Sequence {
      result.has(item) == (sequences.has(item) and item.glyph != 0)
    }
  }

  for sequence in sequences {
    if not is_selector(sequence.selector) { fail :not_a_selector(sequence) }
    if sequence.base > last_code_point { fail :base_beyond_unicode(sequence) }
  }

  var glyphs = Map<(u32, u32), u16>(), drawn = List<Sequence>()
  for index, sequence in sequences {
    invariant every item in sequences[..index] {
      glyphs.get((item.base, item.selector)) == item.glyph
    }

    invariant every key, glyph in glyphs {
      sequences[..index].has(Sequence { base: key.0, selector: key.1, glyph })
    }

    invariant has_no_repeat(drawn)
    invariant every item: Sequence {
      drawn.has(item) == (sequences[..index].has(item) and item.glyph != 0)
    }

    Sequence { base, selector, glyph } = sequence
    if glyphs.get((base, selector)) is some(first_glyph) {
      if first_glyph != glyph {
        fail :sequence_conflict(SequenceConflict {
          base,
          selector,
          first_glyph,
          second_glyph: glyph,
        })
      }
    } else {
      glyphs[(base, selector)] = glyph
      if glyph != missing { drawn.push(sequence) }
    }
  }

  drawn.sort_by(sequence => (sequence.selector, sequence.base))
  drawn
}
