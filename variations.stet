// Variation sequences, in the form that the writers take and a listing returns.

must not panic

import ./errors { SequenceConflict, WriteError }
import ./glyph_map { last_character, missing }

// Gives a drawing to a base character that's followed by a variation selector.
pub data Sequence { base: u32, selector: u32, glyph: u16 }

// These are Mongolian's, the standard ones and the ideographs'. U+180E is a vowel separator.
pub fn is_selector(character: Int) -> Bool {
  character is 0x180B..=0x180D | 0x180F | 0xFE00..=0xFE0F | 0xE_0100..=0xE_01EF
}

// Returns each sequence that has a drawing once, in order of selector and then base. They may come
// in any order, and may repeat.
pub fn arrange(sequences: [Sequence]) -> List<Sequence> fails WriteError {
  for sequence in sequences {
    if not is_selector(sequence.selector) { fail :not_a_selector(sequence) }
    if sequence.base > last_character { fail :base_beyond_unicode(sequence) }
  }

  var glyphs = Map<(u32, u32), u16>(), drawn = List<Sequence>()
  for sequence in sequences {
    Sequence { base, selector, glyph } = sequence
    if glyphs.get((base, selector)) is some(first_glyph) {
      if first_glyph != glyph {
        fail :sequence_conflict(SequenceConflict {
          base,
          selector,
          first_glyph,
          second_glyph: glyph,
        })
      }
    } else {
      glyphs[(base, selector)] = glyph
      if glyph != missing { drawn.push(sequence) }
    }
  }

  drawn.sort_by(sequence => (sequence.selector, sequence.base))
  drawn
}
