// Which glyph each character has, in the form that the writers take and the readers return.

must not panic

import ./errors { Conflict, WriteError }

// The end of Unicode.
pub const last_code_point = 0x10_FFFF

// The number of a drawing in the font.
pub type Glyph = u16

// The missing-character drawing, .notdef.
pub const missing: Glyph = 0

// Gives a Unicode code point its drawing.
pub data Assignment { character: u32, glyph: u16 }

// The glyphs, indexed by character. Characters past its end are missing. It takes 2.2 MB at most,
// and saves sorting the assignments or searching them.
pub type GlyphMap = List<Glyph> where it.size <= last_code_point + 1

pub fn glyph_of(glyphs: [Glyph], character: Int) -> Glyph { glyphs.get(character) else missing }

// Whether the characters are all in Unicode, and none is given two different glyphs.
pub spec fn are_valid(assignments: [Assignment]) -> Bool {
  every a in assignments {
    a.character <= 0x10_FFFF
      and every b in assignments { a.character != b.character or a.glyph == b.glyph }
  }
}

// Whether the error names something that's really wrong with the assignments.
pub spec fn is_fault_in(assignments: [Assignment], error: WriteError) -> Bool {
  match error {
    :beyond_unicode(character) => character > 0x10_FFFF
      and any item in assignments { item.character == character }
    :conflict(Conflict { character, first_glyph, second_glyph }) => first_glyph != second_glyph
      and any index, item in assignments {
        item == Assignment { character, glyph: second_glyph }
          and assignments[..index].has(Assignment { character, glyph: first_glyph })
      }
    :overflow(_) | :not_a_selector(_) | :base_beyond_unicode(_) | :sequence_conflict(_) => false
  }
}

// Whether this is the glyph that the character was assigned, or glyph 0 if it wasn't assigned one.
pub spec fn is_right_glyph(assignments: [Assignment], character: Int, glyph: Int) -> Bool {
  every item in assignments { item.character != character or item.glyph == glyph }
    and (glyph == 0 or any item in assignments { item.character == character })
}

// Whether each character is listed once, in ascending order, and has a drawing.
pub spec fn is_tidy(assignments: [Assignment]) -> Bool {
  every index, item in assignments {
    item.glyph != 0 and every earlier in assignments[..index] { earlier.character < item.character }
  }
}

// The assignments may come in any order, and may repeat.
pub fn from_assignments(assignments: [Assignment]) -> GlyphMap fails WriteError {
  claim succeeds == are_valid(assignments)
  claim if fails WriteError(error) { is_fault_in(assignments, error) }
  claim if succeeds {
    every character: u32 {
      is_right_glyph(assignments, character, glyph_of(result, character))
    }
  }

  var size = 0
  for assignment in assignments {
    if assignment.character > last_code_point { fail :beyond_unicode(assignment.character) }
    size = max(size, Int(assignment.character) + 1)
  }

  // A character can be assigned glyph 0, so the glyphs alone don't show which have been assigned.
  var glyphs = List.filled(size, missing), is_assigned = List.filled(size, false)
  for index, Assignment { character, glyph } in assignments {
    invariant every at in 0..size {
      if is_assigned[at] {
        assignments[..index].has(Assignment { character: u32(at), glyph: glyphs[at] })
      }
    }

    if is_assigned[character] and glyphs[character] != glyph {
      fail :conflict(Conflict { character, first_glyph: glyphs[character], second_glyph: glyph })
    }

    glyphs[character] = glyph
    is_assigned[character] = true
  }

  glyphs
}

// Lists the characters that have a drawing, in ascending order.
pub fn to_assignments(glyphs: GlyphMap) -> List<Assignment> {
  claim is_tidy(result) and are_valid(result)
  claim every character: u32 {
    is_right_glyph(result, character, glyph_of(glyphs, character))
  }

  var assignments = List<Assignment>()
  for character, glyph in glyphs {
    if glyph != missing {
      assignments.push(Assignment { character: u32(character), glyph })
    }
  }

  assignments
}
