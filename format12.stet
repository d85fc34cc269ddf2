// Format 12, the full-range subtable. It's a sorted list of groups, each of which gives consecutive
// glyphs to consecutive characters.

must not panic

import ./errors { ReadError, refuse }
import ./glyph_map { Glyph, GlyphMap, glyph_of, last_code_point, missing }
import ./opentype
import ./soundness

part proofs/format12

const header_size = 16
const group_size = 12

// The characters from `start` up to but not including `end`.
data Group { start: Size, end: Size, first_glyph: Glyph }

// Even a group for every character would take only 13 MB, so the 32-bit length can't overflow.
pub fn write(glyphs: GlyphMap) -> List<u8> {
  claim soundness.is_sound_format12(result)
  claim is_exact(result, glyphs) and opentype.has_standard_fields(result)
  claim is_least_length(result.size, glyphs) and result.size <= 16 + 12 * 0x11_0000
  claim terminates
  claim never panics

  groups = find_groups(glyphs)
  var output = List<u8>()
  output.put_be16(12)
  output.put_be16(0)  // reserved
  output.put_be32(u32(header_size + group_size * groups.size))
  output.put_be32(0)  // language
  output.put_be32(u32(groups.size))
  for index, group in groups {
    invariant output.size == header_size + group_size * index

    output.put_be32(u32(group.start))
    output.put_be32(u32(group.end - 1))
    output.put_be32(group.first_glyph)
  }

  proof lookups_are_exact(output, groups, glyphs)
  proof groups_are_sound(output, groups, glyphs)
  proof nothing_is_shorter(groups, glyphs)
  output
}

// Whether every character looks up its glyph.
pub spec fn is_exact(subtable: [u8], glyphs: [Glyph]) -> Bool {
  every character: u32 {
    opentype.format12_glyph(subtable, character) == glyph_of(glyphs, character)
  }
}

// Whether no subtable that gives the same glyphs is shorter. Its header takes 16 bytes, and each
// group takes 12.
pub spec fn is_least_length(length: Int, glyphs: [Glyph]) -> Bool {
  every other: List<u8> {
    if opentype.has_sorted_groups(other) and is_exact(other, glyphs) {
      length <= 16 + 12 * opentype.group_count(other)
    }
  }
}

// Every group costs the same, so making each as long as it can be gives the smallest subtable.
fn find_groups(glyphs: GlyphMap) -> List<Group> {
  claim covers_up_to(result, glyphs, glyphs.size) and result.size <= glyphs.size
  claim every group in result { starts_run(glyphs, group.start) }

  var groups = List<Group>(), start = 0
  while start < glyphs.size {
    invariant if start < glyphs.size and glyphs[start] != missing { starts_run(glyphs, start) }

    var end = start + 1
    first_glyph = glyphs[start]
    if first_glyph != missing {
      while end < glyphs.size and glyphs[end] == first_glyph + (end - start) { end += 1 }
      groups.push(Group { start, end, first_glyph })
    }

    start = end
  }

  groups
}

// Reads the subtable at `offset`.
pub fn read(table: [u8], offset: Size) -> GlyphMap fails ReadError {
  proved require table.be16(offset) == 12

  claim succeeds == soundness.is_sound_format12(opentype.subtable_at(table, offset))
  claim if succeeds { is_exact(opentype.subtable_at(table, offset), result) }

  length = table.be32(offset + 4) else refuse(:truncated, offset)
  subtable = table.slice(offset, offset + length) else refuse(:truncated, offset)
  group_count = Int(subtable.be32(12) else refuse(:truncated, offset))
  if header_size + group_size * group_count > subtable.size { refuse(:truncated, offset) }

  var glyphs = List<Glyph>()
  for index in 0..group_count {
    invariant glyphs.size
      == if index == 0 { 0 } else { opentype.end_char_code(subtable, index - 1) + 1 }
    invariant every earlier in 0..index { soundness.is_sound_group(subtable, earlier) }
    invariant if opentype.has_sorted_groups(subtable) {
      every character, glyph in glyphs {
        opentype.format12_glyph(subtable, u32(character)) == glyph
      }
    }

    at = header_size + group_size * index
    first = Int(subtable.load_be32(at))
    last = Int(subtable.load_be32(at + 4))
    first_glyph = Int(subtable.load_be32(at + 8))
    if first < glyphs.size or last < first { refuse(:out_of_order, offset + at) }
    if last > last_code_point { refuse(:character_too_large, offset + at) }
    if first_glyph + (last - first) > Glyph.max_value() { refuse(:glyph_too_large, offset + at) }

    proof {
      if opentype.has_sorted_groups(subtable) { lookups_near(subtable, index) }
    }

    glyphs.grow_to(first, missing)
    glyphs.append(List.filled_by(last - first + 1, step => u16(first_glyph + step)))
  }

  proof lookups_after_the_last(subtable)
  glyphs
}
