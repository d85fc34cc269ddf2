// Format 12, the full-range subtable. It's a sorted list of groups, each of which gives consecutive
// glyphs to consecutive characters.

must not panic

import ./glyph_map { Glyph, GlyphMap, last_character, missing }

const header_size = 16
const group_size = 12

// The characters from `start` up to but not including `end`.
data Group { start: Size, end: Size, first_glyph: Glyph }

// Even a group for every character would take only 13 MB, so the 32-bit length can't overflow.
pub fn write(glyphs: GlyphMap) -> List<u8> {
  groups = find_groups(glyphs)
  var output = List<u8>()
  output.put_be16(12)
  output.put_be16(0)  // reserved
  output.put_be32(u32(header_size + group_size * groups.size))
  output.put_be32(0)  // language
  output.put_be32(u32(groups.size))
  for group in groups {
    output.put_be32(u32(group.start))
    output.put_be32(u32(group.end - 1))
    output.put_be32(group.first_glyph)
  }

  output
}

// Every group costs the same, so making each as long as it can be gives the smallest subtable.
fn find_groups(glyphs: GlyphMap) -> List<Group> {
  var groups = List<Group>(), start = 0
  while start < glyphs.size {
    var end = start + 1
    first_glyph = glyphs[start]
    if first_glyph != missing {
      while end < glyphs.size and glyphs[end] == first_glyph + (end - start) { end += 1 }
      groups.push(Group { start, end, first_glyph })
    }

    start = end
  }

  groups
}
