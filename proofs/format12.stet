// Why the bytes of a format 12 subtable give each character its glyph.

part of format12

spec fn end_before(groups: [Group], index: Int) -> Int {
  if 0 < index <= groups.size { groups[index - 1].end } else { 0 }
}

spec fn is_gap(glyphs: [Glyph], start: Int, end: Int) -> Bool {
  0 <= start <= end <= glyphs.size
    and every character in start..end { glyphs[character] == missing }
}

// Whether the groups are in order, and have just the glyphs of the characters before `end`.
spec fn covers_up_to(groups: [Group], glyphs: [Glyph], end: Int) -> Bool {
  is_gap(glyphs, end_before(groups, groups.size), end) and every index, group in groups {
    is_gap(glyphs, end_before(groups, index), group.start)
      and group.start < group.end <= end
      and every character in group.start..group.end {
        glyphs[character] == group.first_glyph + (character - group.start)
      }
  }
}

spec fn stores(subtable: [u8], index: Size, group: Group) -> Bool {
  opentype.start_char_code(subtable, index) == group.start
    and opentype.end_char_code(subtable, index) == group.end - 1
    and opentype.start_glyph_id(subtable, index) == group.first_glyph
}

proof fn groups_rise(subtable: [u8], index: Size) {
  require opentype.has_sorted_groups(subtable), index < opentype.group_count(subtable)
  claim every earlier in 0..index {
    opentype.end_char_code(subtable, earlier) < opentype.start_char_code(subtable, index)
  }

  decreases index

  if index > 0 { groups_rise(subtable, index - 1) }
}

// In a sorted subtable, a character that's in a group gets its glyph from there, and one that lies
// just before a group is missing.
proof fn lookups_near(subtable: [u8], index: Size) {
  require opentype.has_sorted_groups(subtable), index < opentype.group_count(subtable)
  claim every character: u32 {
    if opentype.group_has(subtable, index, character) {
      opentype.format12_glyph(subtable, character)
        == opentype.group_glyph(subtable, index, character)
    }
  }

  claim every character: u32 {
    if is_after(subtable, index, character)
        and character < opentype.start_char_code(subtable, index) {
      opentype.format12_glyph(subtable, character) == 0
    }
  }

  if index > 0 { groups_rise(subtable, index - 1) }
  prove every later in index + 1..opentype.group_count(subtable) {
    opentype.start_char_code(subtable, index) < opentype.start_char_code(subtable, later)
  }
}

// Whether a character comes after the first `count` groups of a sorted subtable.
spec fn is_after(subtable: [u8], count: Size, character: u32) -> Bool {
  count == 0 or opentype.end_char_code(subtable, count - 1) < character
}

proof fn lookups_after_the_last(subtable: [u8]) {
  require opentype.has_sorted_groups(subtable)
  claim every character: u32 {
    if is_after(subtable, opentype.group_count(subtable), character) {
      opentype.format12_glyph(subtable, character) == 0
    }
  }

  spec count = opentype.group_count(subtable)
  if count > 0 { groups_rise(subtable, count - 1) }
}

// The characters before the end of the first `count` groups look up their glyphs.
proof fn first_lookups_are_exact(subtable: [u8], groups: [Group], glyphs: [Glyph], count: Int) {
  require covers_up_to(groups, glyphs, glyphs.size), opentype.has_sorted_groups(subtable)
  require 0 <= count <= groups.size == opentype.group_count(subtable)
  require every index, group in groups { stores(subtable, index, group) }
  claim every character: u32 {
    if character < end_before(groups, count) {
      opentype.format12_glyph(subtable, character) == glyph_of(glyphs, character)
    }
  }

  decreases count

  if count > 0 {
    first_lookups_are_exact(subtable, groups, glyphs, count - 1)
    lookups_near(subtable, count - 1)
  }
}

proof fn lookups_are_exact(subtable: [u8], groups: [Group], glyphs: [Glyph]) {
  require covers_up_to(groups, glyphs, glyphs.size), groups.size == opentype.group_count(subtable)
  require every index, group in groups { stores(subtable, index, group) }
  claim opentype.has_sorted_groups(subtable) and is_exact(subtable, glyphs)

  first_lookups_are_exact(subtable, groups, glyphs, groups.size)
}
