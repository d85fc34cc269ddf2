// Why the bytes of a format 12 subtable give each character its glyph, and why no subtable that
// does so is shorter.

part of format12

spec fn end_before(groups: [Group], index: Int) -> Int {
  if 0 < index <= groups.size { groups[index - 1].end } else { 0 }
}

spec fn is_gap(glyphs: [Glyph], start: Int, end: Int) -> Bool {
  0 <= start <= end <= glyphs.size
    and every character in start..end { glyphs[character] == missing }
}

// Whether the groups are in order, and have just the glyphs of the characters before `end`.
spec fn covers_up_to(groups: [Group], glyphs: [Glyph], end: Int) -> Bool {
  is_gap(glyphs, end_before(groups, groups.size), end) and every index, group in groups {
    is_gap(glyphs, end_before(groups, index), group.start)
      and group.start < group.end <= end
      and every character in group.start..group.end {
        glyphs[character] == group.first_glyph + (character - group.start)
      }
  }
}

spec fn stores(subtable: [u8], index: Size, group: Group) -> Bool {
  opentype.start_char_code(subtable, index) == group.start
    and opentype.end_char_code(subtable, index) == group.end - 1
    and opentype.start_glyph_id(subtable, index) == group.first_glyph
}

proof fn groups_rise(subtable: [u8], index: Size) {
  require opentype.has_sorted_groups(subtable), index < opentype.group_count(subtable)
  claim every earlier in 0..index {
    opentype.end_char_code(subtable, earlier) < opentype.start_char_code(subtable, index)
  }

  decreases index

  if index > 0 { groups_rise(subtable, index - 1) }
}

// In a sorted subtable, a character that's in a group gets its glyph from there, and one that lies
// just before a group is missing.
proof fn lookups_near(subtable: [u8], index: Size) {
  require opentype.has_sorted_groups(subtable), index < opentype.group_count(subtable)
  claim every character: u32 {
    if opentype.group_has(subtable, index, character) {
      opentype.format12_glyph(subtable, character)
        == opentype.group_glyph(subtable, index, character)
    }
  }

  claim every character: u32 {
    if is_after(subtable, index, character)
        and character < opentype.start_char_code(subtable, index) {
      opentype.format12_glyph(subtable, character) == 0
    }
  }

  if index > 0 { groups_rise(subtable, index - 1) }
  prove every later in index + 1..opentype.group_count(subtable) {
    opentype.start_char_code(subtable, index) < opentype.start_char_code(subtable, later)
  }
}

// Whether a character comes after the first `count` groups of a sorted subtable.
spec fn is_after(subtable: [u8], count: Size, character: u32) -> Bool {
  count == 0 or opentype.end_char_code(subtable, count - 1) < character
}

proof fn lookups_after_the_last(subtable: [u8]) {
  require opentype.has_sorted_groups(subtable)
  claim every character: u32 {
    if is_after(subtable, opentype.group_count(subtable), character) {
      opentype.format12_glyph(subtable, character) == 0
    }
  }

  spec count = opentype.group_count(subtable)
  if count > 0 { groups_rise(subtable, count - 1) }
}

// The characters before the end of the first `count` groups look up their glyphs.
proof fn first_lookups_are_exact(subtable: [u8], groups: [Group], glyphs: [Glyph], count: Int) {
  require covers_up_to(groups, glyphs, glyphs.size), opentype.has_sorted_groups(subtable)
  require 0 <= count <= groups.size == opentype.group_count(subtable)
  require every index, group in groups { stores(subtable, index, group) }
  claim every character: u32 {
    if character < end_before(groups, count) {
      opentype.format12_glyph(subtable, character) == glyph_of(glyphs, character)
    }
  }

  decreases count

  if count > 0 {
    first_lookups_are_exact(subtable, groups, glyphs, count - 1)
    lookups_near(subtable, count - 1)
  }
}

proof fn lookups_are_exact(subtable: [u8], groups: [Group], glyphs: [Glyph]) {
  require covers_up_to(groups, glyphs, glyphs.size), groups.size == opentype.group_count(subtable)
  require every index, group in groups { stores(subtable, index, group) }
  claim opentype.has_sorted_groups(subtable) and is_exact(subtable, glyphs)

  first_lookups_are_exact(subtable, groups, glyphs, groups.size)
}

// A group's last glyph is one of the map's, so it fits in 16 bits.
proof fn groups_are_sound(subtable: [u8], groups: [Group], glyphs: GlyphMap) {
  require covers_up_to(groups, glyphs, glyphs.size)
  require every index, group in groups { stores(subtable, index, group) }
  claim every index in 0..groups.size { soundness.is_sound_group(subtable, index) }
}

// Whether a character has a glyph, and can't share a group with an earlier one that has.
spec fn starts_run(glyphs: [Glyph], character: Int) -> Bool {
  before = glyph_of(glyphs, character - 1)
  0 <= character < glyphs.size
    and glyphs[character] != missing
    and (before == missing or before + 1 != glyphs[character])
}

// No two runs start in the same group of another subtable. So if `count` of them start within its
// first `other_count` groups, it has at least as many groups there.
proof fn each_run_needs_a_group(
  other: [u8],
  other_count: Size,
  groups: [Group],
  count: Size,
  glyphs: GlyphMap,
) {
  require opentype.has_sorted_groups(other), is_exact(other, glyphs)
  require covers_up_to(groups, glyphs, glyphs.size)
  require every group in groups { starts_run(glyphs, group.start) }
  require other_count <= opentype.group_count(other), 0 < count <= groups.size
  require not is_after(other, other_count, u32(groups[count - 1].start))
  claim count <= other_count
  decreases other_count

  last = other_count - 1
  start = u32(groups[count - 1].start)
  lookups_near(other, last)
  if start < opentype.start_char_code(other, last) {
    each_run_needs_a_group(other, last, groups, count, glyphs)
  } else if count > 1 {
    // If the run before started in this group too, the glyphs would count up from one to the other.
    prove not opentype.group_has(other, last, u32(groups[count - 2].start))
    each_run_needs_a_group(other, last, groups, count - 1, glyphs)
  }
}

proof fn nothing_is_shorter(groups: [Group], glyphs: GlyphMap) {
  require covers_up_to(groups, glyphs, glyphs.size), groups.size <= glyphs.size
  require every group in groups { starts_run(glyphs, group.start) }
  claim is_least_length(16 + 12 * groups.size, glyphs)

  prove every other: List<u8> {
    if opentype.has_sorted_groups(other) and is_exact(other, glyphs) {
      groups.size <= opentype.group_count(other)
    }
  } by {
    if groups.size > 0 {
      lookups_after_the_last(other)
      each_run_needs_a_group(other, opentype.group_count(other), groups, groups.size, glyphs)
    }
  }
}
