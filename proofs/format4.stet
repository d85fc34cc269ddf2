// Why the bytes of a format 4 subtable give each character its glyph.

part of format4

// Like segments.covers, but for a plan that has its last segment, which may lie past the glyphs.
spec fn is_complete(plan: [Segment], glyphs: [Glyph]) -> Bool {
  plan.size > 0 and plan[plan.size - 1].end == 0x1_0000 and every index, segment in plan {
    segments.end_before(plan, index) <= segment.start
      and every character in segments.end_before(plan, index)..segment.start {
        glyph_of(glyphs, character) == missing
      }
      and suits(segment, glyphs)
  }
}

spec fn suits(segment: Segment, glyphs: [Glyph]) -> Bool {
  match segment.kind {
    :array => segment.end <= glyphs.size
    :run => every character in segment.start..segment.end {
      segments.delta(glyph_of(glyphs, character), character)
        == segments.delta(glyph_of(glyphs, segment.start), segment.start)
    }
  }
}

// Whether a segment's delta and distance lead to its glyphs. The arrays start `words_to_arrays`
// after its distance.
spec fn gives_glyphs(
  segment: Segment,
  glyphs: [Glyph],
  delta: Int,
  distance: Int,
  words_to_arrays: Int,
  arrays: [u16],
) -> Bool {
  if segment.kind is :run {
    return distance == 0 and delta == segments.delta(glyph_of(glyphs, segment.start), segment.start)
  }

  at = distance / 2 - words_to_arrays
  delta == 0
    and distance % 2 == 0
    and 0 <= at
    and at + (segment.end - segment.start) <= arrays.size
    and every character in segment.start..segment.end {
      arrays[at + (character - segment.start)] == glyph_of(glyphs, character)
    }
}

// Whether the subtable has this segment at `index`, with the right glyphs.
spec fn holds(subtable: [u8], index: Size, segment: Segment, glyphs: [Glyph]) -> Bool {
  opentype.start_code(subtable, index) == segment.start
    and opentype.end_code(subtable, index) == segment.end - 1
    and every character in segment.start..segment.end {
      opentype.segment_glyph(subtable, index, u32(character)) == glyph_of(glyphs, character)
    }
}

spec fn has_segments(lists: Lists, count: Int) -> Bool {
  lists.ends.size == count
    and lists.starts.size == count
    and lists.deltas.size == count
    and lists.distances.size == count
}

// Whether the lists have just the plan's first `count` segments.
spec fn describes(lists: Lists, plan: [Segment], glyphs: [Glyph], count: Int) -> Bool {
  0 <= count <= plan.size
    and has_segments(lists, count)
    and 8 * count + 2 * lists.arrays.size == segments.total_size(plan[..count])
    and every at in 0..count {
      lists.ends[at] == plan[at].end - 1
        and lists.starts[at] == plan[at].start
        and gives_glyphs(
          plan[at],
          glyphs,
          lists.deltas[at],
          lists.distances[at],
          plan.size - at,
          lists.arrays,
        )
    }
}

// Whether each list is where OpenType says that it is.
spec fn stores(subtable: [u8], lists: Lists) -> Bool {
  count = opentype.segment_count(subtable)
  has_segments(lists, count)
    and lists.arrays.size <= max_length
    and every at in 0..count {
      opentype.end_code(subtable, at) == lists.ends[at]
        and opentype.start_code(subtable, at) == lists.starts[at]
        and opentype.id_delta(subtable, at) == lists.deltas[at]
        and opentype.u16_at(subtable, 16 + 6 * count + 2 * at) == lists.distances[at]
    }
    and every at in 0..lists.arrays.size {
      opentype.u16_at(subtable, 16 + 8 * count + 2 * at) == lists.arrays[at]
    }
}

proof fn ends_rise(plan: [Segment], glyphs: [Glyph], index: Int) {
  require is_complete(plan, glyphs), 0 <= index <= plan.size
  claim every earlier in 0..index { plan[earlier].end <= segments.end_before(plan, index) }
  decreases index

  if index > 0 { ends_rise(plan, glyphs, index - 1) }
}

// The characters before the end of the first `count` segments look up their glyphs.
proof fn first_lookups_are_exact(subtable: [u8], plan: [Segment], glyphs: [Glyph], count: Int) {
  require is_complete(plan, glyphs), 0 <= count <= plan.size == opentype.segment_count(subtable)
  require every index, segment in plan { holds(subtable, index, segment, glyphs) }
  claim every character in 0..segments.end_before(plan, count) {
    opentype.format4_glyph(subtable, u32(character)) == glyph_of(glyphs, character)
  }

  decreases count

  if count > 0 {
    first_lookups_are_exact(subtable, plan, glyphs, count - 1)
    ends_rise(plan, glyphs, count - 1)
    prove holds(subtable, count - 1, plan[count - 1], glyphs)
  }
}

proof fn lookups_are_exact(subtable: [u8], lists: Lists, plan: [Segment], glyphs: [Glyph]) {
  require is_complete(plan, glyphs),
    describes(lists, plan, glyphs, plan.size),
    stores(subtable, lists)
  claim is_exact(subtable, glyphs) and opentype.has_sorted_segments(subtable)

  first_lookups_are_exact(subtable, plan, glyphs, plan.size)
}
