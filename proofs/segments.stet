// Why no plan is cheaper than the one that's chosen.

part of segments

// Whether the choice at `start` can be made, and costs what it says.
spec fn is_possible(glyphs: [Glyph], choices: [Choice], start: Int) -> Bool {
  if not 0 <= start < glyphs.size < choices.size { return false }
  Choice { cost, kind, end } = choices[start]
  start < end <= glyphs.size and match kind {
    none => end == start + 1 and glyphs[start] == missing and cost == choices[end].cost
    some(:run) => is_run(glyphs, start, end) and cost == segment_size + choices[end].cost
    some(:array) => cost == segment_size + array_item_size * (end - start) + choices[end].cost
  }
}

// Whether no other choice at `start` would cost less.
spec fn is_cheapest(glyphs: [Glyph], choices: [Choice], start: Int) -> Bool {
  if not 0 <= start < glyphs.size < choices.size { return false }
  cost = choices[start].cost
  (glyphs[start] != missing or cost <= choices[start + 1].cost)
    and every end in start + 1..=glyphs.size {
      cost <= segment_size + array_item_size * (end - start) + choices[end].cost
        and (not is_run(glyphs, start, end) or cost <= segment_size + choices[end].cost)
    }
}

// Following another plan for `count` segments, and the choices from there, saves nothing.
proof fn nothing_is_cheaper(glyphs: [Glyph], choices: [Choice], other: [Segment], count: Int) {
  require choices.size == glyphs.size + 1, covers(other, glyphs), 0 <= count <= other.size
  require every at in 0..glyphs.size { is_cheapest(glyphs, choices, at) }
  claim choices[0].cost <= total_size(other[..count]) + choices[end_before(other, count)].cost
  claim if count == other.size {
    choices[0].cost <= total_size(other) + choices[glyphs.size].cost
  }

  decreases count

  if count > 0 { nothing_is_cheaper(glyphs, choices, other, count - 1) }
}
