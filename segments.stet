// Chooses the segments of a format 4 subtable, so that together they take the fewest bytes.
//
// A greedy choice can't do that. Whether a short run is worth a segment of its own depends on
// whether it splits an array in two, and so on what comes after it. So this works backward from the
// last character, finding the cheapest way to cover the characters from each one on.

must not panic

import ./glyph_map { Glyph, missing }

part proofs/segments

// What each segment takes in the subtable's four parallel lists.
pub const segment_size = 8

// What each character of an array takes, even a missing one.
pub const array_item_size = 2

// In a run, each glyph is one more than the one before, modulo 65,536. An array lists any glyphs.
pub type Kind = run | array

pub type Boundary = Int where 0 <= it <= 0x1_0000

// The characters from `start` up to but not including `end`.
pub data Segment { start: Boundary, end: Boundary, kind: Kind } where start < end

pub fn Segment.size(self) -> Size {
  segment_size + if @kind is :array { array_item_size * (@end - @start) } else { 0 }
}

// What the segments take in a subtable. This doesn't use `size`, so that a slip there is caught.
pub spec fn total_size(segments: [Segment]) -> Int {
  segments.sum(segment => if segment.kind is :run {
    8
  } else {
    8 + 2 * (segment.end - segment.start)
  })
}

// Whether the segments are in order, have all the characters that aren't missing, and are runs only
// where the glyphs allow it.
pub spec fn covers(segments: [Segment], glyphs: [Glyph]) -> Bool {
  covers_up_to(segments, glyphs, glyphs.size)
}

pub spec fn covers_up_to(segments: [Segment], glyphs: [Glyph], end: Int) -> Bool {
  is_gap(glyphs, end_before(segments, segments.size), end) and every index, segment in segments {
    is_gap(glyphs, end_before(segments, index), segment.start)
      and segment.end <= end
      and (segment.kind is :array or is_run(glyphs, segment.start, segment.end))
  }
}

pub spec fn end_before(segments: [Segment], index: Int) -> Int {
  if 0 < index <= segments.size { segments[index - 1].end } else { 0 }
}

pub spec fn is_gap(glyphs: [Glyph], start: Int, end: Int) -> Bool {
  0 <= start <= end <= glyphs.size
    and every character in start..end { glyphs[character] == missing }
}

pub spec fn is_run(glyphs: [Glyph], start: Int, end: Int) -> Bool {
  0 <= start < end <= glyphs.size and every character in start..end {
    delta(glyphs[character], character) == delta(glyphs[start], start)
  }
}

pub spec fn delta(glyph: Glyph, character: Int) -> Int { (glyph - character).floor_mod(65_536) }

// U+FFFF isn't planned, since the format gives it a segment of its own.
pub const max_characters = 0xFFFF

// The cheapest way to cover the characters from one on. With no kind, that character is skipped.
data Choice { cost: Int, kind: Kind?, end: Size }

// Returns the cheapest segments that cover every character that isn't missing, in ascending order.
pub fn plan(glyphs: [Glyph]) -> List<Segment> {
  require glyphs.size <= max_characters

  claim covers(result, glyphs) and result.size <= glyphs.size
  claim every other: List<Segment> {
    if covers(other, glyphs) { total_size(result) <= total_size(other) }
  }

  choices = choose(glyphs)
  prove every other: List<Segment> {
    if covers(other, glyphs) { choices[0].cost <= total_size(other) }
  } by {
    nothing_is_cheaper(glyphs, choices, other, other.size)
  }

  var segments = List<Segment>(), start = 0
  while start < glyphs.size {
    invariant covers_up_to(segments, glyphs, start)
    invariant total_size(segments) + choices[start].cost == choices[0].cost

    choice = choices[start]
    if choice.kind is some(kind) { segments.push(Segment { start, end: choice.end, kind }) }
    start = choice.end
  }

  segments
}

// Returns a choice for each character, and a last one that costs nothing.
fn choose(glyphs: [Glyph]) -> List<Choice> {
  require glyphs.size <= max_characters

  claim result.size == glyphs.size + 1 and result[glyphs.size].cost == 0
  claim every start in 0..glyphs.size { is_possible(glyphs, result, start) }
  claim every start in 0..glyphs.size { is_cheapest(glyphs, result, start) }

  var choices = List.filled(glyphs.size + 1, Choice { cost: 0, kind: none, end: glyphs.size })

  // The best place to end a segment is either just after its first character, or wherever was best
  // for a segment that starts there. Keeping those two places makes the search linear.
  var run_end = glyphs.size, array_end = glyphs.size
  for start in reverse 0..glyphs.size {
    // Each choice that has been made is one that works.
    invariant every at in start..glyphs.size { is_possible(glyphs, choices, at) }

    // No other choice there would be cheaper.
    invariant every at in start..glyphs.size { is_cheapest(glyphs, choices, at) }

    // A run or an array from `start` can't end anywhere better than `run_end` or `array_end`.
    invariant start <= run_end <= glyphs.size and start <= array_end <= glyphs.size
    invariant if start < glyphs.size { is_run(glyphs, start, run_end) }
    invariant every end in start + 1..=glyphs.size {
      if is_run(glyphs, start, end) { choices[run_end].cost <= choices[end].cost }
    }

    invariant every end in start + 1..=glyphs.size {
      array_item_size * array_end + choices[array_end].cost
        <= array_item_size * end + choices[end].cost
    }

    next = start + 1
    rest = choices[next].cost
    continues_run = next < glyphs.size and glyphs[next] == glyphs[start] +% 1
    if not continues_run or rest <= choices[run_end].cost { run_end = next }
    if rest <= array_item_size * (array_end - next) + choices[array_end].cost { array_end = next }

    as_run = segment_size + choices[run_end].cost
    as_array = segment_size + array_item_size * (array_end - start) + choices[array_end].cost
    choices[start] = if glyphs[start] == missing and rest <= min(as_run, as_array) {
      Choice { cost: rest, kind: none, end: next }
    } else if as_run <= as_array {
      Choice { cost: as_run, kind: :run, end: run_end }
    } else {
      Choice { cost: as_array, kind: :array, end: array_end }
    }
  }

  choices
}
