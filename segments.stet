// Chooses the segments of a format 4 subtable, so that together they take the fewest bytes.
//
// A greedy choice can't do that. Whether a short run is worth a segment of its own depends on
// whether it splits an array in two, and so on what comes after it. So this works backward from the
// last character, finding the cheapest way to cover the characters from each one on.

must not panic

import ./glyph_map { Glyph, missing }

// What each segment takes in the subtable's four parallel lists.
pub const segment_size = 8

// What each character of an array takes, even a missing one.
pub const array_item_size = 2

// In a run, each glyph is one more than the one before, modulo 65,536. An array lists any glyphs.
pub type Kind = run | array

// The characters from `start` up to but not including `end`.
pub data Segment { start: Size, end: Size, kind: Kind }

pub fn Segment.size(self) -> Int {
  segment_size + if @kind is :array { array_item_size * (@end - @start) } else { 0 }
}

pub fn total_size(segments: [Segment]) -> Int { segments.sum(segment => segment.size()) }

// U+FFFF isn't planned, since the format gives it a segment of its own.
pub const max_characters = 0xFFFF

// The cheapest way to cover the characters from one on. With no kind, that character is skipped.
data Choice { cost: Int, kind: Kind?, end: Size }

// Returns the cheapest segments that cover every character that isn't missing, in ascending order.
pub fn plan(glyphs: [Glyph]) -> List<Segment> {
  require glyphs.size <= max_characters

  choices = choose(glyphs)
  var segments = List<Segment>(), start = 0
  while start < glyphs.size {
    choice = choices[start]
    if choice.kind is some(kind) { segments.push(Segment { start, end: choice.end, kind }) }
    start = choice.end
  }

  segments
}

// Returns a choice for each character, and a last one that costs nothing.
fn choose(glyphs: [Glyph]) -> List<Choice> {
  require glyphs.size <= max_characters

  var choices = List.filled(glyphs.size + 1, Choice { cost: 0, kind: none, end: glyphs.size })

  // The best place to end a segment is either just after its first character, or wherever was best
  // for a segment that starts there. Keeping those two places makes the search linear.
  var run_end = glyphs.size, array_end = glyphs.size
  for start in reverse 0..glyphs.size {
    next = start + 1
    rest = choices[next].cost
    continues_run = next < glyphs.size and glyphs[next] == glyphs[start] +% 1
    if not continues_run or rest <= choices[run_end].cost { run_end = next }
    if rest <= array_item_size * (array_end - next) + choices[array_end].cost { array_end = next }

    as_run = segment_size + choices[run_end].cost
    as_array = segment_size + array_item_size * (array_end - start) + choices[array_end].cost
    choices[start] = if glyphs[start] == missing and rest <= min(as_run, as_array) {
      Choice { cost: rest, kind: none, end: next }
    } else if as_run <= as_array {
      Choice { cost: as_run, kind: :run, end: run_end }
    } else {
      Choice { cost: as_array, kind: :array, end: array_end }
    }
  }

  choices
}
