import ./opentype
import ./samples { Batch, hex, own_glyphs, sequence, sequences_from }

test "a subtable, worked by hand" {
  sequences = [
    sequence(1, 0xFE00, 5),
    sequence(2, 0xFE00, 6),
    sequence(3, 0xFE00, 9),
    sequence(4, 0xFE00, 8),
    sequence(0x10_FFFF, 0xE_01EF, 0xFFFF),
  ]

  expect write(sequences, [0, 5, 6, 7, 8]) == hex(
    "000e 0000003e 00000002  00fe00 00000020 0000002c  0e01ef 00000000 00000035"
      + "00000002 000001 01 000004 00"
      + "00000001 000003 0009"
      + "00000001 10ffff ffff"
  )
}

test "a range has at most 256 bases" {
  (count, ranges) = each(
    (256, "00000001 000000ff"),
    (257, "00000002 000000ff 00010000"),
    (512, "00000002 000000ff 000100ff"),
    (514, "00000003 000000ff 000100ff 00020001"),
  )

  subtable = write(List.filled_by(count, at => sequence(u32(at), 0xFE00, 7)), List.filled(600, 7))
  expect subtable[21..] == hex(ranges)
}

// Works out the least length from the rules alone.
fn least_length(sequences: [Sequence], glyphs: [u16]) -> Int {
  var length = 10
  for _, group in sequences.group_by(item => item.selector) {
    defaults =
      Set.of(group.filter(item => glyphs.get(item.base) == item.glyph).map(it => Int(it.base)))
    length += 11
    if defaults.size < group.size { length += 4 + 5 * (group.size - defaults.size) }
    if defaults.size > 0 { length += 4 }
    for first in defaults {
      if defaults.has(first - 1) { continue }

      var count = 1
      while defaults.has(first + count) { count += 1 }
      length += 4 * count.ceil_div(256)
    }
  }

  length
}

test "every sequence looks up its glyph, in the fewest bytes" (batches: List<Batch>) {
  glyphs = own_glyphs()
  sequences = variations.arrange(sequences_from(batches))
  subtable = write(sequences, glyphs)
  expect subtable.size == least_length(sequences, glyphs)

  assigned = Map.of(sequences, item => ((item.base, item.selector), item.glyph))
  for item in sequences {
    for base in [max(item.base, 1) - 1, item.base, item.base + 1] {
      for selector in [item.selector, item.selector + 1] {
        expect opentype.format14_glyph(subtable, base, selector, glyphs.get(base) else 0)
          == (assigned.get((base, selector)) else 0)
      }
    }
  }
}
