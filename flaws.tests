import ./samples { hex }

test "each kind has a message of its own" {
  messages = FlawKind.all.map(kind => Flaw { kind, offset: 12 }.message())
  expect Set.of(messages).size == FlawKind.all.size
  expect messages.all(message => message.starts_with("at byte 12: "))
}

// Returns the offsets of a format 14 subtable's flaws.
fn flawed_ranges(subtable: [u8], glyphs: [u16]) -> List<Int> {
  of_format14(format14.read(subtable, 0), glyphs).map(flaw => flaw.offset)
}

test "a range is flawed if any one of its bases has no drawing" {
  subtable = hex(
    "000e 00000025 00000001  00fe00 00000015 00000000  00000003  000001 02  000004 00  000006 01"
  )

  (base, offsets) =
    each<(Size, List<Int>)>((0, []), (1, [25]), (2, [25]), (3, [25]), (4, [29]), (5, []), (7, [33]))
  var glyphs = List.filled(8, u16(9))
  glyphs[base] = 0
  expect flawed_ranges(subtable, glyphs) == offsets
  expect flawed_ranges(subtable, List.filled(7, u16(9))) == [33]
}

test "a range is flawed once, even in lists that start at different offsets" {
  // The first list's first range is also the second list's count.
  subtable = hex(
    "000e 00000030 00000002  00fe00 00000020 00000000  00fe01 00000024 00000000"
      + "00000003  000000 02  000005 00  000007 00"
  )

  expect flawed_ranges(subtable, [1, 1, 1]) == [40, 44]
}
