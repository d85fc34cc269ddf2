// Reads and writes a font's character map, the OpenType `cmap` table.

must not panic

import ./directory { Record }
import ./errors { WriteError }
import ./format12
import ./format4
import ./glyph_map { Assignment, missing }

// Returns a `cmap` table with a format 4 subtable, and also a format 12 one if a character above
// U+FFFF has a drawing. The assignments may be in any order.
export fn write(assignments: [Assignment]) -> List<u8> fails WriteError {
  glyphs = glyph_map.from_assignments(assignments)
  sixteen_bit = format4.write(glyphs)
  unicode = Record { encoding: directory.unicode_sixteen_bit, offset: 0 }
  windows = Record { encoding: directory.windows_sixteen_bit, offset: 0 }
  if not needs_full_range(assignments) { return directory.write([unicode, windows], sixteen_bit) }

  records = [
    unicode,
    Record { encoding: directory.unicode_full_range, offset: sixteen_bit.size },
    windows,
    Record { encoding: directory.windows_full_range, offset: sixteen_bit.size },
  ]

  directory.write(records, sixteen_bit + format12.write(glyphs))
}

fn needs_full_range(assignments: [Assignment]) -> Bool {
  assignments.any(item => item.character > format4.last_character and item.glyph != missing)
}

// Returns a `cmap` table with only a format 12 subtable, which never overflows. Software that only
// knows format 4 can't use it.
export fn write_full_range(assignments: [Assignment]) -> List<u8> fails WriteError {
  records = [
    Record { encoding: directory.unicode_full_range, offset: 0 },
    Record { encoding: directory.windows_full_range, offset: 0 },
  ]

  directory.write(records, format12.write(glyph_map.from_assignments(assignments)))
}
