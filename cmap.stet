// Reads and writes a font's character map, the OpenType `cmap` table.

must not panic

import ./directory { Record }
import ./errors { WriteError }
import ./format12
import ./glyph_map { Assignment }

// Returns a `cmap` table that has only a format 12 subtable. The assignments may be in any order.
export fn write_full_range(assignments: [Assignment]) -> List<u8> fails WriteError {
  records = [
    Record { encoding: directory.unicode_full_range, offset: 0 },
    Record { encoding: directory.windows_full_range, offset: 0 },
  ]

  directory.write(records, format12.write(glyph_map.from_assignments(assignments)))
}
