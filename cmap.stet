// Reads and writes a font's character map, the OpenType `cmap` table.

pub module

import ./glyph_map

pub type Assignment = glyph_map.Assignment
