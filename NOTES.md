# Notes

## Open questions about the spec
- **Which subtables are "the common" ones?** We take them to be format 4 (sixteen-bit) and format 12
  (full-range), under the Unicode encodings.
- **What is a subtable's range?** We take it to be all that its format can express, and not just
  the characters that it lists. So a character up to U+FFFF that only one of two subtables has is a
  disagreement.
- **When format 4 overflows, should the writer fall back to format 12 alone?** It doesn't, since
  software that only reads format 4 would lose the whole font. It reports the overflow, and the
  caller can then ask for format 12 alone.
- **Is a subtable damaged if its own length is odd?** We take it not to be, since the spare byte
  changes no lookup. The odd counts that are refused are those that software might round either way.
- **Should a check fail a table that's readable but breaks the standard?** It doesn't, so that the
  table can be listed and written again. But with unsorted records, HarfBuzz can miss the full-range
  subtable, and lose every character above U+FFFF. And where the array of U+FFFF is outside its
  subtable, FreeType or HarfBuzz may give U+FFFF a stray glyph. Wrong hints and a missing last
  segment pass too. A check could list these as warnings.
- **Should more encodings be compared?** HarfBuzz prefers (0, 6) and Symbol to (3, 1), and FreeType
  may use ISO's (2, 1). We only list those as skipped, so a check passes even if one of them gives
  a character another drawing.
- **Should a table be refused for one subtable that we can't read?** It is, so that a check never
  passes on part of a table. That shuts out some that FreeType and HarfBuzz read: a Unicode subtable
  in format 6 or 13, a repeated segment for U+FFFF, and a length that runs past the table's end.
- **Should listing a table's assignments warn of what it leaves behind?** It doesn't. It lists the
  main subtable alone, so a table written from it has no variation sequences, no Mac Roman, and no
  character that only another subtable had. Checking the table first shows all of those.
- **Should the writer share an array between segments?** It doesn't. So a font that gives two blocks
  of characters the same scattered drawings can overflow, though its own format 4 subtable fits. One
  with two blocks of 20,000 takes 40,040 bytes with a shared array, and we would need 80,040.

## Rules that must always hold
1. Every character that I assigned looks up exactly its drawing.
2. Every other character gives the missing-character drawing, glyph 0.
3. The subtables that are written agree wherever their ranges overlap.
4. If a subtable would overflow its length field, I'm told, and no character is dropped to fit.
5. No other choice of runs and unshared arrays would make my sixteen-bit subtable smaller, and no
   other choice of groups would make my full-range one smaller.
6. When I check a table, I'm told of every character on which its subtables disagree, and no other.
7. A damaged table is refused, and never crashes my font builder. A sound one is read, however large.
8. A table that I wrote reads back the same. If I read a table and write its assignments again, no
   character's drawing changes from what the main subtable gave.

## Other rules
Writing:
- Assignments may be in any order, and may repeat. Two different glyphs for one character are refused,
  even if one is glyph 0.
- Assigning glyph 0 otherwise means the same as leaving the character out.
- Any code point up to U+10FFFF may be assigned, including surrogates and U+FFFF.
- The library doesn't know how many glyphs the font has, so the caller checks that each one exists.
- Format 4 is listed under the encodings (0, 3) and (3, 1), and format 12 under (0, 4) and (3, 10).
- With no assignments, the table is valid and maps nothing.

Reading:
- The Unicode encodings are, in order of preference, (3, 10), (0, 4), (3, 1), and (0, 3) down to
  (0, 0). Any other, including Windows Symbol, is skipped, and its subtable isn't examined.
- The main subtable, which answers lookups, is the most preferred one in format 12, or else the most
  preferred one. Each other subtable is compared with it.
- A subtable that several encodings share is reported once, under the most preferred of them.
- A report is in order of the other subtable's preference, and then of character.
- The whole table is refused if it has no Unicode subtable, if one is damaged or is in a format other
  than 4 or 12, or if a Unicode encoding has subtables at two different offsets.
- A subtable is damaged if its ranges overlap or are out of order, if it doesn't fit in its length or
  its length doesn't fit in the table, if an array starts inside its lists or runs past its end, if
  the count of bytes in its lists or to an array is odd, or if it goes past U+10FFFF or glyph 65,535.
- These are accepted: unsorted records, wrong hints for searching, spare bytes at a subtable's end,
  no segment for U+FFFF, and a segment for U+FFFF alone whose array lies outside the subtable, which
  then has no glyph.
