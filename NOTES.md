# Notes

## Open questions about the spec
None.

## Rules that must always hold
1. Every character and variation sequence that I assigned looks up exactly its drawing. Every other
   gives the missing-character drawing, glyph 0.
2. The subtables that are written agree wherever their ranges overlap.
3. If a subtable would overflow its length field, I'm told, and no character is dropped to fit.
4. No other choice of runs and unshared arrays would make my sixteen-bit subtable smaller, and no
   other choice of groups would make my full-range one smaller.
5. Adding sequences, or asking for Mac Roman, changes no byte of the other subtables.
6. A table that I wrote reads back the same and has no flaw. The same request gives the same bytes in
   every release.
7. A damaged table is refused, and never crashes my font builder. A sound one is read, however large.
8. When I check a table, I'm told of every character on which its subtables disagree, and of every
   flaw of the nine kinds below, and of no others.
9. If I list a table and write it again, every character keeps the drawing that the main subtable gave
   it, and every sequence keeps its own. No character loses a drawing that another subtable gave it,
   unless I'm warned.

## Other rules
Writing:
- Assignments may be in any order, and may repeat. Two different glyphs for one character are refused,
  even if one is glyph 0.
- Assigning glyph 0 otherwise means the same as leaving the character out.
- Any code point up to U+10FFFF may be assigned, including surrogates and U+FFFF.
- The library doesn't know how many glyphs the font has, so the caller checks that each one exists.
- Format 4 is listed under the encodings (0, 3) and (3, 1), and format 12 under (0, 4) and (3, 10).
- With no assignments, the table is valid and maps nothing.

Writing sequences:
- The selectors are U+180B to U+180D, U+180F, U+FE00 to U+FE0F and U+E0100 to U+E01EF. Any other is
  refused, as is a base above U+10FFFF, even with glyph 0. The error names the sequence.
- Order, repeats, conflicts and glyph 0 work as they do for characters.
- A fault in the assignments is reported before one in the sequences, and both before an overflow.
  In each, a conflict comes last. A sequence's selector is judged before its base.
- Sequences go in a format 14 subtable, under (0, 5). If none has a drawing, there's no such record.
- A sequence goes in its selector's default ranges exactly when its drawing is its base's own, and
  otherwise in the explicit list. Its base needn't have a drawing, and never brings in format 12.
- The subtable comes last, with the fewest ranges and no empty list, unused selector or spare byte.
  Lists aren't shared, and each selector's ranges come just before its explicit list.

Writing Mac Roman:
- If none of its characters has a drawing, there's no record for it, even on request.
- Its 256 codes stand for U+0000 to U+007F, and then for the characters that mac_roman.stet lists.
  Those are its range. Other characters and sequences play no part.
- It's in format 0, or in format 6 from the first code that has a drawing to the last. The smaller is
  taken, and format 0 on a tie, so long as format 0 can hold the glyphs.
- Its language is 0. It comes after the Unicode subtables and before format 14, with no spare byte.

Reading:
- The Unicode encodings are, in order of preference, (3, 10), (0, 4), (3, 1), and (0, 3) down to
  (0, 0). Any other but (0, 5), including Windows Symbol, is skipped. Its subtable's extent is
  checked (kinds 8 and 9), and nothing else in it is judged or compared.
- The main subtable, which answers lookups, is the most preferred one in format 12, or else the most
  preferred one. Each other subtable is compared with it.
- A subtable's range is all that its format can express.
- A subtable that several encodings share is reported once, under the most preferred of them.
- A report is in order of the other subtable's preference, and then of character.
- The whole table is refused if it has no Unicode subtable, if one is damaged or is in a format other
  than 4 or 12, or if a Unicode encoding has subtables at two different offsets.
- A subtable is damaged if its ranges overlap or are out of order, as when the last segment is
  repeated, if it doesn't fit in its length or its length runs past the table's end, if an array
  starts inside its lists or runs past its end, if the count of bytes in its lists or to an array is
  odd, or if it goes past U+10FFFF or glyph 65,535.
- Spare bytes at a subtable's end are neither damage nor a flaw.
- If the array of a segment for U+FFFF alone runs past the subtable's end, that's only a flaw, and
  U+FFFF then has no glyph.

Reading sequences:
- (0, 5) is read, but doesn't count as a Unicode subtable. Sequences are never disagreements.
- A default sequence has the drawing that the main subtable gives its base.
- Selectors may share a list, lists may be empty, overlap or lie in any order, and spare bytes are
  fine. An explicit list may give glyph 0, which is no drawing.
- The whole table is refused if (0, 5) is in a format other than 14 or at two offsets, or if its
  subtable is damaged. A fault in the Unicode subtables is reported first.
- The subtable is damaged if it doesn't fit in its length or its length runs past the table's end, if
  a list starts before the selectors' records end, if selectors, ranges or bases are out of order,
  overlap or repeat, if one sequence is in both lists, or if it has a selector that we wouldn't write
  or a base above U+10FFFF.

Checking:
- A table with a flaw is still read, so that it can be listed and written again. The kinds are:
  1. A record, even a skipped one, is lower than the one just before it, by platform and then
     encoding. Equal neighbours are fine.
  2. A record has one of these encodings, whatever its subtable holds and wherever the record is:
     - (0, 6), (3, 0) or any of platform 2.
     - (0, 5), or (0, 7) and up, if the table has no record for (0, 4), (3, 1) or (3, 10).
     - Any of platform 3, if the table has no record for (3, 1) or (3, 10).
  3. The array of the segment for U+FFFF lies outside its subtable, even in part.
  4. There's no last segment that holds U+FFFF alone.
  5. Any of the three hints for searching is wrong. With no segments, hints aren't judged.
  6. A record has format 4 under (0, 4) or (3, 10), or format 12 under any other Unicode encoding.
  7. A default range holds a base that has no drawing in the main subtable.
  8. A skipped record's subtable has a format field, a length field or a stated length that runs past
     the table's end. The length is in bytes 2 and 3 for formats 0, 2, 4 and 6, in bytes 4 to 7 for
     formats 8, 10, 12 and 13, and in bytes 2 to 5 for format 14. In any other format, only the format
     field has to fit.
  9. A record, even a skipped one, has an offset that's less than 4 plus 8 for each record.
- Kinds 1, 2, 6, 8 and 9 have the record's offset, and are given for each record, even a repeated one.
  One record may have several.
- Kinds 3 to 5 apply to every Unicode subtable in format 4, and have its offset. Each is given once
  for a subtable, however many encodings share it.
- Kind 7 has the range's offset, and is given once for the range, however many selectors share it.
- Flaws are in order of offset, and then of kind. A table that's refused has none reported.

Listing:
- There's a warning for each skipped record, even a repeated one, in the table's order. If subtables
  disagree, one more follows. Flaws get none, and no warning changes the exit status.
- A stray glyph that other software finds for U+FFFF (kind 3) is no drawing of that subtable's, so
  it's dropped with no warning.

The tool:
- In a line, a character, base or selector is `U+` and then hexadecimal digits alone, in either case
  and with any number of leading zeros.
- Spaces and tabs may surround the fields, and a line may be blank or end in CRLF. A byte order mark is
  refused.
- `--mac-roman` and `--full-range` may come in either order, once each, after `write`.
- `check` and `list` refuse a font whose directory has more than one entry for `cmap`, even if the
  tables are alike or incomplete. An entry that the file's end cuts short doesn't count.
