# cmap
A library for C that writes and reads a font's character map, the OpenType `cmap` table. It writes
format 4 (sixteen-bit) and format 12 (full-range) subtables, choosing the runs and arrays that take
the fewest bytes. It reads both, and reports a table's flaws and where its subtables disagree. Your
font builder keeps the outlines and the files.

## Build it and try it
```sh
stet release cmap.stet --lib c -o out
cc -O2 -iquote out hosts/c/cmaptool.c out/libcmap.a -pthread -o out/cmaptool

printf 'U+0041 36\nU+0042 37\nU+1F600 900\n' | out/cmaptool write > out/table
out/cmaptool list < out/table
out/cmaptool check < out/table
```
`list` and `check` also take a whole .ttf or .otf file. The tool exits with 2 if it can't read or
write the table. An offset counts from the start of the `cmap` table, and not of the file.

`check` prints the encodings that it skipped, then the flaws, and then the disagreements. A flaw is
something that we can read but other software may read differently, such as records that are out of
order. NOTES.md lists the five kinds. If there's a flaw or a disagreement, it exits with 1, and
otherwise it says "The Unicode subtables agree".

`list` prints just the main subtable. On standard error, it warns of each skipped record, and once
more if subtables disagree, since a table that's written from the listing would lose those. Your own
builder should look at the same two lists before it writes a table again.

## Call it from C
```c
#include <stdio.h>
#include "cmap.h"

int main(void) {
  cmap_Assignment list[] = {{.character = 'A', .glyph = 36}, {.character = 0x1F600, .glyph = 900}};
  cmap_U8ListOrWriteError table = cmap_write((cmap_AssignmentSlice){list, 2});
  if (table.kind != cmap_U8ListOrWriteError_ok) {
    cmap_Text why = cmap_WriteError_message(&table.failed);
    fprintf(stderr, "%.*s\n", (int)why.size, why.data);
    cmap_drop_Text(&why);
    return 1;
  }

  cmap_Bytes bytes = {table.ok.data, table.ok.size};  // These go in the font.
  cmap_CharacterMapOrReadError map = cmap_CharacterMap_read(bytes);
  cmap_drop_U8List(&table.ok);
  if (map.kind != cmap_CharacterMapOrReadError_ok) return 1;

  printf("%d\n", cmap_CharacterMap_glyph(&map.ok, 0x1F600));  // 900
  cmap_drop_CharacterMap(&map.ok);
}
```

| Function | What it returns |
|-|-|
| `cmap_write` | A table with format 4, and also format 12 if a character above U+FFFF has a drawing. If format 4 overflows, it fails with the length that's needed |
| `cmap_write_full_range` | A table with format 12 alone, which never overflows |
| `cmap_CharacterMap_read` | A table's Unicode subtables, or the reason and the offset of what's wrong |
| `cmap_CharacterMap_glyph` | A character's glyph, or 0 |
| `cmap_CharacterMap_assignments` | All the characters that have a drawing in the main subtable |
| `cmap_CharacterMap_disagreements` | Each character on which subtables differ, with both encodings and glyphs |
| `cmap_CharacterMap_flaws` | Each flaw's kind and offset. A check needs both this and the disagreements to be empty. This points into the map |
| `cmap_CharacterMap_skipped_encodings` | The encodings that weren't compared, such as Mac Roman. This points into the map |
| `cmap_WriteError_message`, `cmap_ReadError_message`, `cmap_Flaw_message` | A sentence for a person, with no zero byte after it. The last two begin with `at byte N: ` |

out/cmap.h has the types, and a `cmap_drop_` function for each result that you have to free. Several
threads may use a map at once. Running out of memory aborts, unless the call is inside `cmap_TRY`.
NOTES.md has the finer rules.

Writing all 1,114,112 characters takes about 25 ms, and reading them about 15 ms. The format 4
subtable of DejaVu Sans shrinks from 3,102 bytes to 1,924.

## Limits
- Only formats 4 and 12 are read. A Unicode subtable in another format, such as 6 or 13, a repeated
  last segment, or a length past the table's end gets the whole table refused, though FreeType and
  HarfBuzz may read it.
- A character up to U+FFFF that only one subtable has is a disagreement, even if you meant it.
- There's no fallback on overflow, since software that only reads format 4 would lose the whole font.
  To have format 12 alone, call `cmap_write_full_range`.
- A subtable's odd length is neither damage nor a flaw, so a check doesn't mention it.
- The writer doesn't share arrays, so a table that fits can overflow when it's written again. Two
  blocks of 20,000 characters with the same scattered drawings take 40,040 bytes with a shared array,
  and we would need 80,040.
- A check knows just five kinds of flaw. NOTES.md's open question has some unusual tables that pass,
  though other software shows other drawings.

## What's proved
These hold for every input. To "look up" is to follow opentype.stet, our plain transcription of the
standard's lookup, on the table's bytes.

Writing:
- In each subtable that's written, every assigned character in its range looks up its exact glyph,
  and every other character gives glyph 0. No character with a drawing is outside all the ranges.
- The written subtables agree wherever their ranges overlap, have true length fields, and have their
  segments and groups in order. Format 4 has the right hints for searching, a last segment for U+FFFF
  alone, and every array inside it.
- The table has just the records that NOTES.md lists, in order, and is no longer than those and one
  copy of each subtable. `cmap_write` adds format 12 exactly when a character above U+FFFF has a
  drawing.
- No other choice of runs and arrays gives a shorter format 4 subtable, so long as each array is
  stored separately and U+FFFF has its own segment. No sorted format 12 subtable with the same glyphs
  is shorter.
- Assignments are refused only if they conflict, go beyond Unicode, or need format 4 and can't fit in
  it by any such choice. All of those are refused. The error names a real conflict, an assigned
  character beyond Unicode, or the exact length that's needed.

Reading:
- A table is read exactly when it's sound, whatever its size. soundness.stet says what that means,
  following NOTES.md.
- A lookup gives what the main subtable does, which is chosen by the order of preference in NOTES.md.
- The list of assignments has just the characters whose lookup gives a drawing, with that drawing,
  once each and in ascending order.
- A character is reported exactly when two of the Unicode subtables disagree on it. Each entry has
  both subtables' glyphs and their most preferred encodings. Every subtable that differs from the main
  one is named, even if another has the same glyphs. The report is in order, with no repeats.
- The list of flaws has every flaw that the table has and no other, once each, in order of offset and
  then of kind. soundness.stet says what a flaw is, following NOTES.md.
- An encoding is listed as skipped exactly when the table has a record for it and it isn't Unicode's.

Both:
- Every table that's written can be read, gives each character what it was assigned, and has no
  flaws and no disagreements.
- Writing a map's assignments again, and reading that, changes no character's glyph. The only refusal
  on the way is format 4's overflow. That's about the main subtable alone: whatever only another one
  had, such as variation sequences, isn't carried over.
- If a table has no skipped encoding and no disagreement, writing its assignments again keeps every
  drawing that any of its subtables gave. That cmaptool warns in the other cases is only tested.
- No assignments and no table can make the library panic. Writing, reading, listing and checking
  always end.

The proofs stop at the Stet functions. They take opentype.stet and soundness.stet as the definition of
what's right, and assume that memory doesn't run out. No rule is left to a check at run time.

## What's only tested
- That opentype.stet matches the standard. Tables worked by hand check it. If FreeType is installed,
  it also reads what the library writes, and its reading of shared arrays and of damaged tables is
  compared with ours.
- That a table which passes a check shows the same drawings in other software. FreeType and HarfBuzz,
  if they're installed, read those that pass among 50,625 small tables. It doesn't hold for all
  tables: NOTES.md's open question has the exceptions that we know of.
- That soundness.stet and the order of preference match NOTES.md.
- The reason and the offset that are given for a damaged table, the wording of messages, and the
  order of the skipped encodings.
- The C interface, including its use from several threads, and cmaptool.

Speed and memory were only measured by hand.

`test/hosts.sh` runs the C tests. Give it font files, and it also compares the library's reading of
each with FreeType's.
