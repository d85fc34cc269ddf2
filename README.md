# cmap
A library for C that writes and reads a font's character map, the OpenType `cmap` table. It writes
format 4 (sixteen-bit) and format 12 (full-range) subtables, choosing the runs and arrays that take
the fewest bytes, and format 14 for variation sequences. It reads all three, and reports a table's
flaws and where its subtables disagree. On request, it also writes a Mac Roman subtable. Your font
builder keeps the outlines and the files.

## Build it and try it
```sh
stet release cmap.stet --lib c -o out
cc -O2 -iquote out hosts/c/cmaptool.c out/libcmap.a -pthread -o out/cmaptool

printf 'U+0041 36\nU+0042 37\nU+1F600 900\n' | out/cmaptool write > out/table
out/cmaptool list < out/table
out/cmaptool check < out/table
```
A variation sequence has a selector after its base, as in `U+845B U+E0100 11`, and may be on any line.

`write` has two options, which may come in either order. `--full-range` writes format 12 in place of
format 4. `--mac-roman` adds the subtable (1, 0), which some older Mac software and PDF tools use.

`list` and `check` also take a whole .ttf or .otf file, and refuse one that has more than one `cmap`
table. The tool exits with 2 if it can't read or write the table. An offset counts from the start of
the `cmap` table, and not of the file.

`check` prints the encodings that it skipped, then the flaws, and then the disagreements. A flaw is
something that we can read but other software may read differently, such as records that are out of
order. NOTES.md lists the nine kinds. If there's a flaw or a disagreement, it exits with 1, and
otherwise it says "The Unicode subtables agree".

`list` prints just the main subtable, and then the sequences. On standard error, it warns of each
skipped record, and once more if subtables disagree, since a table that's written from the listing
would lose those. Your own builder should look at the same two lists before it writes a table again,
and should pass the map's sequences as well as its assignments.

## Call it from C
```c
#include <stdio.h>
#include "cmap.h"

int main(void) {
  cmap_Assignment list[] = {{.character = 'A', .glyph = 36}, {.character = 0x1F600, .glyph = 900}};
  cmap_U8ListOrWriteError table = cmap_write((cmap_AssignmentSlice){list, 2});
  if (table.kind != cmap_U8ListOrWriteError_ok) {
    cmap_Text why = cmap_WriteError_message(&table.failed);
    fprintf(stderr, "%.*s\n", (int)why.size, why.data);
    cmap_drop_Text(&why);
    return 1;
  }

  cmap_Bytes bytes = {table.ok.data, table.ok.size};  // These go in the font.
  cmap_CharacterMapOrReadError map = cmap_CharacterMap_read(bytes);
  cmap_drop_U8List(&table.ok);
  if (map.kind != cmap_CharacterMapOrReadError_ok) return 1;

  printf("%d\n", cmap_CharacterMap_glyph(&map.ok, 0x1F600));  // 900
  cmap_drop_CharacterMap(&map.ok);
}
```

| Function | What it returns |
|-|-|
| `cmap_write` | A table with format 4, and also format 12 if a character above U+FFFF has a drawing. If format 4 overflows, it fails with the length that's needed |
| `cmap_write_full_range` | A table with format 12 alone, which never overflows |
| `cmap_write_with_sequences`, `cmap_write_full_range_with_sequences` | The same tables, with format 14 too if a sequence has a drawing. They also take a slice of `cmap_Sequence`, which has a `base`, a `selector` and a `glyph` |
| `cmap_write_with_options` | Any of those tables, and Mac Roman on request. After the assignments and the sequences, which may be `{NULL, 0}`, it takes a pointer to a `cmap_Options`, as in `&(cmap_Options){.has_mac_roman = true}`. The other option is `is_full_range` |
| `cmap_CharacterMap_read` | A table's Unicode subtables and sequences, or the reason and the offset of what's wrong |
| `cmap_CharacterMap_glyph` | A character's glyph, or 0 |
| `cmap_CharacterMap_assignments` | All the characters that have a drawing in the main subtable |
| `cmap_CharacterMap_sequence_glyph` | The glyph of a base and a selector, or 0 if the table lacks that sequence |
| `cmap_CharacterMap_sequences` | All the sequences that have a drawing, in order of base and then selector |
| `cmap_CharacterMap_disagreements` | Each character on which subtables differ, with both encodings and glyphs |
| `cmap_CharacterMap_flaws` | Each flaw's kind and offset. A check needs both this and the disagreements to be empty. This points into the map |
| `cmap_CharacterMap_skipped_encodings` | The encodings that weren't compared, such as Mac Roman. This points into the map |
| `cmap_WriteError_message`, `cmap_ReadError_message`, `cmap_Flaw_message` | A sentence for a person, with no zero byte after it. The last two begin with `at byte N: ` |

out/cmap.h has the types, and a `cmap_drop_` function for each result that you have to free. Several
threads may use a map at once. Running out of memory aborts, unless the call is inside `cmap_TRY`.
NOTES.md has the finer rules.

Writing all 1,114,112 characters takes about 25 ms, and reading them about 15 ms. The format 4
subtable of DejaVu Sans shrinks from 3,102 bytes to 1,924.

## Limits
- Only formats 4 and 12 are read, and format 14 under (0, 5). A Unicode subtable in another format,
  such as 6 or 13, a repeated last segment, or a length past the table's end gets the whole table
  refused, though FreeType and HarfBuzz may read it.
- A character up to U+FFFF that only one subtable has is a disagreement, even if you meant it.
- There's no fallback on overflow, since software that only reads format 4 would lose the whole font.
  To have format 12 alone, call `cmap_write_full_range`.
- A subtable's odd length is neither damage nor a flaw, so a check doesn't mention it.
- The writer doesn't share arrays, so a table that fits can overflow when it's written again. Two
  blocks of 20,000 characters with the same scattered drawings take 40,040 bytes with a shared array,
  and we would need 80,040.
- Font collections and WOFF files aren't read. The tool takes one for a bare table, and refuses it
  with "the table's version isn't 0".
- A check knows nine kinds of flaw, and can't foresee all software. These tables are known to pass and
  still go wrong, and the library never writes one:
  - A skipped subtable that lies within the table, but has wrong glyphs or is damaged inside. FreeType
    shows a wrong Mac Roman glyph as it stands. If 33 skipped records lead to damaged subtables,
    HarfBuzz 6.0 drops the whole table.
  - Many selectors that share a long list. With 153 that share 1,000 ranges, HarfBuzz 6.0 drops the
    whole table. Listing it and writing it again mends that.
- Java's lookup and HarfBuzz's list of characters can leave out a drawing for the noncharacter U+FFFF.
- A builder that writes a map again with `cmap_write` or `cmap_write_full_range` leaves its sequences
  behind, and (0, 5) isn't among the skipped encodings to warn it.
- Mac Roman is written but not read, so a check doesn't compare it, and a rebuilt one has only what
  the assignments give. Each DejaVu font has drawings for five control codes in (1, 0) alone, and a
  table that's written from its listing lacks those.
- Format 0 can't hold a glyph above 255. If one of Mac Roman's characters has such a glyph, as in each
  DejaVu font, the subtable is in format 6, even where that's larger.
- The pointer to the options of `cmap_write_with_options` can't be NULL, which crashes.
- If `list` refuses a font in `cmaptool list | cmaptool write`, then `write` gets no lines, makes an
  empty table and exits with 0. Use `set -o pipefail` in such a script.
- Selectors may share a list, so a table of 20 KB can have 290 million sequences. Reading and checking
  it take a few milliseconds, but `list` takes about 40 seconds and 7 GB.

## What's proved
These hold for every input. To "look up" is to follow opentype.stet, our plain transcription of the
standard's lookup, on the table's bytes.

Writing:
- In each Unicode subtable that's written, every assigned character in its range looks up its exact
  glyph, and every other gives glyph 0. No character with a drawing is outside all the ranges.
- Those subtables agree wherever their ranges overlap, have true length fields, and have their
  segments and groups in order. Format 4 has the right hints for searching and a last segment for
  U+FFFF alone, and none of its arrays runs past its end.
- The table has just the records that NOTES.md lists, in order, and then one copy of each subtable,
  with no byte between or after them. `cmap_write` adds format 12 exactly when a character above
  U+FFFF has a drawing.
- No other choice of runs and arrays gives a shorter format 4 subtable, so long as each array is
  stored separately and U+FFFF has its own segment. No sorted format 12 subtable with the same glyphs
  is shorter.
- Assignments are refused exactly when they conflict, go beyond Unicode, or need format 4 and can't
  fit in it by any such choice. The error names a real conflict, an assigned character beyond Unicode,
  or the exact length that's needed.
- Every assigned sequence looks up its exact glyph, and every other gives glyph 0. A sequence is in
  the default ranges exactly when its drawing is its base's own.
- Format 14 is written exactly when a sequence has a drawing. It comes last, and can't overflow.
  Adding sequences changes no byte of the other subtables.
- Sequences are refused exactly when they conflict, or have a bad selector or a base beyond Unicode.
  The error names one that does, unless the assignments are at fault too.
- Mac Roman is written exactly when it's asked for and one of its characters has a drawing. It lies
  after the Unicode subtables and before format 14, with a true length and language 0.
- Each Mac Roman code looks up the glyph that the Unicode subtables give its character, or 0 if they
  give none. Which character each code stands for is only tested.
- No subtable in format 0 or 6 with the same glyphs is shorter, and format 0 wins a tie.
- Asking for Mac Roman changes no byte of the other subtables, and never makes a write fail.

Reading looks inside just the Unicode subtables and (0, 5). Of any other, such as Mac Roman, it judges
only where it starts and ends, so its contents may be wrong in a table that passes a check.
- A table of any size is read, unless NOTES.md gives a reason to refuse it, and then it's always
  refused. Those reasons aren't quite the standard's: see the limits above.
- A lookup gives what the main subtable does, which is chosen by the order of preference in NOTES.md.
- The list of assignments has just the characters whose lookup gives a drawing, with that drawing,
  once each and in ascending order.
- A sequence's lookup gives what the subtable of (0, 5) does, with the main subtable's glyph for a
  default one. The list of sequences has just those whose lookup gives a drawing, with that drawing,
  once each and in order.
- A character is reported exactly when two of the Unicode subtables disagree on it. It has one entry
  for each subtable that differs from the main one, with both glyphs and both subtables' most
  preferred encodings. The report is in order.
- The list of flaws has every flaw of the nine kinds in NOTES.md, and no other, once each, in order of
  offset and then of kind. A table with none of those can still go wrong in other software.
- In a table with no flaw, every subtable, even a skipped one, starts after the records and ends
  within the table. In an unknown format, only the format field is known to fit.
- In a table with no flaw, the record that FreeType would choose by its encoding is one that's
  compared. That takes rules.stet's account of how FreeType chooses on trust.
- An encoding is listed as skipped exactly when the table has a record for it, and it's neither
  Unicode's nor (0, 5).

Both:
- Every table that's written can be read, gives each character and sequence what it was assigned, and
  has no flaws and no disagreements. Reading skips its Mac Roman subtable, and nothing else.
- If you write a map's assignments and sequences again, every character keeps the glyph that the main
  subtable gave it, and every sequence keeps its glyph. That write fails only if format 4 overflows.
- A character's drawing in another subtable can be lost that way only if the table has a skipped
  encoding or a disagreement. That cmaptool warns of those is only tested.
- No assignments, sequences or table can make the library panic. Writing, reading, listing and
  checking always end.

The proofs stop at the Stet functions, so your C code has to pass valid pointers and true sizes. They
take opentype.stet for the standard, and soundness.stet for NOTES.md's refusals and flaws. They assume
that memory doesn't run out, though listing a small table can take gigabytes, as the limits say. No
rule is left to a check at run time.

## What's only tested
- That opentype.stet matches the standard. Tables worked by hand check it. If FreeType is installed,
  it also reads what the library writes, and its reading of shared arrays and of damaged tables is
  compared with ours. FreeType and HarfBuzz both look up the sequences in written and damaged tables.
  FreeType looks up Mac Roman's codes in both formats.
- That mac_roman.stet lists the right 256 characters, since the claims use the same list.
- That a table without Mac Roman has the bytes that it had before that option existed.
- That a table which passes a check shows the same drawings in other software. FreeType and HarfBuzz,
  if they're installed, read those that pass among 160,000 small tables. It doesn't hold for all
  tables or all software: see the limits above. No test runs Java.
- That a written table no longer passes a check once it's cut short, or its count of records is raised.
- That format 14 is written with the fewest ranges, and no empty or shared list, unused selector or
  spare byte, and that sequences with no drawing leave the whole table byte for byte as it was.
- That soundness.stet and the order of preference match NOTES.md.
- The reason and the offset that are given for a damaged table, the wording of messages, and the
  order and repeats of the skipped encodings.
- The C interface, including its use from several threads, and cmaptool, including how it reads lines
  and finds a font's only `cmap` table.

Speed and memory were only measured by hand.

`test/hosts.sh` runs the C tests. Give it font files, and it also compares the library's reading of
each with FreeType's.
