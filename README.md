# cmap
A font keeps its drawings, or *glyphs*, by number. Its character map, the OpenType `cmap` table, tells
software which glyph belongs to each character. This library writes that table, lists what one holds,
and checks one before the font is released. It's for people who write font builders in C, and for
foundries that want to know that their fonts show the right drawings. Your builder keeps the outlines
and the files.

A table holds several *subtables*, since software differs in what it can read. The library writes
format 4 for characters up to U+FFFF and format 12 for all of Unicode, and makes each as small as it
can. It writes format 14 for *variation sequences*, in which a selector follows a base character to
ask for another form of it. On request, it also writes Mac Roman, for older Mac software and PDF tools.

The library is written in Stet, whose compiler proves its main promises. It comes with a small C
program, cmaptool, which shows how to call it.

## Write, list and check a table
Build the library and the tool in this folder. You need `stet` and a C compiler.
```sh
stet release cmap.stet --lib c -o out
cc -O2 -iquote out hosts/c/cmaptool.c out/libcmap.a -pthread -o out/cmaptool
```

To write a table, give the tool a line for each character or sequence, with its glyph. Then list the
table, and check it.
```sh
printf 'U+1F600 900\nU+0041 U+FE00 7\nU+0041 36\n' | out/cmaptool write > out/table
out/cmaptool list < out/table
out/cmaptool check < out/table
```
```text
U+0041 36
U+1F600 900
U+0041 U+FE00 7
The Unicode subtables agree
```

A check fails if subtables give a character different glyphs. Here, one byte is changed so that
format 12 gives U+0041 glyph 99. The pairs of numbers are the *encodings* under which the table lists
the two subtables.
```sh
{ head -c 103 out/table; printf '\143'; tail -c +105 out/table; } | out/cmaptool check
```
```text
U+0041 is glyph 99 in (3, 10) and glyph 36 in (3, 1)
```

`write` has two options. `--full-range` writes format 12 in place of format 4, and `--mac-roman` adds
Mac Roman, under the encoding (1, 0).

`list` prints the characters of the *main subtable*, which is the one that software prefers, and then
the sequences. You can give those lines back to `write`. It warns on standard error if it skipped an
encoding or if subtables disagree, since the new table could then lack some drawings.

`check` prints the encodings that it skipped, then the flaws, and then the disagreements. A *flaw* is
something that we can read but other software may read differently, such as records that are out of
order. It exits with 1 if there's a flaw or a disagreement.

`list` and `check` also take a whole .ttf or .otf file, though the offsets that they print still count
from the start of its `cmap` table. The tool exits with 2 if it can't read or write the table. NOTES.md
has the nine kinds of flaw, the reasons for refusing a table, and the other finer rules.

## Call it from C
This program writes a table, reads it back and looks a character up. Save it as out/example.c.
```c
#include <stdio.h>
#include "cmap.h"

int main(void) {
  cmap_Assignment list[] = {{.character = 'A', .glyph = 36}, {.character = 0x1F600, .glyph = 900}};
  cmap_U8ListOrWriteError table = cmap_write((cmap_AssignmentSlice){list, 2});
  if (table.kind != cmap_U8ListOrWriteError_ok) {
    cmap_Text why = cmap_WriteError_message(&table.failed);
    fprintf(stderr, "%.*s\n", (int)why.size, why.data);
    cmap_drop_Text(&why);
    return 1;
  }

  cmap_Bytes bytes = {table.ok.data, table.ok.size};  // These go in the font.
  cmap_CharacterMapOrReadError map = cmap_CharacterMap_read(bytes);
  cmap_drop_U8List(&table.ok);
  if (map.kind != cmap_CharacterMapOrReadError_ok) return 1;

  printf("%d\n", cmap_CharacterMap_glyph(&map.ok, 0x1F600));
  cmap_drop_CharacterMap(&map.ok);
}
```
```sh
cc -iquote out out/example.c out/libcmap.a -pthread -o out/example && out/example
```
```text
900
```

| Function | What it returns |
|-|-|
| `cmap_write` | A table with format 4, and also format 12 if a character above U+FFFF has a drawing. If format 4 overflows, it fails with the length that's needed |
| `cmap_write_full_range` | A table with format 12 alone, which never overflows |
| `cmap_write_with_sequences`, `cmap_write_full_range_with_sequences` | The same tables, with format 14 too if a sequence has a drawing. They also take a slice of `cmap_Sequence`, which has a `base`, a `selector` and a `glyph` |
| `cmap_write_with_options` | Any of those tables, and Mac Roman on request. After the assignments and the sequences, which may be `{NULL, 0}`, it takes a pointer to a `cmap_Options`, as in `&(cmap_Options){.has_mac_roman = true}`. The other option is `is_full_range` |
| `cmap_CharacterMap_read` | A table's Unicode subtables and sequences, or the reason and the offset of what's wrong |
| `cmap_CharacterMap_glyph` | A character's glyph, or 0 |
| `cmap_CharacterMap_assignments` | All the characters that have a drawing in the main subtable, in ascending order |
| `cmap_CharacterMap_sequence_glyph` | The glyph of a base and a selector, or 0 if the table lacks that sequence |
| `cmap_CharacterMap_sequences` | All the sequences that have a drawing, in order of base and then selector |
| `cmap_CharacterMap_disagreements` | Each character on which subtables differ, with both encodings and glyphs |
| `cmap_CharacterMap_flaws` | Each flaw's kind and offset. A check needs both this and the disagreements to be empty. This points into the map |
| `cmap_CharacterMap_skipped_encodings` | The encodings that weren't compared, such as Mac Roman. This points into the map |
| `cmap_WriteError_message`, `cmap_ReadError_message`, `cmap_Flaw_message` | A sentence for a person, with no zero byte after it. The last two begin with `at byte N: ` |

out/cmap.h has the types, and a `cmap_drop_` function for each result that you have to free. Several
threads may use a map at once. Running out of memory aborts, unless the call is inside `cmap_TRY`.

Before your builder writes a map again, it should look at the skipped encodings and the disagreements,
as `list` does. It should then pass the map's sequences as well as its assignments.

Writing all 1,114,112 characters takes about 25 ms, and reading them about 15 ms. The format 4
subtable of DejaVu Sans shrinks from 3,102 bytes to 1,924.

## What's proved
These promises hold for every input, and for all five writers.

1. **Every character gets its drawing.** In each subtable whose range holds it, a character or
   sequence that you assigned looks up exactly its glyph, and every other gives glyph 0. So the
   subtables agree wherever their ranges overlap.
2. **Nothing is dropped to fit.** Every character that has a drawing is in some subtable. A write fails
   exactly when the input conflicts with itself, goes beyond Unicode, has a bad selector, or needs
   format 4 and can't fit in it. The error names a real fault, or the exact length that's needed.
3. **The subtables of characters are as small as their formats allow.** For format 4, that's among those
   that share no array and give U+FFFF its own segment. The table has one copy of each subtable, and
   no spare byte between or after them.
4. **Extras change nothing else.** Adding sequences or Mac Roman changes no byte of the other
   subtables, and asking for Mac Roman never makes a write fail.
5. **What's written reads back.** It gives just what you assigned, and passes a check.
6. **A table is read exactly when it's sound,** however large it is. Lookups and listings then give
   just what its main subtable and its sequences do.
7. **A check reports exactly what it looks for.** That's every character on which Unicode subtables
   disagree, every flaw of the nine kinds, and every skipped encoding. In a table with no flaw,
   every subtable lies between the records' end and the table's, as far as its format is known, and
   the one that FreeType would choose is among those compared.
8. **Writing a listing again keeps its drawings,** and fails only if format 4 overflows. A drawing in
   another subtable can be lost only if an encoding was skipped or the subtables disagree.
9. **No input can make the library panic,** and writing, reading, listing and checking always end.

The proofs stop at the Stet functions, so your C code has to pass valid pointers and true sizes. They
assume that memory doesn't run out. They also take three definitions on trust: opentype.stet for how
the standard looks a glyph up, soundness.stet for what's damage or a flaw, and rules.stet for which
subtable FreeType chooses. For the exact claims, and the finer ones that this list leaves out, run
`stet prove --list-claims`.

## What's only tested
- **That those definitions are right.** Tables worked by hand check them. FreeType and HarfBuzz, if
  they're installed, also look glyphs up in written and damaged tables. The list of Mac Roman's 256
  characters is only tested too.
- **That a table which passes a check shows the same drawings in other software.** FreeType and
  HarfBuzz read those that pass among 160,000 small tables. It doesn't hold for all tables, as the
  limits below say, and no test runs Java.
- **That a written table fails a check** once it's cut short, or its count of records is raised.
- **That the same request gives the same bytes in every release,** and that format 14 has the fewest
  ranges and no spare byte.
- **The details of a report,** which are the reason and the offset for a damaged table, the wording of
  messages, and the order and repeats of the skipped encodings.
- **Everything in C.** That's the interface, its use from several threads, and cmaptool, including how
  it reads lines, finds a font's table and warns of losses.

Speed and memory were only measured by hand. `stet test --scripts` runs all the tests. If you give
`test/hosts.sh` some font files, it also compares the library's reading of each with FreeType's.

## Limits
Writing:
- There's no fallback on overflow, since software that only reads format 4 would lose the whole font.
  To have format 12 alone, call `cmap_write_full_range`.
- The writer doesn't share arrays, so a table that fits can overflow when it's written again. Two
  blocks of 20,000 characters with the same scattered drawings take 40,040 bytes with a shared array,
  and we would need 80,040.
- Format 0 can't hold a glyph above 255. If one of Mac Roman's characters has such a glyph, as in each
  DejaVu font, the subtable is in format 6, even where that's larger.
- The pointer to the options of `cmap_write_with_options` can't be NULL, and the call crashes if it is.
  For the usual options, pass `&(cmap_Options){0}`.
- Java's lookup and HarfBuzz's list of characters can leave out a drawing for the noncharacter U+FFFF.

Reading and checking:
- Only formats 4 and 12 are read, and format 14 under (0, 5). A Unicode subtable in another format,
  such as 6 or 13, a repeated last segment, or a length past the table's end gets the whole table
  refused, though FreeType and HarfBuzz may read it.
- Font collections and WOFF files aren't read. The tool takes one for a bare table, and refuses it
  with "the table's version isn't 0".
- A character up to U+FFFF that only one subtable has is a disagreement, even if you meant it.
- A subtable's odd length is neither damage nor a flaw, so a check doesn't mention it.
- A check knows nine kinds of flaw, and can't foresee all software. These tables are known to pass and
  still go wrong, and the library never writes one:
  - A skipped subtable that lies within the table, but has wrong glyphs or is damaged inside. FreeType
    shows a wrong Mac Roman glyph as it stands. If 33 skipped records lead to damaged subtables,
    HarfBuzz 6.0 drops the whole table.
  - Many selectors that share a long list. With 153 that share 1,000 ranges, HarfBuzz 6.0 drops the
    whole table. Listing it and writing it again mends that.
- Selectors may share a list, so a table of 20 KB can have 290 million sequences. Reading and checking
  it take a few milliseconds, but `list` takes about 40 seconds and 7 GB.

Writing a table again from its listing:
- If `list` refuses a font in `cmaptool list | cmaptool write`, then `write` gets no lines, makes an
  empty table and exits with 0. The script only sees the failure if it uses `set -o pipefail`.
- A builder that writes a map again with `cmap_write` or `cmap_write_full_range` leaves its sequences
  behind, and (0, 5) isn't among the skipped encodings to warn it.
- Mac Roman is written but not read, so a check doesn't compare it, and a rebuilt one has only what
  the assignments give. Each DejaVu font has drawings for five control codes in (1, 0) alone, and a
  table that's written from its listing lacks those.
