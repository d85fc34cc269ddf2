# Reviews

## 2027-01-09, at 100f564: no bug found

### What was tried
All of it went through the released library, from cmaptool or a small C caller. The other software
was FreeType 2.12 and HarfBuzz.

- 3,000 random sets of characters and sequences, shuffled and with repeats, written in all four ways.
  FreeType and HarfBuzz gave the assigned glyphs. Mac Roman matched Python's `mac_roman` and had the
  right size, asking for it changed no other subtable, and format 4 was as short as a slow search's.
- About 90,000 tables with changed bytes, cut short or with other records, against a reader written
  from NOTES.md. Which were refused, and the listings, flaws, disagreements and counts of warnings,
  all matched. One in 20 ran with the tool under sanitizers. Those that passed a check were looked up
  in FreeType and HarfBuzz, which differed only as in 1 and 2 below.
- Format 4 on both sides of overflow, with one array (32,751 characters) and with 8,188 runs.
- All 1,114,112 characters, 2 million sequences, 4 million repeated lines and 65,535 records. No run
  took over 1.5 s.
- Odd lines (CRLF, a lone CR, a BOM, a zero byte, huge numbers), fonts cut short, a full disk, and 22
  DejaVu fonts listed and written again.
- From C: four threads on one map, a map that's moved and outlives its table, and empty slices.

### For the owner to decide
Each follows NOTES.md or README.md, so none is counted as a bug, but each could hurt a user. The first
is new, and the others were tried because those files name them.

1. **A table whose count of records is one too high passes a check, and HarfBuzz may draw nothing.**
   Write `U+0041 36`, and change byte 3 from 2 to 3, so that the subtable's header is also a record.
   A check prints "(4, 32) wasn't compared" and "The Unicode subtables agree", and exits with 0.
   FreeType gives U+0041 glyph 36, and HarfBuzz gives it none. All 22 DejaVu tables pass with the same
   change, though HarfBuzz still finds U+0041 in those. Should a subtable that starts before the
   records end be damage, as an array or a list that starts too early is?
2. **A table can pass a check and have no drawings in FreeType.** Write `U+0041 36` and
   `U+0041 U+FE00 7`, and keep just the records (0, 3) and (0, 5). A check prints only "The Unicode
   subtables agree", and FreeType gives U+0041 glyph 0. With (0, 7) in place of (0, 5), FreeType takes
   its glyphs from that skipped subtable. Should this be an eighth kind of flaw?
3. **A check passes a Mac Roman subtable that's wrong or missing.** Write `U+0041 36` and `U+0043 38`
   with `--mac-roman`, and cut the 82 bytes to anything from 66 to 81, or change byte 77 to 99. A check
   prints just what it does for the good table, and exits with 0. FreeType then has no Mac Roman
   drawings, or gives code 65 glyph 99. Now that we write (1, 0), should a check read it?
4. **`cmap_write` drops a map's sequences with no warning.** A builder that reads the table for
   `U+0041 36` and `U+0041 U+FE00 7` and writes its assignments again has glyph 0 for the sequence.
5. **A table of 20,534 bytes took `list` 51 s and 6.8 GB.** Its 260 selectors share one default list
   of all of Unicode. No real font is like that, but a builder that lists strangers' fonts could abort.
6. **Some tables that other software reads can't be checked or rebuilt.** One with format 6 under
   (0, 3) is refused whole, even beside a good (3, 1). One with a shared array of 20,000 glyphs passes
   a check, and overflows when it's written again. Both say so, and exit with 2.
7. **A rebuilt DejaVu font loses Mac Roman's codes 00, 08, 09, 0D and 1D.** The only warning is that
   (1, 0) isn't listed, which `--mac-roman` may seem to answer.

Two smaller things. If `list` refuses a font in `cmaptool list | cmaptool write`, then `write` gets no
lines, makes an empty table and exits with 0, so a script needs `pipefail`. And the options of
`cmap_write_with_options` can't be NULL, which crashes, though its sequences may be `{NULL, 0}`.

## 2027-01-09, a second review, at 5bf08ff: no bug found

### What was tried
This looked where the first review didn't, again through the released library. The other software was
FreeType 2.12, HarfBuzz 6.0 and Java 17.

- Writing, reading and listing inside `cmap_TRY`, under 7,500 limits on memory. Each call stopped or
  returned normally, and Valgrind found no leak or bad access under 200 such limits.
- 4,650 tables with one planted fault, among subtables in any order and at odd offsets, some inside a
  font. Each was refused with the right reason and offset, which covered 17 of the 18 reasons.
- 380,000 reads of whole and cut tables beside unreadable pages, on a stack of 80 KB. Also structs with
  junk in their padding, lookups far above U+10FFFF, and subtables that cross 2 GB and 4 GB.
- README.md's example in C99, with sanitizers, linked statically and in a shared object, and a C++ caller.
- The tool and the C tests from before Mac Roman, compiled again. On 2,000 inputs, today's library gave
  the old one's bytes or refusal, and listing a table and writing it again changed no byte.
- Lookups by Java in 406 written tables, including empty ones and the largest in format 4, and a list of
  every character by FreeType and HarfBuzz in 1,500. The only difference was the noncharacter U+FFFF,
  which Java's lookup and HarfBuzz's list can leave out.
- A million sequences in six orders meant to slow a sort or a hash, 260 selectors that share two lists
  of 557,056 entries, and seven subtables that disagree on a million characters. None took 3 s.
- More odd lines, a closed input or output, a folder as input, and the tool given the wrong kind of its
  own output. Each was refused with status 2, apart from `U+0x41 36`, which is read as `U+0041 36`.

### For the owner to decide
These continue the list above. Each passes a check with status 0, and shows a wrong drawing or none in
other software. None is counted as a bug, since none has one of the seven kinds of flaw, and the library
never writes one. README.md says that two such cases are known, and doesn't have these yet.

8. **Java prefers an East Asian Windows subtable to (0, 3).** Put the subtable for `U+0041 36` under
   (0, 3), and the one for `U+0041 99` under (3, 3), with no other record. A check prints "(3, 3) wasn't
   compared" and "The Unicode subtables agree". FreeType and HarfBuzz give U+0041 glyph 36, and Java
   gives 99. With (3, 2), or (3, 4) to (3, 7), Java gives 0. Should such a record be a flaw of kind 2,
   as (3, 0) is, when there's no (3, 1) or (3, 10)?
9. **Only the first of a font's two `cmap` tables is read, with no warning.** In DejaVu Sans, replace
   `cmap` with two entries, the tables for `U+0041 36` and then `U+0041 99`. A check prints only "The
   Unicode subtables agree", and `list` prints only `U+0041 36`. FreeType gives 36, and HarfBuzz 99. A
   builder that adds its table and forgets to remove the old one makes such a font. Should the tool
   refuse it?
10. **HarfBuzz drops a whole table in which many selectors share a list.** Give a drawing to every other
    character from U+4E00, 1,000 in all, and have the 153 selectors from U+E0100 share one default list
    of them. The table has 9,755 bytes, and a check prints only "The Unicode subtables agree". FreeType
    finds every character, and HarfBuzz none, even with no selector. With 152 selectors, or once the
    table is listed and written again, HarfBuzz reads it. No real font is likely to share so much.
11. **HarfBuzz drops a whole table that has 33 damaged skipped records.** Between the two records for
    `U+0041 36`, add (1, 0) to (1, 32), all leading to the bytes 0006 01F4 at the table's end. FreeType
    gives 36, and HarfBuzz no drawing, though it does with 32 such records. This is the gap in 3, but
    here the Unicode drawings are lost too.

One smaller thing. A file that starts as a font collection or a WOFF file does is refused with "at byte
0: the table's version isn't 0", which reads as if a good font's table were damaged.
