# Notes

## Open questions about the spec
- **Which subtables are "the common" ones?** We take them to be format 4 (sixteen-bit) and format 12
  (full-range), under the Unicode encodings.
- **What is a subtable's range?** We take it to be all that its format can express, and not just
  the characters that it lists. So a character up to U+FFFF that only one of two subtables has is a
  disagreement.
- **When format 4 overflows, should the writer fall back to format 12 alone?** It doesn't, since
  software that only reads format 4 would lose the whole font. It reports the overflow, and the
  caller can then ask for format 12 alone.

## Rules that must always hold
1. Every character that I assigned looks up exactly its drawing.
2. Every other character gives the missing-character drawing, glyph 0.
3. The subtables that are written agree wherever their ranges overlap.
4. If a subtable would overflow its length field, I'm told, and no character is dropped to fit.
5. No other choice of runs and arrays would make my sixteen-bit subtable smaller.
6. When I check a table, I'm told of every character on which its subtables disagree, and no other.
7. A damaged table is refused, and never crashes my font builder.
