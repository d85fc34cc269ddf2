#!/bin/sh
# Tests the cmaptool that's in the current folder, and writes its files there.
set -eu

# expect STATUS OUTPUT ARGUMENT... runs the tool, and compares its status and all that it prints.
expect() {
  wanted="$1: $2"
  shift 2
  status=0
  output=$(./cmaptool "$@" 2>&1) || status=$?
  [ "$status: $output" = "$wanted" ] || { echo "wanted $wanted, and got $status: $output"; exit 1; }
}

printf 'U+0042 4\r\n\nU+1F600 9\nU+0041 3' | ./cmaptool write > table
expect 0 "$(printf 'U+0041 3\nU+0042 4\nU+1F600 9')" list < table
expect 0 "The Unicode subtables agree" check < table

# The same table, as the only one in a font.
{ printf 'OTTO\0\1\0\0\0\0\0\0cmap\0\0\0\0\0\0\0\34\0\0\0\154'; cat table; } > font
expect 0 "The Unicode subtables agree" check < font
head -c 100 font | expect 2 "cmaptool: the font has no complete cmap table" check

# The table's last byte is the glyph of U+1F600, and 12 bytes earlier is that of U+0041.
{ head -c 95 table; printf '\7'; tail -c 12 table; } | expect 1 \
  "U+0041 is glyph 7 in (3, 10) and glyph 3 in (3, 1)
U+0042 is glyph 8 in (3, 10) and glyph 4 in (3, 1)" check
head -c 100 table | expect 2 "cmaptool: at byte 68: the table or subtable is cut short" check

# With the first record's platform changed to Macintosh, it's skipped.
{ head -c 5 table; printf '\1'; tail -c +7 table; } | expect 0 "(1, 3) wasn't compared
The Unicode subtables agree" check

printf 'U+110000 1\n' | expect 2 "cmaptool: U+110000 is beyond the end of Unicode" write
printf 'U+41 1\nU+41 2\n' | expect 2 "cmaptool: U+0041 is assigned both glyph 1 and glyph 2" write
for line in 'U+41 65536' 'U+100000041 1' 'U+41 -1' 'U+41' 'U+41 1 2' 'A 1' 'U+41 1\0'; do
  printf "U+40 1\n$line\n" |
    expect 2 "cmaptool: line 2 isn't a character and a glyph from 0 to 65535" write
done

# The largest input has every character, and no two in a run.
awk 'BEGIN { for (c = 0; c < 1114112; c++) printf "U+%04X %d\n", c, 65535 - c % 65535 }' > all
expect 2 "cmaptool: the format 4 subtable needs 131102 bytes, and can have only 65535" write < all
./cmaptool write --full-range < all > table
./cmaptool list < table | cmp - all
