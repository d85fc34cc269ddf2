#!/bin/sh
# Tests the cmaptool that's in the current folder, and writes its files there.
set -eu

# expect STATUS OUTPUT ERRORS ARGUMENT... runs the tool, and compares its status, its standard
# output and its standard error.
expect() {
  wanted="$1, [$2], [$3]"
  shift 3
  status=0
  output=$(./cmaptool "$@" 2> errors) || status=$?
  got="$status, [$output], [$(cat errors)]"
  [ "$got" = "$wanted" ] || { echo "wanted $wanted, and got $got"; exit 1; }
}

# words WORD... prints hexadecimal numbers as 16-bit words.
words() {
  for word; do printf "$(printf '\\%o\\%o' $((0x$word / 256)) $((0x$word % 256)))"; done
}

printf 'U+0042 4\r\n\nU+1F600 9\nU+0041 3' | ./cmaptool write > table
expect 0 "$(printf 'U+0041 3\nU+0042 4\nU+1F600 9')" "" list < table
expect 0 "The Unicode subtables agree" "" check < table

# The same table, as the only one in a font.
{ printf 'OTTO\0\1\0\0\0\0\0\0cmap\0\0\0\0\0\0\0\34\0\0\0\154'; cat table; } > font
expect 0 "The Unicode subtables agree" "" check < font
head -c 100 font | expect 2 "" "cmaptool: the font has no complete cmap table" check

# The table's last byte is the glyph of U+1F600, and 12 bytes earlier is that of U+0041.
{ head -c 95 table; printf '\7'; tail -c 12 table; } | expect 1 \
  "U+0041 is glyph 7 in (3, 10) and glyph 3 in (3, 1)
U+0042 is glyph 8 in (3, 10) and glyph 4 in (3, 1)" "" check
head -c 100 table | expect 2 "" "cmaptool: at byte 68: the table or subtable is cut short" check

unsorted="this record's encoding is lower than the one before it"

# With the first record's platform changed to Macintosh, it's skipped, and the next is out of order.
{ head -c 5 table; printf '\1'; tail -c +7 table; } | expect 1 "(1, 3) wasn't compared
at byte 12: $unsorted" "" check

# A table whose records are reversed fails a check, and listing it and writing that mends it.
printf 'U+0041 36\nU+1F600 900\n' | ./cmaptool write > good
[ "$(wc -c < good)" -eq 108 ]
expect 0 "The Unicode subtables agree" "" check < good
{ words 0 4  3 A 0 44  3 1 0 24  0 4 0 44  0 3 0 24; tail -c +37 good; } > reversed
expect 1 "at byte 12: $unsorted
at byte 20: $unsorted
at byte 28: $unsorted" "" check < reversed
expect 0 "$(printf 'U+0041 36\nU+1F600 900')" "" list < reversed
./cmaptool list < reversed | ./cmaptool write | cmp - good

# If it's damaged as well, it's only refused.
for command in check list; do
  head -c 107 reversed |
    expect 2 "" "cmaptool: at byte 68: the table or subtable is cut short" $command
done

# These are the format 4 subtables that give U+0041 glyph 36 and glyph 99.
a_is_36="4 20 0 4 4 1 0  41 FFFF 0 41 FFFF FFE3 1 0 0"
a_is_99="4 20 0 4 4 1 0  41 FFFF 0 41 FFFF 0022 1 0 0"

rival="software may use this record's subtable in place of those that are compared"

# FreeType, HarfBuzz or Java shows glyph 99 for each of these.
for encoding in "2 1" "0 6" "3 0" "0 7" "3 3"; do
  name="(${encoding% *}, ${encoding#* })"
  words 0 2  0 3 0 14  $encoding 0 34  $a_is_36 $a_is_99 > rival
  expect 1 "$name wasn't compared
at byte 12: $rival" "" check < rival
  expect 0 "U+0041 36" "cmaptool: $name isn't listed" list < rival
done

# With two cmap tables in a font, FreeType uses the first, and HarfBuzz the second.
two_cmaps="cmaptool: the font has more than one cmap table"
for second in "$a_is_99" "$a_is_36"; do
  words 1 0 2 0 0 0  636D 6170 0 0 0 2C 0 34  636D 6170 0 0 0 60 0 34 \
    0 2  0 3 0 14  3 1 0 14  $a_is_36  0 2  0 3 0 14  3 1 0 14  $second > font
  for command in check list; do expect 2 "" "$two_cmaps" $command < font; done
done

# These are entries for a font's directory. The cmap tables are at bytes 76 and 128 of 180.
words 636D 6170 0 0 0 4C 0 34 > cmap_36
words 636D 6170 0 0 0 80 0 34 > cmap_99
words 636D 6170 0 0 0 80 0 35 > cmap_cut
words 6865 6164 0 0 0 4C 0 34 > not_cmap
words 0 2  0 3 0 14  3 1 0 14  $a_is_36  0 2  0 3 0 14  3 1 0 14  $a_is_99 > tables
for count in 0 1 2 3; do words 1 0 $count 0 0 0 > header$count; done

# expect_only_cmap ENTRY... wants a font to be read just if exactly one of these entries is a cmap,
# and that one is complete. The entries after them aren't in the directory's count.
expect_only_cmap() {
  { cat header$# "$@" cmap_36 cmap_36 cmap_36 cmap_36 | head -c 76; cat tables; } > font
  case $(echo $(printf '%s\n' "$@" | sed -n 's/cmap_//p')) in
    36) expect 0 "U+0041 36" "" list < font ;;
    99) expect 0 "U+0041 99" "" list < font ;;
    "" | cut) expect 2 "" "cmaptool: the font has no complete cmap table" list < font ;;
    *) for command in check list; do expect 2 "" "$two_cmaps" $command < font; done ;;
  esac
}

entries="cmap_36 cmap_99 cmap_cut not_cmap"
for first in "" $entries; do
  for second in "" $entries; do
    for third in "" $entries; do expect_only_cmap $first $second $third; done
  done
done

# FreeType takes the word after this subtable for the array of U+FFFF.
words 0 1  3 1 0 C  4 20 0 4 4 1 0  41 FFFF 0 41 FFFF FFE3 1 0 2  7 > stray
expect 1 "at byte 12: the array for U+FFFF lies outside this subtable" "" check < stray
expect 0 "U+0041 36" "" list < stray

# A shared subtable's flaws are given once.
words 0 2  0 3 0 14  3 1 0 14  4 18 0 2 0 0 0  41 0 41 FFE3 0 |
  expect 1 "at byte 20: this subtable has no last segment for U+FFFF alone
at byte 20: this subtable's hints for searching are wrong" "" check

# Neither a repeated record nor a skipped one is a flaw in itself.
words 0 5  0 3 0 2C  0 5 0 4C  1 0 0 56  3 1 0 2C  3 1 0 2C \
  $a_is_36  E 0 A 0 0  6 A 0 0 0 > skipping
expect 0 "(1, 0) wasn't compared
The Unicode subtables agree" "" check < skipping
expect 0 "U+0041 36" "cmaptool: (1, 0) isn't listed" list < skipping

# In format 12, U+0041 is glyph 36. In format 14, U+0041 U+FE00 is glyph 7.
full_range="C 0 0 1C 0 0 0 1  0 41 0 41 0 24"
sequences="E 0 1E 0 1  FE 0 0 0 0 1500 0 100 41 7"

# FreeType starts with (0, 5) in these two, and finds no drawing.
words 0 2  0 3 0 14  0 5 0 34  $a_is_36  E 0 A 0 0 > no_sequences
expect 1 "at byte 12: $rival" "" check < no_sequences
expect 0 "U+0041 36" "" list < no_sequences

words 0 2  0 3 0 14  0 5 0 34  $a_is_36 $sequences > no_windows
expect 1 "at byte 12: $rival" "" check < no_windows
expect 0 "$(printf 'U+0041 36\nU+0041 U+FE00 7')" "" list < no_windows
./cmaptool list < no_windows | ./cmaptool write > mended
words 0 3  0 3 0 1C  0 5 0 3C  3 1 0 1C  $a_is_36 $sequences | cmp - mended
expect 0 "The Unicode subtables agree" "" check < mended

# (0, 4) keeps software from choosing (0, 5), but it takes (3, 1) to keep it from (3, 3).
words 0 3  0 3 0 1C  0 4 0 3C  0 5 0 58  $a_is_36 $full_range $sequences |
  expect 0 "The Unicode subtables agree" "" check
words 0 4  0 3 0 24  0 5 0 44  3 1 0 24  3 3 0 62  $a_is_36 $sequences $a_is_99 |
  expect 0 "(3, 3) wasn't compared
The Unicode subtables agree" "" check
words 0 2  0 4 0 14  3 3 0 30  $full_range $a_is_99 | expect 1 "(3, 3) wasn't compared
at byte 12: $rival" "" check

# FreeType and HarfBuzz choose format 4 in each of these, and lose U+1F600.
mismatched="this record's encoding doesn't suit its subtable's format"
{ words 0 2  0 3 0 34  3 1 0 14; tail -c +37 good; } | expect 1 "at byte 4: $mismatched" "" check
{ words 0 2  0 4 0 34  3 A 0 14; tail -c +37 good; } | expect 1 "at byte 12: $mismatched" "" check

# Flaws come before disagreements.
words 0 2  3 A 0 14  3 1 0 30  C 0 0 1C 0 0 0 1  0 41 0 41 0 24 \
  4 20 0 4 4 1 0  42 FFFF 0 41 FFFF FFE3 1 0 0 > disagreeing
expect 1 "at byte 12: $unsorted
U+0042 is glyph 0 in (3, 10) and glyph 37 in (3, 1)" "" check < disagreeing
disagree="cmaptool: the Unicode subtables disagree, and only the main one is listed"
expect 0 "U+0041 36" "$disagree" list < disagreeing

# Each skipped record gets a warning, in the table's order, and many disagreements get one.
words 0 5  3 1 0 2C  1 0 0 0  0 7 0 0  1 0 0 0  0 3 0 4C \
  $a_is_36  4 20 0 4 4 1 0  5A FFFF 0 41 FFFF 0 1 0 0 |
  expect 0 "U+0041 36" "cmaptool: (1, 0) isn't listed
cmaptool: (0, 7) isn't listed
cmaptool: (1, 0) isn't listed
$disagree" list

# with_count COUNT prints the file `table` with another count of records.
with_count() { words 0 "$1"; tail -c +5 table; }

# With one record too many, a subtable's start is taken for the last, and HarfBuzz finds no drawing.
too_early="this record's subtable starts before the records end"
echo 'U+0041 36' | ./cmaptool write > table
with_count 3 | expect 1 "(4, 32) wasn't compared
at byte 4: $too_early
at byte 12: $too_early
at byte 20: $too_early" "" check
with_count 3 | expect 0 "U+0041 36" "cmaptool: (4, 32) isn't listed" list
with_count 3 | ./cmaptool list 2> warnings | ./cmaptool write | cmp - table

# This has DejaVu Sans's five records. As there, the sixth leads beyond the records.
{ printf 'U+%X 5\n' 65 $(seq 4096 256 11520); echo 'U+1F600 900'; } |
  ./cmaptool write --mac-roman > table
with_count 6 | expect 1 "(1, 0) wasn't compared
(4, 272) wasn't compared
at byte 4: $too_early
at byte 28: $too_early" "" check

# Each of these subtables has a file of the drawings that it gives.
echo 'U+0041 36' | tee drawings1 > drawings4
echo 'U+0041 99' > drawings2
printf 'U+0041 36\nU+0042 37\n' > drawings3
printf 'U+0041 36\nU+1F600 900\n' > drawings5
for n in 1 2 3; do ./cmaptool write < drawings$n | tail -c +21 > subtable$n; done
for n in 4 5; do ./cmaptool write --full-range < drawings$n | tail -c +21 > subtable$n; done

# expect_no_silent_loss PLATFORM ENCODING SUBTABLE... makes a table with a record for each three
# arguments. If listing it and writing that loses a drawing, there has to be a warning.
expect_no_silent_loss() {
  records="$*" directory="0 $(($# / 3))" offset=$((4 + 8 * $# / 3))
  : > body
  : > given
  while [ $# -gt 0 ]; do
    directory="$directory $1 $2 0 $(printf %X $((offset + $(wc -c < body))))"
    cat subtable$3 >> body
    cat drawings$3 >> given
    shift 3
  done

  { words $directory; cat body; } | ./cmaptool list > listed 2> warnings
  ./cmaptool write < listed | ./cmaptool list > kept
  if lost=$(grep -vxFf kept given) && [ ! -s warnings ]; then
    echo "with the records $records, nothing warned of losing $lost"
    exit 1
  fi
}

for first in 1 2 3 4 5; do
  for second in 1 2 3 4 5; do
    for encoding in "0 0" "0 4" "0 6" "0 7" "1 0" "2 1" "3 0" "3 2" "3 A"; do
      expect_no_silent_loss $encoding $first  3 1 $second
    done
    { words 0 2  0 5 0 14  3 1 0 $(printf %X $((20 + $(wc -c < subtable$first))))
      cat subtable$first subtable$second
    } | expect 2 "" "cmaptool: at byte 20: this subtable of (0, 5) isn't in format 14" list
    for third in 1 2 3 4 5; do expect_no_silent_loss 0 3 $first  3 1 $second  3 A $third; done
  done
done

printf 'U+110000 1\n' | expect 2 "" "cmaptool: U+110000 is beyond the end of Unicode" write
printf 'U+41 1\nU+41 2\n' | expect 2 "" "cmaptool: U+0041 is assigned both glyph 1 and glyph 2" write
for line in 'U+41 65536' 'U+100000041 1' 'U+41 -1' 'U+41' 'U+41 1 2' 'A 1' 'U+41 1\0'; do
  printf "U+40 1\n$line\n" |
    expect 2 "" "cmaptool: line 2 isn't a character and a glyph from 0 to 65535" write
done

bad_line="isn't a character and a glyph from 0 to 65535"
for line in 'U+0x41 3' 'U+0X41 3'; do
  echo "$line" | expect 2 "" "cmaptool: line 1 $bad_line" write
done
printf 'U+0041 36\nU+0041 U+0xFE00 7\n' | expect 2 "" "cmaptool: line 2 $bad_line" write
for line in 'U+41 36' 'U+000000041 36'; do
  echo "$line" | ./cmaptool write | expect 0 "U+0041 36" "" list
done
echo 'U+00e9 5' | ./cmaptool write | expect 0 "U+00E9 5" "" list

# This puts each printable character at each place in two good lines. A line has to be refused as a
# bad one exactly when it no longer has the right form. No number grows too large for its field.
awk 'BEGIN {
  split("U+041 03,U+041 U+0FE00 07", good, ",")
  for (n in good) for (at = 0; at <= length(good[n]); at++) for (code = 32; code < 127; code++) {
    printf "%s%c%s\n", substr(good[n], 1, at), code, substr(good[n], at + 1)
  }
}' > mistyped
while IFS= read -r line; do
  printf '%s\n' "$line" | ./cmaptool write > table 2> errors || {
    read -r error < errors
    [ "$error" != "cmaptool: line 1 $bad_line" ] || printf '%s\n' "$line"
  }
done < mistyped > refused
grep -Ev '^ *(U\+[0-9A-Fa-f]+ +){1,2}[0-9]+ *$' mistyped | diff - refused

# expect_table SIZE WORD... checks the size of the file `table`, and the words that it starts with.
expect_table() {
  [ "$(wc -c < table)" -eq "$1" ] || { echo "wanted $1 bytes, and got $(wc -c < table)"; exit 1; }
  shift
  words "$@" | cmp -n $((2 * $#)) - table
}

# Sequences may come anywhere among the characters.
printf 'U+845B U+E0101 10\nU+845B U+E0100 11\nU+845B 10\n' | ./cmaptool write > table
expect_table 109  0 3  0 3 0 1C  0 5 0 3C  3 1 0 1C
expect 0 "$(printf 'U+845B 10\nU+845B U+E0100 11\nU+845B U+E0101 10')" "" list < table
expect 0 "The Unicode subtables agree" "" check < table

# default_run COUNT gives that many ideographs a glyph each, and the same one with U+FE00.
default_run() {
  for n in $(seq "$1"); do
    printf 'U+%X %d\nU+%X U+FE00 %d\n' $((0x4DFF + n)) $n $((0x4DFF + n)) $n
  done
}

default_run 256 | ./cmaptool write > table
expect_table 89  0 3  0 3 0 1C  0 5 0 3C  3 1 0 1C
default_run 257 | ./cmaptool write > table
expect_table 93  0 3  0 3 0 1C  0 5 0 3C  3 1 0 1C

# A base needs no drawing, and no format 12. A sequence with glyph 0 needs nothing.
printf 'U+0041 36\nU+20B9F U+E0100 7\nU+0041 U+FE00 0\n' > lines
./cmaptool write < lines > table
expect_table 90  0 3  0 3 0 1C  0 5 0 3C  3 1 0 1C  $a_is_36  E 0 1E 0 1
expect 0 "$(printf 'U+0041 36\nU+20B9F U+E0100 7')" "" list < table
./cmaptool write --full-range < lines > table
expect_table 86  0 3  0 4 0 1C  0 5 0 38  3 A 0 1C
sed 2d lines | ./cmaptool write > table
expect_table 52  0 2  0 3 0 14  3 1 0 14  $a_is_36

for option in "" --full-range; do
  printf 'U+845B U+E0100 11\nU+845B U+E0100 0\n' |
    expect 2 "" "cmaptool: U+845B U+E0100 is assigned both glyph 11 and glyph 0" write $option
  for sequence in 'U+0041 U+0301' 'U+1820 U+180E' 'U+0041 U+0000'; do
    echo "$sequence 5" |
      expect 2 "" "cmaptool: $sequence doesn't end with a variation selector" write $option
  done
  echo 'U+110000 U+FE00 5' |
    expect 2 "" "cmaptool: U+110000 U+FE00 has a base beyond the end of Unicode" write $option
done
echo 'U+1820 U+180F 5' | ./cmaptool write > table
expect_table 82  0 3  0 3 0 1C  0 5 0 34  3 1 0 1C

for line in 'U+41 U+FE00' 'U+41 U+FE00 65536' 'U+41 U+10000FE00 1' 'U+100000041 U+FE00 1' \
  'U+41U+FE00 1' 'U+41 U+ 1' 'U+41 U+FE00 U+FE01 1' 'U+41 U+FE00\n1'; do
  printf "U+40 1\n$line\n" |
    expect 2 "" "cmaptool: line 2 isn't a character and a glyph from 0 to 65535" write
done

# Each choice of subtables keeps its bytes from one release to the next.
for option in "" --full-range; do
  for more in '' 'U+1F600 200' 'U+0023 U+FE0F 201' 'U+1F600 200\nU+0023 U+FE0F 201'; do
    printf "U+0023 6\n$more" | ./cmaptool write $option
  done
done > tables
[ "$(cksum < tables)" = "2338375834 688" ]

# expect_words_at OFFSET WORD... checks the words at this offset in the file `table`.
expect_words_at() {
  offset=$1
  shift
  words "$@" | cmp -n $((2 * $#)) - table 0 $offset
}

# Mac Roman is written on request, and is still skipped when it's read.
printf 'U+0041 36\nU+0043 38\n' > lines
./cmaptool write --mac-roman < lines > table
expect_table 82  0 3  0 3 0 1C  1 0 0 42  3 1 0 1C
expect_words_at 66  6 10 0 41 3  24 0 26
expect 0 "(1, 0) wasn't compared
The Unicode subtables agree" "" check < table
expect 0 "$(cat lines)" "cmaptool: (1, 0) isn't listed" list < table

# If it's cut off, that's a flaw. A wrong glyph in it isn't.
past_end="this record's subtable runs past the table's end"
for size in $(seq 66 81); do
  head -c $size table > cut
  expect 1 "(1, 0) wasn't compared
at byte 12: $past_end" "" check < cut
  expect 0 "$(cat lines)" "cmaptool: (1, 0) isn't listed" list < cut
done
head -c 65 table | expect 2 "" "cmaptool: at byte 28: the table or subtable is cut short" check
{ head -c 76 table; words 63; tail -c 4 table; } | expect 0 "(1, 0) wasn't compared
The Unicode subtables agree" "" check

./cmaptool write < lines > table
expect_table 58  0 2

# HarfBuzz drops a whole table in which 33 subtables are cut off.
{
  words 0 23  0 3 0 11C
  for n in $(seq 0 32); do words 1 $(printf %X $n) 0 13C; done
  words 3 1 0 11C  $a_is_36  6 1F4
} > table
expect_table 320
expect 1 "$(seq 0 32 | sed "s/.*/(1, &) wasn't compared/")
$(seq 12 8 268 | sed "s/.*/at byte &: $past_end/")" "" check < table

# In an unknown format, there's no length to judge.
words 0 3  0 3 0 1C  1 0 0 3C  3 1 0 1C  $a_is_36  63 1F4 | expect 0 "(1, 0) wasn't compared
The Unicode subtables agree" "" check

printf 'U+00C4 98\nU+00C5 99\nU+0082 7\nU+0416 8\n' | ./cmaptool write --mac-roman > table
expect_table 90  0 3  0 3 0 1C  1 0 0 4C
expect_words_at 76  6 E 0 80 2  62 63

# Format 0 wins a tie, unless a glyph needs more than a byte.
printf 'U+0020 3\nU+00FA 126\n' | ./cmaptool write --mac-roman > table
expect_table 328
expect_words_at 68  6 104 0 20 7D  3
printf 'U+0020 3\nU+00F9 127\n' | ./cmaptool write --mac-roman > table
expect_table 330
expect_words_at 68  0 106 0
printf 'U+0020 3\nU+00F9 256\n' | ./cmaptool write --mac-roman > table
expect_table 330
expect_words_at 68  6 106 0 20 7E  3
expect_words_at 328  100

# If none of its characters has a drawing, the option changes nothing.
printf 'U+0416 8\nU+0041 0\n' > lines
./cmaptool write --mac-roman < lines > table
expect_table 52
./cmaptool write < lines | cmp - table
./cmaptool write --mac-roman < /dev/null > table
expect_table 44
./cmaptool write < /dev/null | cmp - table

# Its record follows that of the sequences, and its subtable comes before theirs.
printf 'U+0023 6\nU+1F600 200\nU+0023 U+FE0F 201\n' > lines
./cmaptool write --mac-roman < lines > table
expect_table 166  0 6  0 3 0 34  0 4 0 54  0 5 0 88  1 0 0 7C  3 1 0 34  3 A 0 54
expect_words_at 124  6 C 0 23 1  6  E
for options in "--mac-roman --full-range" "--full-range --mac-roman"; do
  ./cmaptool write $options < lines > table
  expect_table 118  0 4  0 4 0 24  0 5 0 58  1 0 0 4C  3 A 0 24
  expect_words_at 76  6 C 0 23 1  6  E
done

printf 'U+0041 36\nU+0041 37\n' |
  expect 2 "" "cmaptool: U+0041 is assigned both glyph 36 and glyph 37" write --mac-roman

usage="usage: cmaptool write [--full-range] [--mac-roman] < ASSIGNMENTS > TABLE
       cmaptool list < FONT_OR_TABLE
       cmaptool check < FONT_OR_TABLE
Each line of ASSIGNMENTS has a character and a glyph, as in: U+0041 36
A variation sequence has a selector after its base, as in: U+845B U+E0100 11"
for arguments in "list --mac-roman" "check --mac-roman" "" "--mac-roman write" "write --mac" \
  "write --mac-roman --mac-roman" "write --full-range --full-range"; do
  expect 2 "" "$usage" $arguments < table
done

# smile_with HEX prints a table that gives U+263A glyph 5, and has these bytes under (0, 5).
smile_with() {
  words 0 3  0 3 0 1C  0 5 0 3C  3 1 0 1C
  echo 'U+263A 5' | ./cmaptool write | tail -c +21
  for byte in $(echo "$1" | sed 's/ //g; s/../& /g'); do printf "\\$(printf %o 0x$byte)"; done
}

# Two selectors share a range, of U+2639 and U+263A.
shared="000E 00000028 00000002  00FE0E 00000020 00000000  00FE0F 00000020 00000000 \
  00000001 002639 01"
smile_with "$shared" > cut
no_drawing="this default range holds a base that has no drawing"
expect 1 "at byte 96: $no_drawing" "" check < cut
expect 0 "$(printf 'U+263A 5\nU+263A U+FE0E 5\nU+263A U+FE0F 5')" "" list < cut
./cmaptool list < cut | ./cmaptool write | expect 0 "The Unicode subtables agree" "" check

# expect_damage OLD NEW ERROR changes that subtable, and wants both commands to refuse it.
expect_damage() {
  smile_with "$(echo "$shared" | sed "s/$1/$2/")" > damaged
  for command in check list; do expect 2 "" "cmaptool: at byte $3" $command < damaged; done
}

expect_damage 00FE0E 00FE0F "81: this selector, range or base doesn't come after the one before it"
expect_damage 00FE0E 000301 "70: this isn't a variation selector"
expect_damage 00000028 00000027 "73: this selector's list runs past the end of its subtable"
expect_damage 002639 10FFFF "96: this range or base goes past U+10FFFF"
expect_damage 000E 000C "60: this subtable of (0, 5) isn't in format 14"
expect_damage '.*' \
  "000E 00000026 00000001  00FE0F 00000015 0000001D  00000001 00263A 00  00000001 00263A 0009" \
  "93: this base is also in its selector's default ranges"

# All 260 selectors share 4,352 ranges that cover Unicode, and only U+0041 has a drawing.
selectors="6155 6156 6157 6159 $(seq 65024 65039) $(seq 917760 917999)"
{
  words 0 3  0 3 0 1C  0 5 0 3C  3 1 0 1C  $a_is_36  E 0 4F3A 0 104
  printf "$(echo $selectors | awk '{
    for (i = 1; i <= NF; i++) {
      printf "\\%o\\%o\\%o\\0\\0\\13\\66\\0\\0\\0\\0", $i / 65536, $i / 256 % 256, $i % 256
    }
    printf "\\0\\0\\21\\0"
    for (i = 0; i < 4352; i++) printf "\\%o\\%o\\0\\377", i / 256, i % 256
  }')"
} > table
expect_table 20342
expect 1 "$(seq 2934 4 20338 | sed "s/.*/at byte &: $no_drawing/")" "" check < table
expect 0 "$(echo 'U+0041 36'; printf 'U+0041 U+%04X 36\n' $selectors)" "" list < table

# The largest input has every character, and no two in a run.
awk 'BEGIN { for (c = 0; c < 1114112; c++) printf "U+%04X %d\n", c, 65535 - c % 65535 }' > all
expect 2 "" "cmaptool: the format 4 subtable needs 131102 bytes, and can have only 65535" \
  write < all
expect 2 "" "cmaptool: the format 4 subtable needs 131102 bytes, and can have only 65535" \
  write --mac-roman < all
./cmaptool write --full-range < all > table
./cmaptool list < table | cmp - all

# Every base has a sequence, with default and explicit ones in turn, and each selector has some.
echo $selectors | awk '{
  for (c = 0; c < 1114112; c++) {
    printf "U+%04X U+%04X %d\n", c, $(1 + int(c / 4) % 260), 65535 - (c + c % 2) % 65535
  }
}' >> all
./cmaptool write --full-range < all > table
./cmaptool list < table | cmp - all
expect 0 "The Unicode subtables agree" "" check < table

# Mac Roman adds a record to that, and the longest subtable that it can have.
size=$(($(wc -c < table) + 8 + 522))
./cmaptool write --full-range --mac-roman < all > table
expect_table $size
./cmaptool list < table 2> warnings | cmp - all
[ "$(cat warnings)" = "cmaptool: (1, 0) isn't listed" ]
