# What the cases of several topics share. A helper that sets variables has its body in parentheses,
# so that it can't change its caller's.

# ---- Making input ----

# lines LINE... prints each on a line of its own.
lines() { printf '%s\n' "$@"; }

# words WORD... prints hexadecimal numbers as 16-bit words.
words() (
  for word; do printf "$(printf '\\%o\\%o' $((0x$word / 256)) $((0x$word % 256)))"; done
)

# bytes DIGITS... prints a byte for each two hexadecimal digits, ignoring spaces.
bytes() (
  for byte in $(echo "$*" | sed 's/ //g; s/../& /g'); do printf "\\$(printf %o 0x$byte)"; done
)

# These are the words of the format 4 subtables that give U+0041 glyph 36 and glyph 99.
a_is_36="4 20 0 4 4 1 0  41 FFFF 0 41 FFFF FFE3 1 0 0"
a_is_99="4 20 0 4 4 1 0  41 FFFF 0 41 FFFF 0022 1 0 0"

# These are the words of the table that's written for `U+0041 36`.
table_of_a="0 2  0 3 0 14  3 1 0 14  $a_is_36"

# smile_with DIGITS prints a table that gives U+263A glyph 5, and has these bytes under (0, 5).
smile_with() {
  words 0 3  0 3 0 1C  0 5 0 3C  3 1 0 1C
  echo 'U+263A 5' | cmaptool write | tail -c +21
  bytes "$1"
}

# In this format 14 subtable, two selectors share a range, of U+2639 and U+263A.
shared_range="000E 00000028 00000002  00FE0E 00000020 00000000  00FE0F 00000020 00000000 \
  00000001 002639 01"

# ---- Judging output ----

fail() {
  printf '%s\n' "$1" >&2
  exit 1
}

# expect_equal WANTED GOT
expect_equal() { [ "$1" = "$2" ] || fail "wanted $1, and got $2"; }

# expect STATUS OUTPUT ERRORS ARGUMENT... runs the tool, and compares its status, its standard
# output and its standard error.
expect() (
  wanted="$1, [$2], [$3]"
  shift 3
  status=0
  output=$(cmaptool "$@" 2> errors) || status=$?
  expect_equal "$wanted" "$status, [$output], [$(cat errors)]"
)

# expect_refusal REASON ARGUMENT...
expect_refusal() (
  reason=$1
  shift
  expect 2 "" "cmaptool: $reason" "$@"
)

# expect_listing LINE... wants a listing to have these lines, and no warning.
expect_listing() { expect 0 "$(lines "$@")" "" list; }

# expect_pass LINE... wants a check to pass, after it prints these lines.
expect_pass() { expect 0 "$(lines "$@" "The Unicode subtables agree")" "" check; }

# expect_failed_check LINE... wants a check to fail, and to print these lines.
expect_failed_check() { expect 1 "$(lines "$@")" "" check; }

# expect_unreadable REASON FILE wants both a check and a listing to refuse the file.
expect_unreadable() {
  expect_refusal "$1" check < "$2"
  expect_refusal "$1" list < "$2"
}

# expect_table FILE SIZE WORD... checks a file's size, and the words that it starts with.
expect_table() (
  file=$1 size=$2
  shift 2
  expect_equal "$size bytes" "$(($(wc -c < "$file"))) bytes"
  expect_words_at "$file" 0 "$@"
)

# expect_words_at FILE OFFSET WORD...
expect_words_at() (
  file=$1 offset=$2
  shift 2
  words "$@" | cmp -n $((2 * $#)) - "$file" 0 "$offset"
)

# ---- The tool's sentences ----

cut_short="the table or subtable is cut short"
not_format14="this subtable of (0, 5) isn't in format 14"
disagree="cmaptool: the Unicode subtables disagree, and only the main one is listed"

# These are the kinds of flaw, in order.
unsorted="this record's encoding is lower than the one before it"
rival="software may use this record's subtable in place of those that are compared"
array_outside="the array for U+FFFF lies outside this subtable"
no_last_segment="this subtable has no last segment for U+FFFF alone"
wrong_hints="this subtable's hints for searching are wrong"
mismatched="this record's encoding doesn't suit its subtable's format"
no_drawing="this default range holds a base that has no drawing"
past_end="this record's subtable runs past the table's end"
too_early="this record's subtable starts before the records end"
