# The tables that `check` and `list` refuse.

# expect_damage OLD NEW REASON replaces some digits of $shared_range, and wants the table refused.
expect_damage() {
  smile_with "$(echo "$shared_range" | sed "s/$1/$2/")" > damaged
  expect_unreadable "at byte $3" damaged
}

test_a_table_that_is_cut_short_is_refused() {
  lines 'U+0041 3' 'U+0042 4' 'U+1F600 9' | cmaptool write > table
  head -c 100 table | expect_refusal "at byte 68: $cut_short" check
}

test_no_bytes_are_a_table_that_is_cut_short() {
  expect_refusal "at byte 0: $cut_short" check < /dev/null
}

test_damaged_sequences_are_refused() {
  expect_damage 00FE0E 00FE0F \
    "81: this selector, range or base doesn't come after the one before it"
  expect_damage 00FE0E 000301 "70: this isn't a variation selector"
  expect_damage 00000028 00000027 "73: this selector's list runs past the end of its subtable"
  expect_damage 002639 10FFFF "96: this range or base goes past U+10FFFF"
  expect_damage 000E 000C "60: $not_format14"
}

test_a_sequence_in_both_lists_is_refused() {
  smile_with "000E 00000026 00000001  00FE0F 00000015 0000001D \
    00000001 00263A 00  00000001 00263A 0009" > table
  expect_unreadable "at byte 93: this base is also in its selector's default ranges" table
}

test_a_fault_in_a_unicode_subtable_is_reported_before_one_in_the_sequences() {
  words 0 2  0 5 0 14  3 1 0 1E  C 0 A 0 0  $a_is_36 > table
  expect_table table 62
  expect_refusal "at byte 20: $not_format14" check < table
  { head -c 37 table; bytes 05; tail -c +39 table; } |
    expect_refusal "at byte 36: this count of bytes is odd" check
}
