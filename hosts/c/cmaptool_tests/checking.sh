# What `check` reports, and how a table with a flaw is listed and mended.

# In format 12, U+0041 is glyph 36. In format 14, U+0041 U+FE00 is glyph 7.
format12="C 0 0 1C 0 0 0 1  0 41 0 41 0 24"
format14="E 0 1E 0 1  FE 0 0 0 0 1500 0 100 41 7"

# with_count COUNT FILE prints the table with another count of records.
with_count() { words 0 "$1"; tail -c +5 "$2"; }

# ---- Disagreements ----

test_each_character_that_differs_is_reported() {
  lines 'U+0041 3' 'U+0042 4' 'U+1F600 9' | cmaptool write > table

  # The table's last byte is the glyph of U+1F600, and 12 bytes earlier is that of U+0041.
  { head -c 95 table; printf '\7'; tail -c 12 table; } | expect_failed_check \
    "U+0041 is glyph 7 in (3, 10) and glyph 3 in (3, 1)" \
    "U+0042 is glyph 8 in (3, 10) and glyph 4 in (3, 1)"
}

test_flaws_come_before_disagreements() {
  words 0 2  3 A 0 14  3 1 0 30  $format12  4 20 0 4 4 1 0  42 FFFF 0 41 FFFF FFE3 1 0 0 > table
  expect_failed_check "at byte 12: $unsorted" \
    "U+0042 is glyph 0 in (3, 10) and glyph 37 in (3, 1)" < table
  expect 0 "U+0041 36" "$disagree" list < table
}

# ---- Records out of order: kind 1 ----

test_a_skipped_record_can_put_the_next_out_of_order() {
  lines 'U+0041 3' 'U+0042 4' 'U+1F600 9' | cmaptool write > table

  # This changes the first record's platform to Macintosh.
  { head -c 5 table; printf '\1'; tail -c +7 table; } |
    expect_failed_check "(1, 3) wasn't compared" "at byte 12: $unsorted"
}

test_reversed_records_are_flaws_and_writing_the_listing_mends_them() {
  lines 'U+0041 36' 'U+1F600 900' | cmaptool write > good
  { words 0 4  3 A 0 44  3 1 0 24  0 4 0 44  0 3 0 24; tail -c +37 good; } > reversed
  expect_failed_check "at byte 12: $unsorted" "at byte 20: $unsorted" "at byte 28: $unsorted" \
    < reversed
  expect_listing 'U+0041 36' 'U+1F600 900' < reversed
  cmaptool list < reversed | cmaptool write | cmp - good

  # If it's damaged as well, it's only refused.
  head -c 107 reversed > damaged
  expect_unreadable "at byte 68: $cut_short" damaged
}

test_neither_a_repeated_record_nor_a_skipped_one_is_a_flaw_in_itself() {
  words 0 5  0 3 0 2C  0 5 0 4C  1 0 0 56  3 1 0 2C  3 1 0 2C \
    $a_is_36  E 0 A 0 0  6 A 0 0 0 > table
  expect_pass "(1, 0) wasn't compared" < table
  expect 0 "U+0041 36" "cmaptool: (1, 0) isn't listed" list < table
}

# ---- Records that software may prefer: kind 2 ----

# FreeType, HarfBuzz or Java shows glyph 99 for each of these.
test_a_skipped_record_that_software_prefers_is_a_flaw() {
  for encoding in "2 1" "0 6" "3 0" "0 7" "3 3"; do
    pair="(${encoding% *}, ${encoding#* })"
    words 0 2  0 3 0 14  $encoding 0 34  $a_is_36 $a_is_99 > table
    expect_failed_check "$pair wasn't compared" "at byte 12: $rival" < table
    expect 0 "U+0041 36" "cmaptool: $pair isn't listed" list < table
  done
}

# FreeType starts with (0, 5) in these two, and finds no drawing.
test_sequences_beside_just_0_3_are_a_flaw_and_writing_the_listing_mends_it() {
  words 0 2  0 3 0 14  0 5 0 34  $a_is_36  E 0 A 0 0 > no_sequences
  expect_failed_check "at byte 12: $rival" < no_sequences
  expect_listing 'U+0041 36' < no_sequences

  words 0 2  0 3 0 14  0 5 0 34  $a_is_36 $format14 > one_sequence
  expect_failed_check "at byte 12: $rival" < one_sequence
  expect_listing 'U+0041 36' 'U+0041 U+FE00 7' < one_sequence
  cmaptool list < one_sequence | cmaptool write > mended
  words 0 3  0 3 0 1C  0 5 0 3C  3 1 0 1C  $a_is_36 $format14 | cmp - mended
  expect_pass < mended
}

test_0_4_keeps_software_from_0_5_but_it_takes_3_1_to_keep_it_from_3_3() {
  words 0 3  0 3 0 1C  0 4 0 3C  0 5 0 58  $a_is_36 $format12 $format14 | expect_pass
  words 0 4  0 3 0 24  0 5 0 44  3 1 0 24  3 3 0 62  $a_is_36 $format14 $a_is_99 |
    expect_pass "(3, 3) wasn't compared"
  words 0 2  0 4 0 14  3 3 0 30  $format12 $a_is_99 |
    expect_failed_check "(3, 3) wasn't compared" "at byte 12: $rival"
}

# ---- Inside format 4: kinds 3 to 5 ----

# FreeType takes the word after this subtable for the array of U+FFFF.
test_a_last_array_outside_its_subtable_is_a_flaw_and_gives_no_drawing() {
  words 0 1  3 1 0 C  4 20 0 4 4 1 0  41 FFFF 0 41 FFFF FFE3 1 0 2  7 > table
  expect_failed_check "at byte 12: $array_outside" < table
  expect_listing 'U+0041 36' < table
}

test_a_shared_subtables_flaws_are_given_once() {
  words 0 2  0 3 0 14  3 1 0 14  4 18 0 2 0 0 0  41 0 41 FFE3 0 |
    expect_failed_check "at byte 20: $no_last_segment" "at byte 20: $wrong_hints"
}

# ---- A format that doesn't suit its encoding: kind 6 ----

# FreeType and HarfBuzz choose format 4 in each of these, and lose U+1F600.
test_a_format_under_the_wrong_encoding_is_a_flaw() {
  lines 'U+0041 36' 'U+1F600 900' | cmaptool write | tail -c +37 > subtables
  words 0 2  0 3 0 34  3 1 0 14 | cat - subtables | expect_failed_check "at byte 4: $mismatched"
  words 0 2  0 4 0 34  3 A 0 14 | cat - subtables | expect_failed_check "at byte 12: $mismatched"
}

# ---- A default base with no drawing: kind 7 ----

test_a_shared_range_has_one_flaw_and_writing_the_listing_mends_it() {
  smile_with "$shared_range" > table
  expect_failed_check "at byte 96: $no_drawing" < table
  expect_listing 'U+263A 5' 'U+263A U+FE0E 5' 'U+263A U+FE0F 5' < table
  cmaptool list < table | cmaptool write | expect_pass
}

# ---- A skipped subtable that's cut off: kind 8 ----

test_a_skipped_subtable_that_is_cut_off_is_a_flaw() {
  lines 'U+0041 36' 'U+0043 38' > given
  cmaptool write --mac-roman < given > whole
  for size in $(seq 66 81); do
    head -c $size whole > cut
    expect_failed_check "(1, 0) wasn't compared" "at byte 12: $past_end" < cut
    expect 0 "$(cat given)" "cmaptool: (1, 0) isn't listed" list < cut
  done

  # One byte more cuts into the Unicode subtable.
  head -c 65 whole | expect_refusal "at byte 28: $cut_short" check
}

test_a_wrong_glyph_in_a_skipped_subtable_is_no_flaw() {
  lines 'U+0041 36' 'U+0043 38' | cmaptool write --mac-roman > table
  { head -c 76 table; words 63; tail -c 4 table; } | expect_pass "(1, 0) wasn't compared"
}

# HarfBuzz drops this whole table.
test_each_of_33_subtables_that_are_cut_off_is_a_flaw() {
  {
    words 0 23  0 3 0 11C
    for n in $(seq 0 32); do words 1 $(printf %X $n) 0 13C; done
    words 3 1 0 11C  $a_is_36  6 1F4
  } > table
  expect_table table 320
  expect_failed_check "$(seq 0 32 | sed "s/.*/(1, &) wasn't compared/")" \
    "$(seq 12 8 268 | sed "s/.*/at byte &: $past_end/")" < table
}

test_an_unknown_format_has_no_length_to_judge() {
  words 0 3  0 3 0 1C  1 0 0 3C  3 1 0 1C  $a_is_36  63 1F4 | expect_pass "(1, 0) wasn't compared"
}

# ---- A subtable among the records: kind 9 ----

# A subtable's start is taken for the last record, and HarfBuzz finds no drawing.
test_one_record_too_many_is_a_flaw_and_writing_the_listing_mends_it() {
  echo 'U+0041 36' | cmaptool write > good
  with_count 3 good > table
  expect_failed_check "(4, 32) wasn't compared" \
    "at byte 4: $too_early" "at byte 12: $too_early" "at byte 20: $too_early" < table
  expect 0 "U+0041 36" "cmaptool: (4, 32) isn't listed" list < table
  cmaptool list < table 2> warnings | cmaptool write | cmp - good
}

# This has DejaVu Sans's five records. As there, the sixth leads beyond the records.
test_one_record_too_many_is_a_flaw_of_just_those_that_lead_into_it() {
  { printf 'U+%X 5\n' 65 $(seq 4096 256 11520); echo 'U+1F600 900'; } |
    cmaptool write --mac-roman > good
  with_count 6 good | expect_failed_check "(1, 0) wasn't compared" "(4, 272) wasn't compared" \
    "at byte 4: $too_early" "at byte 28: $too_early"
}

# ---- All at once ----

test_a_table_with_all_nine_kinds_is_reported_in_order_and_still_listed() {
  bytes 0000 0006  0003 0001 00000034  0000 0003 00000054  0000 0004 00000070 \
    0000 0005 00000088  0002 0000 00000000  0004 0000 FFFFFFFF \
    0004 0020 0000 0004 0000 0000 0000 0041 FFFF 0000 0041 FFFF FFE3 0001 0000 0002 \
    000C 0000 0000001C 00000000 00000001 00000041 00000041 00000024 \
    0004 0018 0000 0002 0002 0000 0000 0041 0000 0041 0022 0000 \
    000E 0000001D 00000001 00FE00 00000015 00000000 00000001 000041 01 > table
  expect_table table 165
  expect_failed_check "(2, 0) wasn't compared" "(4, 0) wasn't compared" \
    "at byte 12: $unsorted" "at byte 12: $mismatched" \
    "at byte 20: $mismatched" \
    "at byte 36: $rival" "at byte 36: $too_early" \
    "at byte 44: $past_end" \
    "at byte 52: $array_outside" "at byte 52: $wrong_hints" \
    "at byte 112: $no_last_segment" \
    "at byte 161: $no_drawing" \
    "U+0041 is glyph 36 in (0, 3) and glyph 99 in (0, 4)" < table
  expect 0 "$(lines 'U+0041 36' 'U+0041 U+FE00 36')" \
    "$(lines "cmaptool: (2, 0) isn't listed" "cmaptool: (4, 0) isn't listed" "$disagree")" \
    list < table
}
