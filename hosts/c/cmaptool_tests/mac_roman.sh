# The subtable that `write --mac-roman` adds.

test_mac_roman_is_written_only_on_request() {
  lines 'U+0041 36' 'U+0043 38' > given
  cmaptool write --mac-roman < given > asked
  expect_table asked 82  0 3  0 3 0 1C  1 0 0 42  3 1 0 1C
  expect_words_at asked 66  6 10 0 41 3  24 0 26
  cmaptool write < given > plain
  expect_table plain 58  0 2
}

test_mac_roman_is_skipped_when_it_is_read() {
  lines 'U+0041 36' 'U+0043 38' > given
  cmaptool write --mac-roman < given > table
  expect_pass "(1, 0) wasn't compared" < table
  expect 0 "$(cat given)" "cmaptool: (1, 0) isn't listed" list < table
}

test_mac_roman_has_its_own_codes_and_no_other_characters() {
  lines 'U+00C4 98' 'U+00C5 99' 'U+0082 7' 'U+0416 8' | cmaptool write --mac-roman > table
  expect_table table 90  0 3  0 3 0 1C  1 0 0 4C
  expect_words_at table 76  6 E 0 80 2  62 63
}

test_format_6_is_taken_if_it_is_smaller() {
  lines 'U+0020 3' 'U+00FA 126' | cmaptool write --mac-roman > table
  expect_table table 328
  expect_words_at table 68  6 104 0 20 7D  3
}

test_format_0_wins_a_tie() {
  lines 'U+0020 3' 'U+00F9 127' | cmaptool write --mac-roman > table
  expect_table table 330
  expect_words_at table 68  0 106 0
}

test_format_6_is_taken_if_a_glyph_needs_more_than_a_byte() {
  lines 'U+0020 3' 'U+00F9 256' | cmaptool write --mac-roman > table
  expect_table table 330
  expect_words_at table 68  6 106 0 20 7E  3
  expect_words_at table 328  100
}

test_mac_roman_is_left_out_if_none_of_its_characters_has_a_drawing() {
  lines 'U+0416 8' 'U+0041 0' > given
  cmaptool write --mac-roman < given > table
  expect_table table 52
  cmaptool write < given | cmp - table

  cmaptool write --mac-roman < /dev/null > empty
  expect_table empty 44
  cmaptool write < /dev/null | cmp - empty
}

test_mac_romans_record_follows_that_of_the_sequences_and_its_subtable_comes_first() {
  lines 'U+0023 6' 'U+1F600 200' 'U+0023 U+FE0F 201' > given
  cmaptool write --mac-roman < given > table
  expect_table table 166  0 6  0 3 0 34  0 4 0 54  0 5 0 88  1 0 0 7C  3 1 0 34  3 A 0 54
  expect_words_at table 124  6 C 0 23 1  6  E

  for options in "--mac-roman --full-range" "--full-range --mac-roman"; do
    cmaptool write $options < given > full_range
    expect_table full_range 118  0 4  0 4 0 24  0 5 0 58  1 0 0 4C  3 A 0 24
    expect_words_at full_range 76  6 C 0 23 1  6  E
  done
}
