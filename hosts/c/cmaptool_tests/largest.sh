# The largest inputs.

selectors="6155 6156 6157 6159 $(seq 65024 65039) $(seq 917760 917999)"

# This prints a line for every character, with no two in a run.
all_characters() {
  awk 'BEGIN { for (c = 0; c < 1114112; c++) printf "U+%04X %d\n", c, 65535 - c % 65535 }'
}

# This prints a sequence for every base, with default and explicit ones in turn. Each selector has
# some.
all_bases() {
  echo $selectors | awk '{
    for (c = 0; c < 1114112; c++) {
      printf "U+%04X U+%04X %d\n", c, $(1 + int(c / 4) % 260), 65535 - (c + c % 2) % 65535
    }
  }'
}

test_every_character_overflows_format_4_and_fits_in_format_12() {
  all_characters > given
  overflow="the format 4 subtable needs 131102 bytes, and can have only 65535"
  expect_refusal "$overflow" write < given
  expect_refusal "$overflow" write --mac-roman < given
  cmaptool write --full-range < given > table
  cmaptool list < table | cmp - given
}

test_every_base_may_have_a_sequence_with_or_without_mac_roman() {
  { all_characters; all_bases; } > given
  cmaptool write --full-range < given > table
  cmaptool list < table | cmp - given
  expect_pass < table

  # Mac Roman adds a record, and the longest subtable that it can have.
  cmaptool write --full-range --mac-roman < given > with_mac_roman
  expect_table with_mac_roman $(($(wc -c < table) + 8 + 522))
  cmaptool list < with_mac_roman 2> warnings | cmp - given
  expect_equal "cmaptool: (1, 0) isn't listed" "$(cat warnings)"
}

# The 4,352 ranges cover Unicode, and only U+0041 has a drawing.
test_every_selector_may_share_ranges_of_every_base() {
  {
    words 0 3  0 3 0 1C  0 5 0 3C  3 1 0 1C  $a_is_36  E 0 4F3A 0 104
    printf "$(echo $selectors | awk '{
      for (i = 1; i <= NF; i++) {
        printf "\\%o\\%o\\%o\\0\\0\\13\\66\\0\\0\\0\\0", $i / 65536, $i / 256 % 256, $i % 256
      }
      printf "\\0\\0\\21\\0"
      for (i = 0; i < 4352; i++) printf "\\%o\\%o\\0\\377", i / 256, i % 256
    }')"
  } > table
  expect_table table 20342
  expect_failed_check "$(seq 2934 4 20338 | sed "s/.*/at byte &: $no_drawing/")" < table
  expect_listing 'U+0041 36' "$(printf 'U+0041 U+%04X 36\n' $selectors)" < table
}
