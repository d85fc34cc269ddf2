# The tables that `write` makes of characters and sequences, and the ones that it refuses to make.

# default_run COUNT gives that many ideographs a glyph each, and the same one with U+FE00.
default_run() (
  for n in $(seq "$1"); do
    printf 'U+%X %d\nU+%X U+FE00 %d\n' $((0x4DFF + n)) $n $((0x4DFF + n)) $n
  done
)

test_a_written_table_passes_a_check() {
  lines 'U+0041 3' 'U+0042 4' 'U+1F600 9' | cmaptool write | expect_pass
  lines 'U+0041 36' 'U+1F600 900' | cmaptool write > table
  expect_table table 108
  expect_pass < table
}

test_each_choice_of_subtables_keeps_its_bytes_from_one_release_to_the_next() {
  for option in "" --full-range; do
    for more in '' 'U+1F600 200' 'U+0023 U+FE0F 201' 'U+1F600 200\nU+0023 U+FE0F 201'; do
      printf "U+0023 6\n$more" | cmaptool write $option
    done
  done > tables
  expect_equal "2338375834 688" "$(cksum < tables)"
}

test_sequences_may_come_anywhere_among_the_characters() {
  lines 'U+845B U+E0101 10' 'U+845B U+E0100 11' 'U+845B 10' | cmaptool write > table
  expect_table table 109  0 3  0 3 0 1C  0 5 0 3C  3 1 0 1C
  expect_listing 'U+845B 10' 'U+845B U+E0100 11' 'U+845B U+E0101 10' < table
  expect_pass < table
}

test_a_default_range_holds_256_bases() {
  default_run 256 | cmaptool write > one_range
  expect_table one_range 89  0 3  0 3 0 1C  0 5 0 3C  3 1 0 1C
  default_run 257 | cmaptool write > two_ranges
  expect_table two_ranges 93  0 3  0 3 0 1C  0 5 0 3C  3 1 0 1C
}

test_a_base_needs_no_drawing_and_no_format_12() {
  lines 'U+0041 36' 'U+20B9F U+E0100 7' 'U+0041 U+FE00 0' > given
  cmaptool write < given > table
  expect_table table 90  0 3  0 3 0 1C  0 5 0 3C  3 1 0 1C  $a_is_36  E 0 1E 0 1
  expect_listing 'U+0041 36' 'U+20B9F U+E0100 7' < table
  cmaptool write --full-range < given > full_range
  expect_table full_range 86  0 3  0 4 0 1C  0 5 0 38  3 A 0 1C
}

test_a_sequence_with_glyph_0_needs_no_subtable() {
  lines 'U+0041 36' 'U+0041 U+FE00 0' | cmaptool write > table
  expect_table table 52 $table_of_a
}

test_the_last_mongolian_selector_is_written() {
  echo 'U+1820 U+180F 5' | cmaptool write > table
  expect_table table 82  0 3  0 3 0 1C  0 5 0 34  3 1 0 1C
}

test_a_character_beyond_unicode_is_refused() {
  echo 'U+110000 1' | expect_refusal "U+110000 is beyond the end of Unicode" write
}

test_two_glyphs_for_a_character_are_refused() {
  lines 'U+41 1' 'U+41 2' | expect_refusal "U+0041 is assigned both glyph 1 and glyph 2" write
  lines 'U+0041 36' 'U+0041 37' |
    expect_refusal "U+0041 is assigned both glyph 36 and glyph 37" write --mac-roman
}

test_a_wrong_sequence_is_refused() {
  for option in "" --full-range; do
    lines 'U+845B U+E0100 11' 'U+845B U+E0100 0' |
      expect_refusal "U+845B U+E0100 is assigned both glyph 11 and glyph 0" write $option
    for sequence in 'U+0041 U+0301' 'U+1820 U+180E' 'U+0041 U+0000'; do
      echo "$sequence 5" |
        expect_refusal "$sequence doesn't end with a variation selector" write $option
    done
    echo 'U+110000 U+FE00 5' |
      expect_refusal "U+110000 U+FE00 has a base beyond the end of Unicode" write $option
  done
}

test_characters_are_judged_before_sequences_and_each_ones_range_before_conflicts() {
  lines 'U+0041 U+FE00 1' 'U+0041 U+FE00 2' 'U+110000 U+0301 5' \
    'U+0042 1' 'U+0042 2' 'U+110000 1' > given
  expect_refusal "U+110000 is beyond the end of Unicode" write < given
  head -n 5 given | expect_refusal "U+0042 is assigned both glyph 1 and glyph 2" write
  head -n 3 given | expect_refusal "U+110000 U+0301 doesn't end with a variation selector" write
  head -n 2 given | expect_refusal "U+0041 U+FE00 is assigned both glyph 1 and glyph 2" write
}
