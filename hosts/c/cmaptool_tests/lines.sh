# How `write` reads its lines, and which it refuses.

# bad_line NUMBER prints the reason for refusing that line.
bad_line() { echo "line $1 isn't a character and a glyph from 0 to 65535"; }

test_lines_may_be_unsorted_or_empty_and_end_in_crlf_or_nothing() {
  printf 'U+0042 4\r\n\nU+1F600 9\nU+0041 3' | cmaptool write > table
  expect_listing 'U+0041 3' 'U+0042 4' 'U+1F600 9' < table
}

test_tabs_and_spaces_may_surround_the_fields_or_fill_a_line() {
  printf '\t U+0041\t36\t\r\n \t\r\n' | cmaptool write > table
  expect_table table 52 $table_of_a
}

test_digits_may_be_in_lower_case_and_have_any_leading_zeros() {
  echo 'U+41 36' | cmaptool write | expect_listing 'U+0041 36'
  echo 'U+000000041 36' | cmaptool write | expect_listing 'U+0041 36'
  echo 'U+00e9 5' | cmaptool write | expect_listing 'U+00E9 5'
}

test_a_bad_line_for_a_character_is_refused() {
  for line in 'U+41 65536' 'U+100000041 1' 'U+41 -1' 'U+41' 'U+41 1 2' 'A 1' 'U+41 1\0'; do
    printf "U+40 1\n$line\n" | expect_refusal "$(bad_line 2)" write
  done
}

test_a_bad_line_for_a_sequence_is_refused() {
  for line in 'U+41 U+FE00' 'U+41 U+FE00 65536' 'U+41 U+10000FE00 1' 'U+100000041 U+FE00 1' \
    'U+41U+FE00 1' 'U+41 U+ 1' 'U+41 U+FE00 U+FE01 1' 'U+41 U+FE00\n1'; do
    printf "U+40 1\n$line\n" | expect_refusal "$(bad_line 2)" write
  done
}

test_0x_before_the_digits_is_refused() {
  echo 'U+0x41 3' | expect_refusal "$(bad_line 1)" write
  echo 'U+0X41 3' | expect_refusal "$(bad_line 1)" write
  lines 'U+0041 36' 'U+0041 U+0xFE00 7' | expect_refusal "$(bad_line 2)" write
}

test_a_small_u_is_refused_and_empty_lines_are_counted() {
  printf '\n\nu+0041 36' | expect_refusal "$(bad_line 3)" write
}

test_a_byte_order_mark_is_refused() {
  { bytes EF BB BF; echo 'U+0041 36'; } | expect_refusal "$(bad_line 1)" write
}

# This puts each printable character at each place in two good lines. No number grows too large for
# its field.
test_a_mistyped_line_is_bad_exactly_when_it_loses_its_form() {
  awk 'BEGIN {
    split("U+041 03,U+041 U+0FE00 07", good, ",")
    for (n in good) for (at = 0; at <= length(good[n]); at++) for (code = 32; code < 127; code++) {
      printf "%s%c%s\n", substr(good[n], 1, at), code, substr(good[n], at + 1)
    }
  }' > mistyped

  refusal="cmaptool: $(bad_line 1)"
  while IFS= read -r line; do
    lines "$line" | cmaptool write > table 2> errors || {
      read -r error < errors
      [ "$error" != "$refusal" ] || lines "$line"
    }
  done < mistyped > refused
  grep -Ev '^ *(U\+[0-9A-Fa-f]+ +){1,2}[0-9]+ *$' mistyped | diff - refused
}
