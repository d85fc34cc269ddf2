# How the tool is started.

# expect_output_to_fail COMMAND runs the tool with its standard output closed.
expect_output_to_fail() (
  status=0
  cmaptool "$1" >&- 2> errors || status=$?
  expect_equal "2, [cmaptool: couldn't write the output]" "$status, [$(cat errors)]"
)

test_wrong_arguments_get_the_usage() {
  usage="usage: cmaptool write [--full-range] [--mac-roman] < ASSIGNMENTS > TABLE
       cmaptool list < FONT_OR_TABLE
       cmaptool check < FONT_OR_TABLE
Each line of ASSIGNMENTS has a character and a glyph, as in: U+0041 36
A variation sequence has a selector after its base, as in: U+845B U+E0100 11"
  for arguments in "list --mac-roman" "check --mac-roman" "" "--mac-roman write" "write --mac" \
    "write --mac-roman --mac-roman" "write --full-range --full-range"; do
    words $table_of_a | expect 2 "" "$usage" $arguments
  done
}

test_a_closed_output_is_reported() {
  echo 'U+0041 36' > given
  words $table_of_a > table
  expect_output_to_fail write < given
  expect_output_to_fail list < table
  expect_output_to_fail check < table
}
