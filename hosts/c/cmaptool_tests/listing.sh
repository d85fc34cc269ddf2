# How `list` warns of what it leaves out.

# make_subtables writes the files subtable1 to subtable5. Each has a file of the drawings that it
# gives, from drawings1 to drawings5.
make_subtables() (
  echo 'U+0041 36' | tee drawings1 > drawings4
  echo 'U+0041 99' > drawings2
  lines 'U+0041 36' 'U+0042 37' > drawings3
  lines 'U+0041 36' 'U+1F600 900' > drawings5
  for n in 1 2 3; do cmaptool write < drawings$n | tail -c +21 > subtable$n; done
  for n in 4 5; do cmaptool write --full-range < drawings$n | tail -c +21 > subtable$n; done
)

# expect_no_silent_loss PLATFORM ENCODING SUBTABLE... makes a table with a record for each three
# arguments. If listing it and writing that loses a drawing, there has to be a warning.
expect_no_silent_loss() (
  records="$*" directory="0 $(($# / 3))" offset=$((4 + 8 * $# / 3))
  : > body
  : > given
  while [ $# -gt 0 ]; do
    directory="$directory $1 $2 0 $(printf %X $((offset + $(wc -c < body))))"
    cat subtable$3 >> body
    cat drawings$3 >> given
    shift 3
  done

  { words $directory; cat body; } | cmaptool list > listed 2> warnings
  cmaptool write < listed | cmaptool list > kept
  if lost=$(grep -vxFf kept given) && [ ! -s warnings ]; then
    fail "with the records $records, nothing warned of losing $lost"
  fi
)

test_each_skipped_record_gets_a_warning_in_order_and_many_disagreements_get_one() {
  words 0 5  3 1 0 2C  1 0 0 0  0 7 0 0  1 0 0 0  0 3 0 4C \
    $a_is_36  4 20 0 4 4 1 0  5A FFFF 0 41 FFFF 0 1 0 0 |
    expect 0 "U+0041 36" "cmaptool: (1, 0) isn't listed
cmaptool: (0, 7) isn't listed
cmaptool: (1, 0) isn't listed
$disagree" list
}

test_no_drawing_of_two_subtables_is_lost_without_a_warning() {
  make_subtables
  for first in 1 2 3 4 5; do
    for second in 1 2 3 4 5; do
      for encoding in "0 0" "0 4" "0 6" "0 7" "1 0" "2 1" "3 0" "3 2" "3 A"; do
        expect_no_silent_loss $encoding $first  3 1 $second
      done
    done
  done
}

test_no_drawing_of_three_subtables_is_lost_without_a_warning() {
  make_subtables
  for first in 1 2 3 4 5; do
    for second in 1 2 3 4 5; do
      for third in 1 2 3 4 5; do expect_no_silent_loss 0 3 $first  3 1 $second  3 A $third; done
    done
  done
}

test_characters_under_0_5_are_refused_and_not_lost() {
  make_subtables
  for first in subtable?; do
    for second in subtable?; do
      words 0 2  0 5 0 14  3 1 0 $(printf %X $((20 + $(wc -c < $first)))) | cat - $first $second |
        expect_refusal "at byte 20: $not_format14" list
    done
  done
}
