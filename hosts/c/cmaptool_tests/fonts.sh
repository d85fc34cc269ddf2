# How `check` and `list` find the `cmap` table in a whole font.

no_cmap="the font has no complete cmap table"
two_cmaps="the font has more than one cmap table"

# entry NAME prints an entry for the directory of the font that `font_with` prints.
entry() {
  case $1 in
    cmap_36) words 636D 6170 0 0 0 4C 0 34 ;;
    cmap_99) words 636D 6170 0 0 0 80 0 34 ;;
    cmap_cut) words 636D 6170 0 0 0 80 0 35 ;;
    not_cmap) words 6865 6164 0 0 0 4C 0 34 ;;
  esac
}

# font_with NAME... prints a font of 180 bytes, with cmap tables at bytes 76 and 128. There's room
# for four entries, and those after the named ones aren't in the directory's count.
font_with() (
  words 1 0 $# 0 0 0
  set -- "$@" cmap_36 cmap_36 cmap_36 cmap_36
  for name in "$1" "$2" "$3" "$4"; do entry "$name"; done
  words $table_of_a  0 2  0 3 0 14  3 1 0 14  $a_is_99
)

# font_with_a_cut_entry TAG prints a font with six entries. The first is a cmap's, and its table lies
# among the next four. The last is a cmap's too, but lacks its last byte.
font_with_a_cut_entry() {
  printf %s "$1"
  words 6 0 0 0  636D 6170 0 0 0 1C 0 34  $table_of_a  0 0 0 0 0 0  636D 6170 0 0 0 0 0
  bytes 00
}

test_a_fonts_table_is_read_if_all_of_it_is_there() {
  lines 'U+0041 3' 'U+0042 4' 'U+1F600 9' | cmaptool write > table
  { printf 'OTTO\0\1\0\0\0\0\0\0cmap\0\0\0\0\0\0\0\34\0\0\0\154'; cat table; } > font
  expect_pass < font
  head -c 100 font | expect_refusal "$no_cmap" check
}

# FreeType uses the first, and HarfBuzz the second.
test_a_font_with_two_cmap_tables_is_refused_even_if_they_are_alike() {
  for second in "$a_is_99" "$a_is_36"; do
    words 1 0 2 0 0 0  636D 6170 0 0 0 2C 0 34  636D 6170 0 0 0 60 0 34 \
      $table_of_a  0 2  0 3 0 14  3 1 0 14  $second > font
    expect_unreadable "$two_cmaps" font
  done
}

test_a_font_is_read_exactly_when_one_entry_is_a_cmap_and_that_is_complete() {
  entries="cmap_36 cmap_99 cmap_cut not_cmap"
  for first in "" $entries; do
    for second in "" $entries; do
      for third in "" $entries; do
        font_with $first $second $third > font
        case $(echo $(lines $first $second $third | sed -n 's/cmap_//p')) in
          36) expect_listing 'U+0041 36' < font ;;
          99) expect_listing 'U+0041 99' < font ;;
          "" | cut) expect_refusal "$no_cmap" list < font ;;
          *) expect_unreadable "$two_cmaps" font ;;
        esac
      done
    done
  done
}

test_an_entry_that_the_files_end_cuts_short_does_not_count() {
  font_with_a_cut_entry true | expect_listing 'U+0041 36'
  { font_with_a_cut_entry true; bytes 00; } | expect_refusal "$two_cmaps" list
}

test_a_collection_or_a_woff_file_is_taken_for_a_table() {
  for tag in ttcf wOFF wOF2; do
    font_with_a_cut_entry $tag | expect_refusal "at byte 0: the table's version isn't 0" list
  done
}
