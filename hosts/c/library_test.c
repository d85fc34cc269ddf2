// Tests the library through its C interface.
#include <pthread.h>
#include <string.h>

#include "cmap.h"
#include "expect.h"

static void test_full_range_bytes(void) {
  const cmap_Assignment smile = {.character = 0x1F600, .glyph = 9};
  const uint8_t group[] = {0, 1, 0xF6, 0, 0, 1, 0xF6, 0, 0, 0, 0, 9};

  cmap_U8ListOrWriteError table = cmap_write_full_range((cmap_AssignmentSlice){&smile, 1});
  EXPECT(table.kind == cmap_U8ListOrWriteError_ok);
  EXPECT(table.ok.size == 48 && memcmp(table.ok.data + 36, group, sizeof group) == 0);
  cmap_drop_U8List(&table.ok);
}

static void test_conflict(void) {
  const cmap_Assignment twice[] = {{.character = 'A', .glyph = 1}, {.character = 'A', .glyph = 2}};

  cmap_U8ListOrWriteError table = cmap_write_full_range((cmap_AssignmentSlice){twice, 2});
  EXPECT(table.kind == cmap_U8ListOrWriteError_failed);
  EXPECT(table.failed.kind == cmap_WriteError_conflict);
  EXPECT(table.failed.conflict.character == 'A' && table.failed.conflict.second_glyph == 2);
}

static void test_sequences(void) {
  const cmap_Assignment own = {.character = 0x845B, .glyph = 10};
  const cmap_Sequence given[] = {{.base = 0x845B, .selector = 0xE0101, .glyph = 10},
                                 {.base = 0x845B, .selector = 0xE0100, .glyph = 11},
                                 {.base = 0x845B, .selector = 0xE0100, .glyph = 0}};
  cmap_AssignmentSlice assignments = {&own, 1};

  cmap_U8ListOrWriteError table = cmap_write_with_sequences(assignments, (cmap_SequenceSlice){given, 2});
  EXPECT(table.kind == cmap_U8ListOrWriteError_ok && table.ok.size == 109);
  cmap_CharacterMapOrReadError map = cmap_CharacterMap_read((cmap_Bytes){table.ok.data, table.ok.size});
  EXPECT(map.kind == cmap_CharacterMapOrReadError_ok);

  // The map keeps no pointer into the table.
  memset(table.ok.data, 0, table.ok.size);
  cmap_drop_U8List(&table.ok);
  EXPECT(cmap_CharacterMap_sequence_glyph(&map.ok, 0x845B, 0xE0100) == 11);
  EXPECT(cmap_CharacterMap_sequence_glyph(&map.ok, 0x845B, 0xE0101) == 10);
  EXPECT(cmap_CharacterMap_sequence_glyph(&map.ok, 0x845B, 0xE0102) == 0);
  cmap_SequenceList listed = cmap_CharacterMap_sequences(&map.ok);
  EXPECT(listed.size == 2 && listed.data[0].selector == 0xE0100 && listed.data[0].glyph == 11);
  cmap_drop_SequenceList(&listed);
  cmap_drop_CharacterMap(&map.ok);

  table = cmap_write_full_range_with_sequences(assignments, (cmap_SequenceSlice){given, 3});
  EXPECT(table.kind == cmap_U8ListOrWriteError_failed);
  EXPECT(table.failed.kind == cmap_WriteError_sequence_conflict);
  EXPECT(table.failed.sequence_conflict.selector == 0xE0100);
}

static void test_mac_roman(void) {
  const cmap_Assignment given[] = {{.character = 'A', .glyph = 36}, {.character = 'C', .glyph = 38}};
  const uint8_t subtable[] = {0, 6, 0, 16, 0, 0, 0, 'A', 0, 3, 0, 36, 0, 0, 0, 38};
  cmap_AssignmentSlice assignments = {given, 2};
  cmap_SequenceSlice none = {NULL, 0};

  cmap_U8ListOrWriteError table =
      cmap_write_with_options(assignments, none, &(cmap_Options){.has_mac_roman = true});
  EXPECT(table.kind == cmap_U8ListOrWriteError_ok);
  EXPECT(table.ok.size == 82 && memcmp(table.ok.data + 66, subtable, sizeof subtable) == 0);
  cmap_drop_U8List(&table.ok);

  table = cmap_write_with_options(assignments, none, &(cmap_Options){0});
  EXPECT(table.kind == cmap_U8ListOrWriteError_ok && table.ok.size == 58);
  cmap_drop_U8List(&table.ok);
}

// Frees both tables.
static void expect_same_table(cmap_U8ListOrWriteError a, cmap_U8ListOrWriteError b, size_t size) {
  EXPECT(a.kind == cmap_U8ListOrWriteError_ok && b.kind == cmap_U8ListOrWriteError_ok);
  EXPECT(a.ok.size == size && b.ok.size == size && memcmp(a.ok.data, b.ok.data, size) == 0);
  cmap_drop_U8List(&a.ok);
  cmap_drop_U8List(&b.ok);
}

static void test_each_writer_matches_its_options(void) {
  const cmap_Assignment given[] = {{'A', 36}, {0x1F600, 900}};
  const cmap_Sequence sequence = {.base = 'A', .selector = 0xFE00, .glyph = 7};
  cmap_AssignmentSlice assignments = {given, 2};
  cmap_SequenceSlice one = {&sequence, 1}, none = {NULL, 0};
  const cmap_Options usual = {0}, full_range = {.is_full_range = true};

  expect_same_table(cmap_write(assignments),
                    cmap_write_with_options(assignments, none, &usual), 108);
  expect_same_table(cmap_write_full_range(assignments),
                    cmap_write_with_options(assignments, none, &full_range), 60);
  expect_same_table(cmap_write_with_sequences(assignments, one),
                    cmap_write_with_options(assignments, one, &usual), 146);
  expect_same_table(cmap_write_full_range_with_sequences(assignments, one),
                    cmap_write_with_options(assignments, one, &full_range), 98);
}

// Callers may have stored these numbers, so new cases go after the old ones.
static void test_old_numbers(void) {
  EXPECT(cmap_WriteError_overflow == 2);
  EXPECT(cmap_Reason_array_inside_lists == 10);
  EXPECT(cmap_FlawKind_wrong_hints == 4);
  EXPECT(cmap_FlawKind_base_without_drawing == 6);
}

static void test_overflow(void) {
  enum { MOST_SCATTERED = 32751 };
  static cmap_Assignment scattered[MOST_SCATTERED + 1];
  for (int i = 0; i <= MOST_SCATTERED; i++) scattered[i] = (cmap_Assignment){0x4E00 + i, 40000 - i};

  cmap_U8ListOrWriteError table = cmap_write((cmap_AssignmentSlice){scattered, MOST_SCATTERED});
  EXPECT(table.kind == cmap_U8ListOrWriteError_ok && table.ok.size == 20 + 65534);
  cmap_drop_U8List(&table.ok);

  table = cmap_write((cmap_AssignmentSlice){scattered, MOST_SCATTERED + 1});
  EXPECT(table.kind == cmap_U8ListOrWriteError_failed);
  EXPECT(table.failed.kind == cmap_WriteError_overflow && table.failed.overflow == 65536);
}

static void test_null_is_empty(void) {
  cmap_U8ListOrWriteError table = cmap_write((cmap_AssignmentSlice){NULL, 0});
  EXPECT(table.kind == cmap_U8ListOrWriteError_ok && table.ok.size == 44);
  cmap_drop_U8List(&table.ok);

  cmap_CharacterMapOrReadError map = cmap_CharacterMap_read((cmap_Bytes){NULL, 0});
  EXPECT(map.kind == cmap_CharacterMapOrReadError_failed);
  EXPECT(map.failed.reason == cmap_Reason_truncated);
}

static uint8_t *put_be32(uint8_t *at, uint32_t number) {
  for (int shift = 24; shift >= 0; shift -= 8) *at++ = (uint8_t)(number >> shift);
  return at;
}

// The longest report comes from seven subtables, of which only the main one has any characters.
static void test_longest_report(void) {
  const uint32_t encodings[] = {0, 1, 2, 3, 4, 0x30001, 0x3000A};
  uint8_t table[1024], *at = put_be32(table, 7);
  for (int i = 0; i < 7; i++) at = put_be32(put_be32(at, encodings[i]), 60 + 16 * i);
  for (int i = 0; i < 7; i++) {
    uint32_t group_count = i == 6 ? 34 : 0;
    at = put_be32(put_be32(at, 12 << 16), 16 + 12 * group_count);
    at = put_be32(put_be32(at, 0), group_count);
  }
  for (uint32_t first = 0; first < 0x110000; first += 0x8000) {
    at = put_be32(put_be32(put_be32(at, first), first + 0x7FFF), 1);
  }

  cmap_CharacterMapOrReadError map = cmap_CharacterMap_read((cmap_Bytes){table, at - table});
  EXPECT(map.kind == cmap_CharacterMapOrReadError_ok);
  cmap_DisagreementList found = cmap_CharacterMap_disagreements(&map.ok);
  EXPECT(found.size == 6 * 0x110000);
  cmap_drop_DisagreementList(&found);
  cmap_drop_CharacterMap(&map.ok);
}

// Every record is ISO's and out of order, but for the first, whose subtable has no segments. The rest
// lead to the 14 of (2, 14), and the offset after that is taken for a length that's too long.
static void test_most_flaws(void) {
  enum { RECORD_COUNT = 0xFFFF, SUBTABLE_AT = 4 + 8 * RECORD_COUNT };
  enum { FOURTEEN_AT = 6 + 8 * (0x10000 - 14) };
  static uint8_t table[SUBTABLE_AT + 16];
  uint8_t *at = put_be32(put_be32(put_be32(table, RECORD_COUNT), 0x30001), SUBTABLE_AT);
  for (int i = 1; i < RECORD_COUNT; i++) at = put_be32(put_be32(at, 0x30000 - i), FOURTEEN_AT);
  put_be32(at, 4 << 16 | 16);

  cmap_CharacterMapOrReadError map = cmap_CharacterMap_read((cmap_Bytes){table, sizeof table});
  EXPECT(map.kind == cmap_CharacterMapOrReadError_ok);
  cmap_FlawSlice flaws = cmap_CharacterMap_flaws(&map.ok);
  EXPECT(flaws.size == 4 * (RECORD_COUNT - 1) + 1);
  const cmap_Flaw *flaw = flaws.data;
  for (int offset = 12; offset < SUBTABLE_AT; offset += 8, flaw += 4) {
    EXPECT(flaw[0].kind == cmap_FlawKind_unsorted_record && flaw[0].offset == offset);
    EXPECT(flaw[1].kind == cmap_FlawKind_rival_encoding && flaw[1].offset == offset);
    EXPECT(flaw[2].kind == cmap_FlawKind_subtable_past_end && flaw[2].offset == offset);
    EXPECT(flaw[3].kind == cmap_FlawKind_subtable_inside_records && flaw[3].offset == offset);
  }
  EXPECT(flaw->kind == cmap_FlawKind_no_last_segment && flaw->offset == SUBTABLE_AT);
  cmap_drop_CharacterMap(&map.ok);
}

static void *look_up_repeatedly(void *map) {
  for (int i = 0; i < 100; i++) {
    cmap_DisagreementList found = cmap_CharacterMap_disagreements(map);
    EXPECT(found.size == 0 && cmap_CharacterMap_glyph(map, 0x1F600) == 9);
    EXPECT(cmap_CharacterMap_flaws(map).size == 0);
    cmap_SequenceList sequences = cmap_CharacterMap_sequences(map);
    EXPECT(sequences.size == 1 && cmap_CharacterMap_sequence_glyph(map, 0x1F600, 0xFE0F) == 9);
    cmap_drop_SequenceList(&sequences);
    cmap_drop_DisagreementList(&found);
  }
  return NULL;
}

static void test_threads_share_a_map_that_outlives_its_table(void) {
  const cmap_Assignment smile = {.character = 0x1F600, .glyph = 9};
  const cmap_Sequence picture = {.base = 0x1F600, .selector = 0xFE0F, .glyph = 9};
  cmap_U8ListOrWriteError table =
      cmap_write_with_sequences((cmap_AssignmentSlice){&smile, 1}, (cmap_SequenceSlice){&picture, 1});
  EXPECT(table.kind == cmap_U8ListOrWriteError_ok);
  cmap_CharacterMapOrReadError map = cmap_CharacterMap_read((cmap_Bytes){table.ok.data, table.ok.size});
  EXPECT(map.kind == cmap_CharacterMapOrReadError_ok);
  cmap_drop_U8List(&table.ok);

  pthread_t threads[4];
  for (int i = 0; i < 4; i++) EXPECT(!pthread_create(&threads[i], NULL, look_up_repeatedly, &map.ok));
  for (int i = 0; i < 4; i++) EXPECT(!pthread_join(threads[i], NULL));
  cmap_drop_CharacterMap(&map.ok);
}

int main(void) {
  test_full_range_bytes();
  test_conflict();
  test_sequences();
  test_mac_roman();
  test_each_writer_matches_its_options();
  test_old_numbers();
  test_overflow();
  test_null_is_empty();
  test_longest_report();
  test_most_flaws();
  test_threads_share_a_map_that_outlives_its_table();
}
