// Has FreeType read the tables that the library writes, since our own reader would share any
// misreading of OpenType. It also compares the library's reading with FreeType's, on tables laid
// out as other writers do, on damaged ones, and on each font file among its arguments, whose table
// it then rebuilds. HarfBuzz, if it's installed, gives a second opinion on sequences, and on tables
// that pass a check.
#include <dlfcn.h>
#include <ft2build.h>
#include FT_FREETYPE_H

#include "expect.h"
#include "font_file.h"

enum { CHARACTER_COUNT = 0x110000 };

static FT_Library freetype;

// This is loaded by name, since it's often installed without its headers.
static void *harfbuzz;

// A font file in memory, and FreeType's reading of it.
typedef struct {
  cmap_Bytes file;
  FT_Face face;
} Font;

static void store_be16(uint8_t *at, uint16_t number) {
  at[0] = (uint8_t)(number >> 8);
  at[1] = (uint8_t)number;
}

static void store_be32(uint8_t *at, uint32_t number) {
  for (int i = 0; i < 4; i++) at[i] = (uint8_t)(number >> (24 - 8 * i));
}

// Wraps a table in the least that FreeType takes for a font, and opens that. It has 65,535
// empty glyphs.
static Font open_font(cmap_Bytes table) {
  // Each table gets as much room as `loca` needs, since FreeType counts the glyphs by its size.
  enum { TABLE_COUNT = 7, SLOT = 1 << 17, HEAD = SLOT, MAXP = 2 * SLOT, CMAP = TABLE_COUNT * SLOT };
  const char *tags[TABLE_COUNT] = {"head", "maxp", "hhea", "hmtx", "loca", "glyf", "cmap"};
  size_t size = CMAP + table.size;
  uint8_t *file = calloc(size, 1);
  EXPECT(file);

  store_be32(file, 0x10000);
  file[5] = TABLE_COUNT;
  for (int i = 0; i < TABLE_COUNT; i++) {
    uint8_t *record = file + 12 + 16 * i;
    memcpy(record, tags[i], 4);
    store_be32(record + 8, SLOT * (i + 1));
    store_be32(record + 12, i == TABLE_COUNT - 1 ? table.size : SLOT);
  }
  file[HEAD + 18] = 4;                      // 1,024 units to the em.
  store_be32(file + MAXP + 4, 0xFFFF0000);  // The number of glyphs.
  memcpy(file + CMAP, table.data, table.size);

  Font font = {.file = {file, size}};
  EXPECT(FT_New_Memory_Face(freetype, file, size, 0, &font.face) == 0);
  return font;
}

static void close_font(Font font) {
  FT_Done_Face(font.face);
  free((void *)font.file.data);
}

// Returns a glyph for each character, all 0 so far. The caller frees it.
static uint16_t *new_glyphs(void) {
  uint16_t *glyphs = calloc(CHARACTER_COUNT, sizeof *glyphs);
  EXPECT(glyphs);
  return glyphs;
}

// FreeType drops a subtable that it finds invalid, so this counts them too.
static void expect_exact(cmap_U8ListOrWriteError table, const uint16_t *glyphs) {
  EXPECT(table.kind == cmap_U8ListOrWriteError_ok);
  Font font = open_font((cmap_Bytes){table.ok.data, table.ok.size});
  FT_Face face = font.face;
  EXPECT(face->num_glyphs == 0xFFFF);
  EXPECT(face->num_charmaps == table.ok.data[3]);

  for (int i = 0; i < face->num_charmaps; i++) {
    EXPECT(FT_Set_Charmap(face, face->charmaps[i]) == 0);
    int encoding = face->charmaps[i]->encoding_id;
    bool must_have_all = encoding == 4 || encoding == 10 || face->num_charmaps == 2;
    for (uint32_t character = 0; character < (must_have_all ? CHARACTER_COUNT : 0x10000); character++) {
      EXPECT(FT_Get_Char_Index(face, character) == glyphs[character]);
    }
  }

  close_font(font);
  cmap_drop_U8List(&table.ok);
}

// Writes each character's glyph in both ways, and wants FreeType to find just those.
static void expect_written_exactly(const uint16_t *glyphs) {
  static cmap_Assignment assignments[CHARACTER_COUNT];
  size_t count = 0;
  for (uint32_t character = CHARACTER_COUNT; character-- > 0;) {
    if (glyphs[character]) assignments[count++] = (cmap_Assignment){character, glyphs[character]};
  }
  expect_exact(cmap_write((cmap_AssignmentSlice){assignments, count}), glyphs);
  expect_exact(cmap_write_full_range((cmap_AssignmentSlice){assignments, count}), glyphs);
}

// Fills a range of characters with short gaps, runs and scattered glyphs.
static void fill_randomly(uint16_t *glyphs, uint32_t start, uint32_t end) {
  while (start < end) {
    int kind = rand() % 3, first = 1 + rand() % 65000;
    for (int i = 0, length = 1 + rand() % 12; i < length && start < end; i++) {
      glyphs[start++] = kind == 0 ? 0 : kind == 1 ? first + i : 1 + rand() % 65534;
    }
  }
}

static void test_writing_nothing(void) {
  uint16_t *glyphs = new_glyphs();
  expect_written_exactly(glyphs);
  free(glyphs);
}

static void test_writing(unsigned seed) {
  srand(seed);
  uint16_t *glyphs = new_glyphs();
  fill_randomly(glyphs, 0, 1500 * seed);
  fill_randomly(glyphs, 0xFF00, seed % 2 ? 0x10000 : 0x10100);
  if (seed % 4 == 0) fill_randomly(glyphs, CHARACTER_COUNT - 100, CHARACTER_COUNT);
  expect_written_exactly(glyphs);
  free(glyphs);
}

static void expect_same_reading(FT_Face face, cmap_Bytes table) {
  cmap_CharacterMapOrReadError map = cmap_CharacterMap_read(table);
  EXPECT(map.kind == cmap_CharacterMapOrReadError_ok);
  for (uint32_t character = 0; character < CHARACTER_COUNT; character++) {
    EXPECT(cmap_CharacterMap_glyph(&map.ok, character) == FT_Get_Char_Index(face, character));
  }
  cmap_drop_CharacterMap(&map.ok);
}

// Our writer never shares an array or adds a delta to one, so this makes a format 4 subtable that
// does both. Its hints are left as 0. No glyph comes to 65,535, which no font can have.
static void test_shared_arrays(int segment_count) {
  enum { AT = 12, POOL_SIZE = 200, LONGEST = 4, BASE = 30000 };
  int list_size = 2 * segment_count, length = 16 + 4 * list_size + 2 * POOL_SIZE;
  uint8_t *table = calloc(AT + length, 1);
  EXPECT(table && length <= 0xFFFF);
  memcpy(table, "\0\0\0\1\0\3\0\1\0\0\0\14\0\4", AT + 2);  // One record, for (3, 1).
  store_be16(table + AT + 2, length);
  store_be16(table + AT + 6, list_size);

  uint8_t *ends = table + AT + 14, *starts = ends + list_size + 2, *deltas = starts + list_size;
  uint8_t *distances = deltas + list_size, *pool = distances + list_size;
  for (int i = 0; i < POOL_SIZE; i++) store_be16(pool + 2 * i, rand() % 4 ? BASE + i : 0);
  for (int at = 0, next = 0; at < list_size; at += 2) {
    bool is_last = at == list_size - 2, is_array = !is_last && rand() % 3;
    int start = is_last ? 0xFFFF : next + rand() % 4;
    next = start + 1 + (is_last ? 0 : rand() % LONGEST);
    store_be16(starts + at, start);
    store_be16(ends + at, next - 1);
    store_be16(deltas + at, rand() % 60000 - (is_array ? BASE : start));
    uint8_t *array = pool + 2 * (rand() % (POOL_SIZE - LONGEST + 1));
    if (is_array) store_be16(distances + at, array - (distances + at));
  }

  cmap_Bytes bytes = {table, AT + length};
  Font font = open_font(bytes);
  EXPECT(font.face->charmap);
  expect_same_reading(font.face, bytes);
  close_font(font);
  free(table);
}

// Returns whether the library reads the table. If so, FreeType has to keep it, and read it the same.
static bool expect_refusal_or_same_reading(cmap_Bytes table) {
  cmap_CharacterMapOrReadError map = cmap_CharacterMap_read(table);
  if (map.kind != cmap_CharacterMapOrReadError_ok) return false;

  Font font = open_font(table);
  EXPECT(font.face->charmap);
  for (uint32_t character = 0; character <= 0xFFFF; character++) {
    // FreeType hides glyph 65,535, which no font can have.
    uint16_t glyph = cmap_CharacterMap_glyph(&map.ok, character);
    EXPECT(FT_Get_Char_Index(font.face, character) == (glyph == 0xFFFF ? 0 : glyph));
  }

  close_font(font);
  cmap_drop_CharacterMap(&map.ok);
  return true;
}

// Changes each word of a subtable in turn, to the numbers near it and those near 0.
static void test_damage(cmap_U8ListOrWriteError (*write)(cmap_AssignmentSlice)) {
  enum { SUBTABLE_AT = 20, REACH = 12 };
  const cmap_Assignment two_arrays_and_a_run[] = {
      {'A', 9}, {'B', 7}, {'C', 5}, {'P', 20}, {'Q', 21}, {'a', 8}, {'b', 6}, {'c', 4},
  };
  cmap_U8ListOrWriteError table = write((cmap_AssignmentSlice){two_arrays_and_a_run, 8});
  EXPECT(table.kind == cmap_U8ListOrWriteError_ok);

  cmap_Bytes bytes = {table.ok.data, table.ok.size};
  for (size_t at = SUBTABLE_AT; at < bytes.size; at += 2) {
    uint8_t *word = table.ok.data + at;
    int original = word[0] << 8 | word[1];
    for (int step = -REACH; step <= REACH; step++) {
      store_be16(word, step);
      expect_refusal_or_same_reading(bytes);
      store_be16(word, original + step);
      EXPECT(expect_refusal_or_same_reading(bytes) || step != 0);
    }
    store_be16(word, original);
  }
  cmap_drop_U8List(&table.ok);
}

static void *new_harfbuzz_font(cmap_Bytes file) {
  enum { READ_ONLY = 1 };
  void *(*new_blob)(const void *, unsigned, int, void *, void *) = dlsym(harfbuzz, "hb_blob_create");
  void *(*new_face)(void *, unsigned) = dlsym(harfbuzz, "hb_face_create");
  void *(*new_font)(void *) = dlsym(harfbuzz, "hb_font_create");
  void (*drop_face)(void *) = dlsym(harfbuzz, "hb_face_destroy");
  void (*drop_blob)(void *) = dlsym(harfbuzz, "hb_blob_destroy");

  void *blob = new_blob(file.data, file.size, READ_ONLY, NULL, NULL);
  void *face = new_face(blob, 0), *font = new_font(face);
  drop_face(face);
  drop_blob(blob);
  return font;
}

static void drop_harfbuzz_font(void *font) {
  void (*drop_font)(void *) = dlsym(harfbuzz, "hb_font_destroy");
  drop_font(font);
}

static uint32_t harfbuzz_glyph(cmap_Bytes file, uint32_t character) {
  int (*look_up)(void *, uint32_t, uint32_t *) = dlsym(harfbuzz, "hb_font_get_nominal_glyph");
  void *font = new_harfbuzz_font(file);
  uint32_t glyph = 0;
  look_up(font, character, &glyph);
  drop_harfbuzz_font(font);
  return glyph;
}

// Wants each of these sequences to have its glyph, which may be 0, in FreeType and in HarfBuzz.
static void expect_sequences(cmap_Bytes table, cmap_SequenceSlice wanted) {
  Font font = open_font(table);
  EXPECT(font.face->num_charmaps == table.data[3]);
  for (const cmap_Sequence *each = wanted.data; each < wanted.data + wanted.size; each++) {
    EXPECT(FT_Face_GetCharVariantIndex(font.face, each->base, each->selector) == each->glyph);
  }

  if (harfbuzz) {
    int (*look_up)(void *, uint32_t, uint32_t, uint32_t *) =
        dlsym(harfbuzz, "hb_font_get_variation_glyph");
    void *harfbuzz_font = new_harfbuzz_font(font.file);
    for (const cmap_Sequence *each = wanted.data; each < wanted.data + wanted.size; each++) {
      uint32_t glyph = 0;
      look_up(harfbuzz_font, each->base, each->selector, &glyph);
      EXPECT(glyph == each->glyph);
    }
    drop_harfbuzz_font(harfbuzz_font);
  }
  close_font(font);
}

static void expect_written_sequences(cmap_AssignmentSlice assignments, cmap_SequenceSlice sequences) {
  cmap_U8ListOrWriteError tables[] = {cmap_write_with_sequences(assignments, sequences),
                                      cmap_write_full_range_with_sequences(assignments, sequences)};
  for (int i = 0; i < 2; i++) {
    EXPECT(tables[i].kind == cmap_U8ListOrWriteError_ok);
    expect_sequences((cmap_Bytes){tables[i].ok.data, tables[i].ok.size}, sequences);
    cmap_drop_U8List(&tables[i].ok);
  }
}

static void test_a_name_with_two_forms(void) {
  const cmap_Assignment own = {0x845B, 10};
  const cmap_Sequence forms[] = {{0x845B, 0xE0101, 10}, {0x845B, 0xE0100, 11}, {0x845B, 0xE0102, 0}};
  expect_written_sequences((cmap_AssignmentSlice){&own, 1}, (cmap_SequenceSlice){forms, 3});
}

// Gives each selector stretches of default, explicit and missing sequences, from the base `first`.
static void test_random_sequences(uint32_t first) {
  enum { BASE_COUNT = 2000, SELECTOR_COUNT = 7 };
  const uint32_t selectors[SELECTOR_COUNT] = {0xE01EF, 0x180B, 0x180F, 0xFE00, 0xFE0E, 0xFE0F, 0xE0100};
  static cmap_Assignment assignments[BASE_COUNT];
  static cmap_Sequence sequences[SELECTOR_COUNT * BASE_COUNT];
  for (int i = 0; i < BASE_COUNT; i++) {
    assignments[i] = (cmap_Assignment){first + i, rand() % 400 ? 1 + rand() % 65534 : 0};
  }

  for (int i = 0, kind = 0, left = 0; i < SELECTOR_COUNT * BASE_COUNT; i++, left--) {
    if (left == 0) {
      kind = rand() % 3;
      left = 1 + rand() % (rand() % 8 ? 4 : 700);
    }
    cmap_Assignment own = assignments[i % BASE_COUNT];
    uint16_t glyph = kind == 0 ? 0 : kind == 1 ? own.glyph : 1 + rand() % 65534;
    sequences[i] = (cmap_Sequence){own.character, selectors[i / BASE_COUNT], glyph};
  }
  expect_written_sequences((cmap_AssignmentSlice){assignments, BASE_COUNT},
                           (cmap_SequenceSlice){sequences, SELECTOR_COUNT * BASE_COUNT});
}

// Gives each byte of a format 14 subtable every value in turn. If the library still reads the
// table, other software has to keep the subtable, and read it the same.
static void test_damaged_sequences(void) {
  enum { SUBTABLE_AT = 60, BASE_COUNT = 256, SELECTOR_COUNT = 4 };
  const cmap_Assignment own[] = {{1, 1}, {2, 2}, {3, 3}, {4, 4}, {5, 5}};
  const cmap_Sequence given[] = {{1, 0xFE00, 1}, {2, 0xFE00, 2}, {3, 0xFE00, 9}, {5, 0xFE00, 5},
                                 {7, 0xFE00, 8}, {4, 0xFE02, 4}, {6, 0xFE02, 7}};
  cmap_U8ListOrWriteError table =
      cmap_write_with_sequences((cmap_AssignmentSlice){own, 5}, (cmap_SequenceSlice){given, 7});
  EXPECT(table.kind == cmap_U8ListOrWriteError_ok && table.ok.data[SUBTABLE_AT + 1] == 14);

  cmap_Bytes bytes = {table.ok.data, table.ok.size};
  for (size_t at = SUBTABLE_AT; at < bytes.size; at++) {
    // The last of these steps puts the byte back.
    for (int step = 1; step <= 256; step++) {
      table.ok.data[at]++;
      cmap_CharacterMapOrReadError map = cmap_CharacterMap_read(bytes);
      EXPECT(map.kind == cmap_CharacterMapOrReadError_ok || step < 256);
      if (map.kind != cmap_CharacterMapOrReadError_ok) continue;

      cmap_Sequence ours[SELECTOR_COUNT * BASE_COUNT];
      for (int i = 0; i < SELECTOR_COUNT * BASE_COUNT; i++) {
        uint32_t base = i % BASE_COUNT, selector = 0xFE00 + i / BASE_COUNT;
        ours[i] = (cmap_Sequence){base, selector, cmap_CharacterMap_sequence_glyph(&map.ok, base, selector)};
      }
      expect_sequences(bytes, (cmap_SequenceSlice){ours, SELECTOR_COUNT * BASE_COUNT});
      cmap_drop_CharacterMap(&map.ok);
    }
  }
  cmap_drop_U8List(&table.ok);
}

// Wants FreeType to start with a Unicode map, and to give the codes these glyphs in the Mac Roman one.
static void expect_mac_roman(cmap_AssignmentSlice assignments, const uint16_t by_code[256]) {
  for (int is_full_range = 0; is_full_range <= 1; is_full_range++) {
    cmap_Options options = {.is_full_range = is_full_range, .has_mac_roman = true};
    cmap_U8ListOrWriteError table =
        cmap_write_with_options(assignments, (cmap_SequenceSlice){NULL, 0}, &options);
    EXPECT(table.kind == cmap_U8ListOrWriteError_ok);

    Font font = open_font((cmap_Bytes){table.ok.data, table.ok.size});
    FT_Face face = font.face;
    EXPECT(face->charmap && face->charmap->encoding == FT_ENCODING_UNICODE);
    EXPECT(FT_Select_Charmap(face, FT_ENCODING_APPLE_ROMAN) == 0);
    for (int code = 0; code < 256; code++) EXPECT(FT_Get_Char_Index(face, code) == by_code[code]);

    close_font(font);
    cmap_drop_U8List(&table.ok);
  }
}

// These give format 6, format 0, and then format 6 for a glyph that format 0 can't hold.
static void test_mac_roman(void) {
  const cmap_Assignment letters[] = {{'A', 36}, {'C', 38}};
  expect_mac_roman((cmap_AssignmentSlice){letters, 2}, (uint16_t[256]){[65] = 36, [67] = 38});
  for (uint16_t glyph = 255; glyph <= 256; glyph++) {
    const cmap_Assignment spread[] = {{0, 1}, {0xC4, glyph}, {0x2C7, 3}, {0x416, 900}};
    expect_mac_roman((cmap_AssignmentSlice){spread, 4},
                     (uint16_t[256]){[0] = 1, [0x80] = glyph, [0xFF] = 3});
  }
}

// Returns whether the table passes a check. If so, other software has to show what we list.
static bool expect_failed_check_or_same_drawings(cmap_Bytes table) {
  cmap_CharacterMapOrReadError map = cmap_CharacterMap_read(table);
  if (map.kind != cmap_CharacterMapOrReadError_ok) return false;

  cmap_DisagreementList found = cmap_CharacterMap_disagreements(&map.ok);
  bool passes = found.size == 0 && cmap_CharacterMap_flaws(&map.ok).size == 0;
  if (passes) {
    Font font = open_font(table);
    const uint32_t characters[] = {'A', 'B', 0xFFFF, 0x1F600};
    for (int i = 0; i < 4; i++) {
      uint16_t glyph = cmap_CharacterMap_glyph(&map.ok, characters[i]);
      EXPECT(FT_Get_Char_Index(font.face, characters[i]) == glyph);
      if (harfbuzz) EXPECT(harfbuzz_glyph(font.file, characters[i]) == glyph);
    }
    close_font(font);
  }

  cmap_drop_DisagreementList(&found);
  cmap_drop_CharacterMap(&map.ok);
  return passes;
}

// Tries every directory of four of these records, in any order and with any repeats.
static void test_directories(void) {
  enum { RECORD_COUNT = 4, GOOD = 36, STRAY = 68, OTHER = 102, FULL = 134, SEQUENCES = 174 };
  const uint16_t subtables[] = {
      4, 32, 0, 4, 4, 1, 0, 'A', 0xFFFF, 0, 'A', 0xFFFF, (uint16_t)(36 - 'A'), 1, 0, 0,
      4, 32, 0, 4, 4, 1, 0, 'A', 0xFFFF, 0, 'A', 0xFFFF, (uint16_t)(36 - 'A'), 1, 0, 2, 7,
      4, 32, 0, 4, 4, 1, 0, 'B', 0xFFFF, 0, 'A', 0xFFFF, 99 - 'A', 1, 0, 0,
      12, 0, 0, 40, 0, 0, 0, 2, 0, 'A', 0, 'A', 0, 36, 1, 0xF600, 1, 0xF600, 0, 900,
      14, 0, 10, 0, 0,
  };
  const struct { uint16_t platform, encoding, offset; } choices[] = {
      {0, 0, GOOD},  {0, 3, GOOD},  {0, 4, FULL},  {0, 5, SEQUENCES}, {0, 6, OTHER}, {1, 0, OTHER},
      {2, 0, OTHER}, {2, 1, OTHER}, {2, 2, OTHER}, {3, 0, OTHER},      {3, 1, GOOD},  {3, 1, STRAY},
      {3, 2, OTHER}, {3, 10, FULL}, {4, 0, OTHER}, {0, 3, FULL},      {0, 4, GOOD},  {3, 1, FULL},
      {3, 10, GOOD}, {0, 7, OTHER},
  };
  enum { CHOICE_COUNT = sizeof choices / sizeof *choices };

  uint8_t table[GOOD + sizeof subtables] = {0, 0, 0, RECORD_COUNT};
  for (size_t i = 0; i < sizeof subtables / 2; i++) store_be16(table + GOOD + 2 * i, subtables[i]);

  int passed = 0;
  for (int n = 0; n < CHOICE_COUNT * CHOICE_COUNT * CHOICE_COUNT * CHOICE_COUNT; n++) {
    for (int i = 0, rest = n; i < RECORD_COUNT; i++, rest /= CHOICE_COUNT) {
      store_be16(table + 4 + 8 * i, choices[rest % CHOICE_COUNT].platform);
      store_be16(table + 6 + 8 * i, choices[rest % CHOICE_COUNT].encoding);
      store_be32(table + 8 + 8 * i, choices[rest % CHOICE_COUNT].offset);
    }
    passed += expect_failed_check_or_same_drawings((cmap_Bytes){table, sizeof table});
  }

  // Ten of the choices can be harmless. They make 715 sorted directories, of which 70 have no Unicode
  // subtable. In 146 more, (0, 5), (0, 7) or (3, 2) lacks a record that software would prefer to it.
  EXPECT(passed == 715 - 70 - 146);
}

static void test_real_font(const char *path) {
  FT_Face face;
  EXPECT(FT_New_Face(freetype, path, 0, &face) == 0);
  cmap_Bytes font = {face->stream->base, face->stream->size}, table;
  EXPECT(font.data && is_font(font) && find_cmap(font, &table) == CMAP_FOUND);
  expect_same_reading(face, table);

  uint16_t *glyphs = new_glyphs();
  for (uint32_t character = 0; character < CHARACTER_COUNT; character++) {
    glyphs[character] = FT_Get_Char_Index(face, character);
  }
  expect_written_exactly(glyphs);
  free(glyphs);
  FT_Done_Face(face);
}

int main(int argc, char **argv) {
  EXPECT(FT_Init_FreeType(&freetype) == 0);
  test_writing_nothing();
  for (unsigned seed = 1; seed <= 20; seed++) test_writing(seed);

  for (int segment_count = 1; segment_count <= 8000; segment_count *= 20) {
    test_shared_arrays(segment_count);
  }

  test_damage(cmap_write);
  test_damage(cmap_write_full_range);

  harfbuzz = dlopen("libharfbuzz.so.0", RTLD_NOW);
  if (!harfbuzz) puts("HarfBuzz isn't installed, so it wasn't compared.");
  test_directories();

  test_a_name_with_two_forms();
  const uint32_t first_bases[] = {0, 0x4E00, 0xFC00, CHARACTER_COUNT - 2000};
  for (int i = 0; i < 20; i++) test_random_sequences(first_bases[i % 4]);
  test_damaged_sequences();
  test_mac_roman();

  for (int i = 1; i < argc; i++) test_real_font(argv[i]);
  FT_Done_FreeType(freetype);
}
