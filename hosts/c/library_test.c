// Tests the library through its C interface.
#include <string.h>

#include "cmap.h"
#include "expect.h"

static void test_full_range_bytes(void) {
  const cmap_Assignment smile = {.character = 0x1F600, .glyph = 9};
  const uint8_t group[] = {0, 1, 0xF6, 0, 0, 1, 0xF6, 0, 0, 0, 0, 9};

  cmap_U8ListOrWriteError table = cmap_write_full_range((cmap_AssignmentSlice){&smile, 1});
  EXPECT(table.kind == cmap_U8ListOrWriteError_ok);
  EXPECT(table.ok.size == 48 && memcmp(table.ok.data + 36, group, sizeof group) == 0);
  cmap_drop_U8List(&table.ok);
}

static void test_conflict(void) {
  const cmap_Assignment twice[] = {{.character = 'A', .glyph = 1}, {.character = 'A', .glyph = 2}};

  cmap_U8ListOrWriteError table = cmap_write_full_range((cmap_AssignmentSlice){twice, 2});
  EXPECT(table.kind == cmap_U8ListOrWriteError_failed);
  EXPECT(table.failed.kind == cmap_WriteError_conflict);
  EXPECT(table.failed.conflict.character == 'A' && table.failed.conflict.second_glyph == 2);
}

int main(void) {
  test_full_range_bytes();
  test_conflict();
}
