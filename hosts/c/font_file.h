// Finds the `cmap` table in a TrueType or OpenType file.
#ifndef FONT_FILE_H
#define FONT_FILE_H

#include <string.h>

#include "cmap.h"

static inline size_t load_be32(const uint8_t *at) {
  return (size_t)at[0] << 24 | (size_t)at[1] << 16 | (size_t)at[2] << 8 | at[3];
}

static inline bool is_font(cmap_Bytes file) {
  return file.size >= 12 && (load_be32(file.data) == 0x10000 || memcmp(file.data, "OTTO", 4) == 0 ||
                             memcmp(file.data, "true", 4) == 0);
}

typedef enum { CMAP_FOUND, CMAP_MISSING, CMAP_REPEATED } CmapSearch;

// The file has to be one that is_font accepts. Software differs on which of two tables it uses, so
// neither is returned.
static inline CmapSearch find_cmap(cmap_Bytes font, cmap_Bytes *table) {
  const uint8_t *found = NULL;
  size_t table_count = load_be32(font.data + 4) >> 16;
  for (size_t i = 0; i < table_count && 12 + 16 * (i + 1) <= font.size; i++) {
    const uint8_t *record = font.data + 12 + 16 * i;
    if (memcmp(record, "cmap", 4) != 0) continue;
    if (found) return CMAP_REPEATED;
    found = record;
  }
  if (!found) return CMAP_MISSING;

  size_t offset = load_be32(found + 8), size = load_be32(found + 12);
  if (offset > font.size || size > font.size - offset) return CMAP_MISSING;
  *table = (cmap_Bytes){font.data + offset, size};
  return CMAP_FOUND;
}

#endif
