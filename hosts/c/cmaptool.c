// A small caller of the library, which shows the font builder's side: it handles the files, and
// leaves the table to the library.
#include <errno.h>
#include <inttypes.h>
#include <stdio.h>
#include <stdlib.h>
#include <string.h>

#include "cmap.h"
#include "font_file.h"

enum { EXIT_FAILED_CHECK = 1, EXIT_TROUBLE = 2 };

static const char usage[] =
    "usage: cmaptool write [--full-range] [--mac-roman] < ASSIGNMENTS > TABLE\n"
    "       cmaptool list < FONT_OR_TABLE\n"
    "       cmaptool check < FONT_OR_TABLE\n"
    "Each line of ASSIGNMENTS has a character and a glyph, as in: U+0041 36\n"
    "A variation sequence has a selector after its base, as in: U+845B U+E0100 11\n";

static _Noreturn void die(const char *message) {
  fprintf(stderr, "cmaptool: %s\n", message);
  exit(EXIT_TROUBLE);
}

static int report(cmap_Text message) {
  fprintf(stderr, "cmaptool: %.*s\n", (int)message.size, message.data);
  cmap_drop_Text(&message);
  return EXIT_TROUBLE;
}

// Returns all of standard input, with a zero byte after it.
static char *read_input(size_t *size) {
  char *input = NULL;
  *size = 0;
  for (size_t capacity = 4096;; capacity *= 2) {
    if (!(input = realloc(input, capacity))) die("out of memory");
    *size += fread(input + *size, 1, capacity - *size, stdin);
    if (*size < capacity) break;
  }
  if (ferror(stdin)) die(strerror(errno));
  input[*size] = '\0';
  return input;
}

// The lines that have been parsed. Each list has room for all of them.
typedef struct {
  cmap_Assignment *assignments;
  cmap_Sequence *sequences;
  size_t assignment_count, sequence_count;
} Lines;

// Parses the code point at *cursor, and moves past it and the blanks that have to follow it.
static bool parse_code_point(char **cursor, uint32_t *code_point) {
  char *at = *cursor;
  if (strncmp(at, "U+", 2) != 0) return false;
  at += 2;

  // The digits are counted here, since strtoull would also take a 0x before them.
  size_t digits = strspn(at, "0123456789ABCDEFabcdef");
  size_t blanks = strspn(at + digits, " \t");
  if (digits == 0 || blanks == 0) return false;
  unsigned long long number = strtoull(at, NULL, 16);
  if (number > UINT32_MAX) return false;

  *code_point = (uint32_t)number;
  *cursor = at + digits + blanks;
  return true;
}

// Parses the line at *cursor, and moves past it. A number that's too large for its field is refused
// here, since the library would only see its low bits.
static bool parse_line(char **cursor, Lines *lines) {
  char *at = *cursor;
  uint32_t character, selector = 0;
  if (!parse_code_point(&at, &character)) return false;
  bool is_sequence = parse_code_point(&at, &selector);
  if (strspn(at, "0123456789") == 0) return false;
  unsigned long long glyph = strtoull(at, &at, 10);
  at += strspn(at, " \t\r");
  if ((*at != '\n' && *at != '\0') || glyph > UINT16_MAX) return false;

  if (is_sequence) {
    lines->sequences[lines->sequence_count++] =
        (cmap_Sequence){.base = character, .selector = selector, .glyph = (uint16_t)glyph};
  } else {
    lines->assignments[lines->assignment_count++] =
        (cmap_Assignment){.character = character, .glyph = (uint16_t)glyph};
  }
  *cursor = at;
  return true;
}

static void free_lines(Lines *lines) {
  free(lines->assignments);
  free(lines->sequences);
}

static int write_table(char *text, size_t size, const cmap_Options *options) {
  size_t line_count = 1;
  for (size_t i = 0; i < size; i++) line_count += text[i] == '\n';
  Lines lines = {.assignments = calloc(line_count, sizeof(cmap_Assignment)),
                 .sequences = calloc(line_count, sizeof(cmap_Sequence))};
  if (!lines.assignments || !lines.sequences) die("out of memory");

  size_t line = 1;
  for (char *at = text; at < text + size; at++, line++) {
    at += strspn(at, " \t\r");
    if (at == text + size || *at == '\n') continue;
    if (!parse_line(&at, &lines) || (at < text + size && *at != '\n')) {
      fprintf(stderr, "cmaptool: line %zu isn't a character and a glyph from 0 to 65535\n", line);
      free_lines(&lines);
      return EXIT_TROUBLE;
    }
  }

  cmap_AssignmentSlice assignments = {lines.assignments, lines.assignment_count};
  cmap_SequenceSlice sequences = {lines.sequences, lines.sequence_count};
  cmap_U8ListOrWriteError table = cmap_write_with_options(assignments, sequences, options);
  free_lines(&lines);
  if (table.kind != cmap_U8ListOrWriteError_ok) return report(cmap_WriteError_message(&table.failed));

  fwrite(table.ok.data, 1, table.ok.size, stdout);
  cmap_drop_U8List(&table.ok);
  return EXIT_SUCCESS;
}

// A listing has just the main subtable and the sequences, so a table that's written from it loses
// whatever else there was.
static void warn_of_losses(const cmap_CharacterMap *map) {
  cmap_EncodingSlice skipped = cmap_CharacterMap_skipped_encodings(map);
  for (size_t i = 0; i < skipped.size; i++) {
    cmap_Encoding each = skipped.data[i];
    fprintf(stderr, "cmaptool: (%d, %d) isn't listed\n", each.platform_id, each.encoding_id);
  }

  cmap_DisagreementList found = cmap_CharacterMap_disagreements(map);
  if (found.size > 0) {
    fputs("cmaptool: the Unicode subtables disagree, and only the main one is listed\n", stderr);
  }
  cmap_drop_DisagreementList(&found);
}

static int list(const cmap_CharacterMap *map) {
  warn_of_losses(map);

  cmap_AssignmentList assignments = cmap_CharacterMap_assignments(map);
  for (size_t i = 0; i < assignments.size; i++) {
    printf("U+%04" PRIX32 " %d\n", assignments.data[i].character, assignments.data[i].glyph);
  }
  cmap_drop_AssignmentList(&assignments);

  cmap_SequenceList sequences = cmap_CharacterMap_sequences(map);
  for (size_t i = 0; i < sequences.size; i++) {
    cmap_Sequence each = sequences.data[i];
    printf("U+%04" PRIX32 " U+%04" PRIX32 " %d\n", each.base, each.selector, each.glyph);
  }
  cmap_drop_SequenceList(&sequences);
  return EXIT_SUCCESS;
}

static int check(const cmap_CharacterMap *map) {
  cmap_EncodingSlice skipped = cmap_CharacterMap_skipped_encodings(map);
  for (size_t i = 0; i < skipped.size; i++) {
    printf("(%d, %d) wasn't compared\n", skipped.data[i].platform_id, skipped.data[i].encoding_id);
  }

  cmap_FlawSlice flaws = cmap_CharacterMap_flaws(map);
  for (size_t i = 0; i < flaws.size; i++) {
    cmap_Text message = cmap_Flaw_message(&flaws.data[i]);
    printf("%.*s\n", (int)message.size, message.data);
    cmap_drop_Text(&message);
  }

  cmap_DisagreementList found = cmap_CharacterMap_disagreements(map);
  for (size_t i = 0; i < found.size; i++) {
    cmap_Disagreement each = found.data[i];
    printf("U+%04" PRIX32 " is glyph %d in (%d, %d) and glyph %d in (%d, %d)\n", each.character,
           each.main_glyph, each.main_encoding.platform_id, each.main_encoding.encoding_id,
           each.other_glyph, each.other_encoding.platform_id, each.other_encoding.encoding_id);
  }
  bool passes = flaws.size == 0 && found.size == 0;
  if (passes) puts("The Unicode subtables agree");
  cmap_drop_DisagreementList(&found);
  return passes ? EXIT_SUCCESS : EXIT_FAILED_CHECK;
}

static int read_table(cmap_Bytes file, int (*command)(const cmap_CharacterMap *)) {
  cmap_Bytes table = file;
  CmapSearch search = is_font(file) ? find_cmap(file, &table) : CMAP_FOUND;
  if (search == CMAP_MISSING) die("the font has no complete cmap table");
  if (search == CMAP_REPEATED) die("the font has more than one cmap table");

  cmap_CharacterMapOrReadError map = cmap_CharacterMap_read(table);
  if (map.kind != cmap_CharacterMapOrReadError_ok) return report(cmap_ReadError_message(&map.failed));

  int status = command(&map.ok);
  cmap_drop_CharacterMap(&map.ok);
  return status;
}

// Parses the arguments of `write`, which end with NULL. Each option may be given once.
static bool parse_options(char **arguments, cmap_Options *options) {
  for (; *arguments; arguments++) {
    bool *is_set = strcmp(*arguments, "--full-range") == 0  ? &options->is_full_range
                   : strcmp(*arguments, "--mac-roman") == 0 ? &options->has_mac_roman
                                                            : NULL;
    if (!is_set || *is_set) return false;
    *is_set = true;
  }
  return true;
}

int main(int argc, char **argv) {
  cmap_Options options = {0};
  bool is_write = argc >= 2 && strcmp(argv[1], "write") == 0 && parse_options(argv + 2, &options);
  bool is_list = argc == 2 && strcmp(argv[1], "list") == 0;
  bool is_check = argc == 2 && strcmp(argv[1], "check") == 0;
  if (!is_write && !is_list && !is_check) {
    fputs(usage, stderr);
    return EXIT_TROUBLE;
  }

  size_t size;
  char *input = read_input(&size);
  int status = is_write ? write_table(input, size, &options)
                        : read_table((cmap_Bytes){(uint8_t *)input, size}, is_list ? list : check);
  free(input);
  if (fflush(stdout) != 0 || ferror(stdout)) die("couldn't write the output");
  return status;
}
