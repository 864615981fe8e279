// A small caller. It reads maps from files, and objects' numbers or reports from standard input.
//
//     where place MAP        prints each object's disks
//     where moves OLD NEW    prints what to do for each object that must move, and any shortfall
//     where repair MAP       prints what to do for each object, most urgent first, given reports of
//                            where its copies are, such as "3: 1 2 damaged 5"
//
// It exits with 1 if an object is short of copies, can't be read or waits for a full disk, and with
// 2 for bad input. example.map shows the format of a map.
#define _POSIX_C_SOURCE 200809L
#include <ctype.h>
#include <errno.h>
#include <inttypes.h>
#include <stdarg.h>
#include <stdio.h>
#include <stdlib.h>
#include <string.h>

#include "copies.h"

static _Noreturn void quit(const char *format, ...) {
  va_list arguments;
  va_start(arguments, format);
  fputs("where: ", stderr);
  vfprintf(stderr, format, arguments);
  fputc('\n', stderr);
  va_end(arguments);
  exit(2);
}

// Returns the array, enlarged if it has no room for one more than `count` items.
static void *with_room(void *items, size_t item_size, size_t count, size_t *capacity) {
  if (count < *capacity) return items;
  *capacity = 2 * *capacity + 16;
  if (!(items = realloc(items, *capacity * item_size))) quit("out of memory");
  return items;
}

// ---- Reading ----

typedef enum { MAP, OBJECTS, REPORTS } Contents;

// A file that's read a line at a time, and each line a word at a time.
typedef struct {
  FILE *file;
  const char *name;
  Contents contents;
  long line_number;
  char *line, *rest;
  size_t capacity;
  char *word;  // The next word, or NULL at the end of the line.
} Reader;

static const char blanks[] = " \t\r\n";

static _Noreturn void expected(const Reader *in, const char *what) {
  quit("%s:%ld: expected %s", in->name, in->line_number, what);
}

// Returns whether the text has the start of a report, which is a digit and a colon with no digit
// next. A comment gets one if it ends a file with no newline, and another file is joined to that.
static bool has_report(const char *text) {
  for (const unsigned char *at = (const unsigned char *)text; *at; at++)
    if (isdigit(at[0]) && at[1] == ':' && !isdigit(at[2])) return true;
  return false;
}

// Moves to the next line that has more than a comment. Returns false at the end of the file.
static bool next_line(Reader *in) {
  ssize_t size;
  while ((size = getline(&in->line, &in->capacity, in->file)) >= 0) {
    in->line_number++;

    // What's left of a line that was cut short may look whole, and mean something else.
    if (in->contents != OBJECTS && in->line[size - 1] != '\n')
      quit("%s:%ld: the line's newline is missing", in->name, in->line_number);
    if (memchr(in->line, 0, (size_t)size)) expected(in, "text, and not a zero byte");
    char *comment = in->line + strcspn(in->line, "#");
    if (in->contents == REPORTS && has_report(comment))
      expected(in, "a comment, and not a report inside one");
    *comment = '\0';
    if ((in->word = strtok_r(in->line, blanks, &in->rest))) return true;
  }

  if (!feof(in->file)) quit("%s: %s", in->name, strerror(errno));
  free(in->line);
  return false;
}

static void end_line(const Reader *in) {
  if (in->word) expected(in, "the end of the line");
}

static bool skip_word(Reader *in, const char *word) {
  if (!in->word || strcmp(in->word, word) != 0) return false;
  in->word = strtok_r(NULL, blanks, &in->rest);
  return true;
}

static uint64_t read_number(Reader *in, uint64_t largest) {
  if (!in->word || in->word[strspn(in->word, "0123456789")]) expected(in, "a number");
  errno = 0;
  uint64_t number = strtoull(in->word, NULL, 10);
  if (errno || number > largest) expected(in, "a smaller number");
  skip_word(in, in->word);
  return number;
}

static uint32_t read_field(Reader *in, const char *name) {
  if (!skip_word(in, name)) expected(in, name);
  return (uint32_t)read_number(in, UINT32_MAX);
}

static copies_Rule read_rule(Reader *in) {
  copies_Rule rule = {.copies = read_field(in, "copies")};
  if (skip_word(in, "max_per_room")) rule.max_per_room = read_number(in, UINT32_MAX);
  if (skip_word(in, "max_per_rack")) rule.max_per_rack = read_number(in, UINT32_MAX);
  if (skip_word(in, "max_per_machine")) rule.max_per_machine = read_number(in, UINT32_MAX);
  end_line(in);
  return rule;
}

static copies_Disk read_disk(Reader *in, bool *is_full) {
  copies_Disk disk;
  disk.room = read_field(in, "room");
  disk.rack = read_field(in, "rack");
  disk.machine = read_field(in, "machine");
  disk.id = read_field(in, "disk");
  disk.weight = read_field(in, "weight");
  *is_full = skip_word(in, "full");
  disk.is_failed = skip_word(in, "failed");
  if (!*is_full) *is_full = skip_word(in, "full");
  end_line(in);
  return disk;
}

static uint64_t read_object(Reader *in) {
  uint64_t object = read_number(in, UINT64_MAX);
  end_line(in);
  return object;
}

// The reports, and the disks' ids that they point to.
typedef struct {
  copies_Report *reports;
  uint32_t *ids;
  size_t report_count, report_capacity, id_count, id_capacity;
} Survey;

// Reads disks' ids up to the word "damaged" or the end of the line, and returns their count.
static size_t read_ids(Reader *in, Survey *survey) {
  size_t start = survey->id_count;
  while (in->word && strcmp(in->word, "damaged") != 0) {
    survey->ids = with_room(survey->ids, sizeof(uint32_t), survey->id_count, &survey->id_capacity);
    survey->ids[survey->id_count++] = (uint32_t)read_number(in, UINT32_MAX);
  }
  return survey->id_count - start;
}

// Sets the sizes of the report's lists, but not their addresses, since the ids may yet be moved.
static copies_Report read_report(Reader *in, Survey *survey) {
  char *colon = strchr(in->word, ':');
  if (!colon || colon == in->word || colon[1]) expected(in, "an object's number and a colon");
  *colon = '\0';
  copies_Report report = {.object = read_number(in, UINT64_MAX)};
  report.good.size = read_ids(in, survey);
  if (skip_word(in, "damaged")) {
    report.damaged.size = read_ids(in, survey);
    if (report.damaged.size == 0) expected(in, "a number");
  }
  end_line(in);
  return report;
}

static Survey read_survey(Reader *in) {
  Survey survey = {0};
  while (next_line(in)) {
    copies_Report report = read_report(in, &survey);
    survey.reports =
        with_room(survey.reports, sizeof report, survey.report_count, &survey.report_capacity);
    survey.reports[survey.report_count++] = report;
  }

  const uint32_t *next = survey.ids;
  for (size_t i = 0; next && i < survey.report_count; i++) {
    copies_Report *report = &survey.reports[i];
    report->good.data = next;
    report->damaged.data = next + report->good.size;
    next += report->good.size + report->damaged.size;
  }
  return survey;
}

static _Noreturn void refuse(const char *path, copies_MapError error) {
  switch (error.kind) {
    case copies_MapError_disk_listed_twice:
      quit("%s: disk %" PRIu32 " is listed twice", path, error.disk_listed_twice);
    case copies_MapError_machine_in_two_racks:
      quit("%s: machine %" PRIu32 " is in two racks", path, error.machine_in_two_racks);
    case copies_MapError_rack_in_two_rooms:
      quit("%s: rack %" PRIu32 " is in two rooms", path, error.rack_in_two_rooms);
    case copies_MapError_no_copies:
      quit("%s: the rule asks for no copies", path);
  }
  abort();
}

static copies_Layout load_layout(const char *path) {
  Reader in = {.file = fopen(path, "r"), .name = path, .contents = MAP};
  if (!in.file) quit("%s: %s", path, strerror(errno));
  if (!next_line(&in)) quit("%s: the map is empty", path);
  copies_Rule rule = read_rule(&in);

  copies_Disk *disks = NULL;
  uint32_t *full_ids = NULL;
  size_t count = 0, capacity = 0, full_count = 0, full_capacity = 0;
  while (next_line(&in)) {
    bool is_full;
    copies_Disk disk = read_disk(&in, &is_full);
    disks = with_room(disks, sizeof *disks, count, &capacity);
    disks[count++] = disk;
    if (is_full) {
      full_ids = with_room(full_ids, sizeof *full_ids, full_count, &full_capacity);
      full_ids[full_count++] = disk.id;
    }
  }
  fclose(in.file);

  copies_LayoutOrMapError made = copies_Layout_compile_with_full(
      (copies_DiskSlice){disks, count}, &rule, (copies_U32Slice){full_ids, full_count});
  free(disks);
  free(full_ids);
  if (made.kind == copies_LayoutOrMapError_failed) refuse(path, made.failed);
  return made.ok;
}

// ---- Commands ----

static void print_disks(const char *label, copies_U32List ids) {
  if (ids.size > 0) fputs(label, stdout);
  for (size_t i = 0; i < ids.size; i++) printf(" %" PRIu32, ids.data[i]);
}

static void print_shortfall(int64_t shortfall) {
  if (shortfall > 0) printf(" (%" PRId64 " short)", shortfall);
}

// Stops at the first write that fails, since the objects may never end.
static void print_newline(void) {
  if (putchar('\n') == EOF || ferror(stdout)) quit("couldn't write to standard output");
}

// Returns whether the object has all of its copies.
static bool print_placement(const copies_Layout *layout, uint64_t object) {
  copies_Placement placement = copies_Layout_place(layout, object);
  bool is_whole = placement.shortfall == 0;
  printf("%" PRIu64 ":", object);
  print_disks("", placement.disks);
  print_shortfall(placement.shortfall);
  print_newline();
  copies_drop_Placement(&placement);
  return is_whole;
}

// Returns whether the object will have all of its copies.
static bool print_steps(const copies_Steps *steps) {
  const copies_Move *move = &steps->move;
  bool is_whole = move->shortfall == 0 && move->sources.size > 0;
  printf("%" PRIu64 ":", move->object);
  if (move->to.size > 0) print_disks(" read", move->sources);
  print_disks(" write", move->to);
  print_disks(" delete", steps->to_delete);
  print_disks(" keep", steps->to_keep);
  if (move->sources.size == 0) fputs(" (no working copy)", stdout);
  print_shortfall(move->shortfall);
  print_newline();
  return is_whole;
}

// Returns whether an object that has no move has all of its copies. It's only printed if it hasn't.
static bool print_unmoved(uint64_t object, int64_t shortfall) {
  if (shortfall == 0) return true;
  printf("%" PRIu64 ":", object);
  print_shortfall(shortfall);
  print_newline();
  return false;
}

// Returns whether the object will have all of its copies.
static bool print_repair(const copies_Repair *repair) {
  printf("%" PRIu64 ":", repair->object);
  print_disks(" read", repair->to_read);
  print_disks(" write", repair->to_write);
  print_disks(" wait", repair->to_wait);
  print_disks(" delete", repair->to_delete);
  print_disks(" keep", repair->to_keep);
  if (repair->spread > 0) {
    printf(" (spread %" PRId64 ")", repair->spread);
  } else {
    fputs(" (no working copy)", stdout);
  }
  print_shortfall(repair->shortfall);
  print_newline();
  return repair->shortfall == 0 && repair->spread > 0 && repair->to_wait.size == 0;
}

// Every object in a layout has the same shortfall, so any one will do.
static int64_t shortfall_of(const copies_Layout *layout) {
  copies_Placement placement = copies_Layout_place(layout, 0);
  int64_t shortfall = placement.shortfall;
  copies_drop_Placement(&placement);
  return shortfall;
}

static bool run_place(Reader *objects, const char *path) {
  copies_Layout layout = load_layout(path);
  bool are_whole = true;
  while (next_line(objects)) are_whole &= print_placement(&layout, read_object(objects));
  copies_drop_Layout(&layout);
  return are_whole;
}

static bool run_moves(Reader *objects, const char *old_path, const char *new_path) {
  copies_Layout before = load_layout(old_path), after = load_layout(new_path);
  int64_t shortfall = shortfall_of(&after);
  bool are_whole = true;
  while (next_line(objects)) {
    uint64_t object = read_object(objects);
    copies_StepsOrNone steps = copies_steps_of(&before, &after, object);
    are_whole &= steps.is_some ? print_steps(&steps.value) : print_unmoved(object, shortfall);
    copies_drop_StepsOrNone(&steps);
  }
  copies_drop_Layout(&before);
  copies_drop_Layout(&after);
  return are_whole;
}

static bool run_repair(Reader *in, const char *path) {
  copies_Layout layout = load_layout(path);
  Survey survey = read_survey(in);
  copies_RepairList repairs =
      copies_repairs(&layout, (copies_ReportSlice){survey.reports, survey.report_count});
  free(survey.reports);
  free(survey.ids);

  bool are_whole = true;
  for (size_t i = 0; i < repairs.size; i++) are_whole &= print_repair(&repairs.data[i]);
  copies_drop_RepairList(&repairs);
  copies_drop_Layout(&layout);
  return are_whole;
}

int main(int argc, char **argv) {
  Reader objects = {.file = stdin, .name = "standard input", .contents = OBJECTS};
  Reader reports = {.file = stdin, .name = "standard input", .contents = REPORTS};
  bool are_whole;
  if (argc == 3 && strcmp(argv[1], "place") == 0) {
    are_whole = run_place(&objects, argv[2]);
  } else if (argc == 4 && strcmp(argv[1], "moves") == 0) {
    are_whole = run_moves(&objects, argv[2], argv[3]);
  } else if (argc == 3 && strcmp(argv[1], "repair") == 0) {
    are_whole = run_repair(&reports, argv[2]);
  } else {
    quit("usage: where place MAP < OBJECTS, where moves OLD NEW < OBJECTS, "
         "or where repair MAP < REPORTS");
  }

  if (fflush(stdout) != 0 || ferror(stdout)) quit("couldn't write to standard output");
  return are_whole ? 0 : 1;
}
