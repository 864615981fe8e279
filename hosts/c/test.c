// Tests what only a C program sees: the header's types, who owns what memory, and threads.
#include <pthread.h>
#include <stdio.h>
#include <stdlib.h>
#include <string.h>

#include "copies.h"

#define EXPECT(condition) expect(condition, #condition, __LINE__)

enum { DISKS = 240, DISKS_PER_RACK = 20, OBJECTS = 5000, THREADS = 4, NO_DISK = DISKS };

static const copies_Rule three_racks = {.copies = 3, .max_per_rack = 1};

static void expect(bool is_true, const char *condition, int line) {
  if (is_true) return;
  fprintf(stderr, "test.c:%d: failed: %s\n", line, condition);
  exit(1);
}

static bool has(copies_U32List ids, uint32_t id) {
  for (size_t i = 0; i < ids.size; i++)
    if (ids.data[i] == id) return true;
  return false;
}

// Compiles the map that copies.tests pins. Its disks are freed, since a layout mustn't need them.
static copies_Layout sample_layout(uint32_t failed_id) {
  copies_Disk *disks = malloc(DISKS * sizeof *disks);
  EXPECT(disks != NULL);
  for (uint32_t id = 0; id < DISKS; id++) {
    disks[id] = (copies_Disk){.id = id, .room = id / 80, .rack = id / DISKS_PER_RACK,
                              .machine = id / 4, .weight = 1000 * (1 + id % 3),
                              .is_failed = id == failed_id};
  }

  copies_LayoutOrMapError made =
      copies_Layout_compile((copies_DiskSlice){disks, DISKS}, &three_racks);
  free(disks);
  EXPECT(made.kind == copies_LayoutOrMapError_ok);
  return made.ok;
}

static void test_a_pinned_placement(void) {
  copies_Layout layout = sample_layout(NO_DISK);
  copies_Placement placement = copies_Layout_place(&layout, UINT64_MAX);
  const uint32_t pinned[] = {116, 93, 146};
  EXPECT(placement.shortfall == 0 && placement.disks.size == 3);
  EXPECT(memcmp(placement.disks.data, pinned, sizeof pinned) == 0);
  copies_drop_Placement(&placement);
  copies_drop_Layout(&layout);
}

static uint64_t next_number(uint64_t number) {
  return number * 6364136223846793005u + 1442695040888963407u;
}

// Sums up many placements, on a map whose ids fill 32 bits and whose weights have every magnitude.
static uint64_t digest_of_placements(copies_Rule rule, int objects) {
  enum { COUNT = 1000 };
  copies_Disk disks[COUNT];
  uint64_t number = 0;
  for (uint32_t at = 0; at < COUNT; at++) {
    uint32_t machine = at / 4;
    number = next_number(number);
    disks[at] = (copies_Disk){.id = number >> 32, .room = machine / 50, .rack = machine / 5,
                              .machine = machine, .weight = (uint32_t)number >> machine % 32,
                              .is_failed = at % 17 == 0};
  }

  copies_LayoutOrMapError made = copies_Layout_compile((copies_DiskSlice){disks, COUNT}, &rule);
  EXPECT(made.kind == copies_LayoutOrMapError_ok);
  uint64_t digest = 0, object = 0;
  while (objects-- > 0) {
    object = next_number(object);
    copies_Placement placement = copies_Layout_place(&made.ok, object);
    EXPECT((int64_t)placement.disks.size + placement.shortfall == rule.copies);
    for (size_t i = 0; i < placement.disks.size; i++)
      digest = digest * 1000003 + placement.disks.data[i];
    copies_drop_Placement(&placement);
  }

  copies_drop_Layout(&made.ok);
  return digest;
}

// The proofs are about the source, so this holds the built library to a separate program's answers.
static void test_many_pinned_placements(void) {
  const struct {
    copies_Rule rule;
    int objects;
    uint64_t digest;
  } pinned[] = {
      {{.copies = 1}, 2000, 0x54086dc2f3600c1a},
      {three_racks, 2000, 0xa779ceb29abbeb93},
      {{.copies = 14, .max_per_room = 4, .max_per_rack = 2, .max_per_machine = 1}, 2000,
       0xcf3e4ea92e81174f},
      // These two have a shortfall, and the last needs even the lightest machines.
      {{.copies = 6, .max_per_room = 1}, 2000, 0x0aa1653b2fdf7f27},
      {{.copies = 300, .max_per_machine = 1}, 20, 0x851ab8a2a0791c64},
  };
  for (size_t i = 0; i < sizeof pinned / sizeof *pinned; i++)
    EXPECT(digest_of_placements(pinned[i].rule, pinned[i].objects) == pinned[i].digest);
}

// In a large map only tiny draws win, which the tests of small maps seldom see.
static void test_first_copies_follow_the_weights(void) {
  enum { COUNT = 1000, PER_WEIGHT = 100, TOTAL_WEIGHT = 5500 };
  copies_Disk disks[COUNT];
  for (uint32_t id = 0; id < COUNT; id++)
    disks[id] = (copies_Disk){.id = id, .rack = id / 20, .machine = id / 4, .weight = 1 + id % 10};
  copies_LayoutOrMapError made =
      copies_Layout_compile((copies_DiskSlice){disks, COUNT}, &three_racks);
  EXPECT(made.kind == copies_LayoutOrMapError_ok);

  int counts[COUNT] = {0};
  for (uint64_t object = 0; object < PER_WEIGHT * TOTAL_WEIGHT; object++) {
    copies_Placement placement = copies_Layout_place(&made.ok, object);
    counts[placement.disks.data[0]]++;
    copies_drop_Placement(&placement);
  }

  double chi_squared = 0;
  for (uint32_t id = 0; id < COUNT; id++) {
    double share = PER_WEIGHT * disks[id].weight;
    chi_squared += (counts[id] - share) * (counts[id] - share) / share;
  }

  EXPECT(chi_squared < 1178);  // That's four standard deviations above the mean of 999.
  copies_drop_Layout(&made.ok);
}

static void test_a_refusal_names_the_equipment(void) {
  copies_Disk disks[] = {{.id = 1, .room = 1, .rack = 7, .machine = 1, .weight = 1},
                         {.id = 2, .room = 2, .rack = 7, .machine = 2, .weight = 1}};
  copies_LayoutOrMapError made = copies_Layout_compile((copies_DiskSlice){disks, 2}, &three_racks);
  EXPECT(made.kind == copies_LayoutOrMapError_failed);
  EXPECT(made.failed.kind == copies_MapError_rack_in_two_rooms);
  EXPECT(made.failed.rack_in_two_rooms == 7);
}

static void test_empty_slices_may_be_null(void) {
  copies_LayoutOrMapError made = copies_Layout_compile((copies_DiskSlice){NULL, 0}, &three_racks);
  EXPECT(made.kind == copies_LayoutOrMapError_ok);
  copies_Placement placement = copies_Layout_place(&made.ok, 1);
  EXPECT(placement.disks.size == 0 && placement.shortfall == 3);
  copies_MoveList moves = copies_moves(&made.ok, &made.ok, (copies_U64Slice){NULL, 0});
  EXPECT(moves.size == 0);
  copies_drop_MoveList(&moves);
  copies_RepairList repairs = copies_repairs(&made.ok, (copies_ReportSlice){NULL, 0});
  EXPECT(repairs.size == 0);
  copies_drop_RepairList(&repairs);
  copies_RepairOrNone repair = copies_repair_of(&made.ok, &(copies_Report){.object = 1});
  EXPECT(repair.is_some && repair.value.spread == 0 && repair.value.shortfall == 3);
  copies_drop_RepairOrNone(&repair);
  copies_drop_Placement(&placement);
  copies_drop_Layout(&made.ok);
}

// A program that knows nothing of full disks may set a disk's fields one by one, over any bytes.
static void test_only_marked_disks_are_full(void) {
  copies_Disk disks[3];
  memset(disks, 1, sizeof disks);
  for (uint32_t id = 0; id < 3; id++) {
    disks[id].id = disks[id].room = disks[id].rack = disks[id].machine = id;
    disks[id].weight = 1;
    disks[id].is_failed = false;
  }

  copies_DiskSlice map = {disks, 3};
  uint32_t full_ids[] = {2};
  copies_LayoutOrMapError made[] = {
      copies_Layout_compile(map, &three_racks),
      copies_Layout_compile_with_full(map, &three_racks, (copies_U32Slice){NULL, 0}),
      copies_Layout_compile_with_full(map, &three_racks, (copies_U32Slice){full_ids, 1}),
  };
  full_ids[0] = 1;  // A layout mustn't need the list.

  copies_Report report = {.object = 1, .good = {(uint32_t[]){0}, 1}};
  for (int i = 0; i < 3; i++) {
    bool is_marked = i == 2;
    EXPECT(made[i].kind == copies_LayoutOrMapError_ok);
    copies_RepairOrNone repair = copies_repair_of(&made[i].ok, &report);
    EXPECT(repair.is_some && repair.value.to_write.size + repair.value.to_wait.size == 2);
    EXPECT(has(repair.value.to_write, 1));
    EXPECT(has(is_marked ? repair.value.to_wait : repair.value.to_write, 2));
    copies_drop_RepairOrNone(&repair);
    copies_drop_Layout(&made[i].ok);
  }
}

typedef struct {
  copies_Layout before, after;
  uint32_t failed_id;
  copies_MoveList moves;
} Failure;

// Checks that the listed moves are exactly those of the objects that were on the failed disk.
static void *check_failure(void *argument) {
  const Failure *failure = argument;
  size_t listed = 0;
  for (uint64_t object = 0; object < OBJECTS; object++) {
    copies_Placement held = copies_Layout_place(&failure->before, object);
    copies_MoveOrNone move = copies_move_of(&failure->before, &failure->after, object);
    EXPECT(move.is_some == has(held.disks, failure->failed_id));
    if (move.is_some) {
      EXPECT(listed < failure->moves.size);
      const copies_Move *same = &failure->moves.data[listed++];
      EXPECT(same->object == object && same->from.size == 1 && same->to.size == 1);
      EXPECT(same->from.data[0] == failure->failed_id && has(move.value.to, same->to.data[0]));
      EXPECT(same->sources.size == 2);
      for (size_t i = 0; i < 2; i++)
        EXPECT(same->sources.data[i] / DISKS_PER_RACK != same->to.data[0] / DISKS_PER_RACK);
    }
    copies_drop_MoveOrNone(&move);
    copies_drop_Placement(&held);
  }

  EXPECT(listed > 0 && listed == failure->moves.size);
  return NULL;
}

static void test_threads_share_layouts(void) {
  static uint64_t objects[OBJECTS];
  for (size_t i = 0; i < OBJECTS; i++) objects[i] = i;
  Failure failure = {.before = sample_layout(NO_DISK), .after = sample_layout(17), .failed_id = 17};
  failure.moves =
      copies_moves(&failure.before, &failure.after, (copies_U64Slice){objects, OBJECTS});

  pthread_t threads[THREADS];
  for (int i = 0; i < THREADS; i++)
    EXPECT(pthread_create(&threads[i], NULL, check_failure, &failure) == 0);
  for (int i = 0; i < THREADS; i++) EXPECT(pthread_join(threads[i], NULL) == 0);

  copies_drop_MoveList(&failure.moves);
  copies_drop_Layout(&failure.before);
  copies_drop_Layout(&failure.after);
}

static bool are_same(copies_U32List a, copies_U32List b) {
  return a.size == b.size && (a.size == 0 || memcmp(a.data, b.data, a.size * sizeof *a.data) == 0);
}

// Each object has two good copies and a damaged one, on disks that its number picks.
typedef struct {
  copies_Layout layout;
  uint32_t ids[OBJECTS][3];
  copies_Report reports[2 * OBJECTS];
} Survey;

// Checks that the list of repairs is in order, and has the answer that each object gets alone.
static void *check_survey(void *argument) {
  const Survey *survey = argument;
  copies_RepairList repairs =
      copies_repairs(&survey->layout, (copies_ReportSlice){survey->reports, 2 * OBJECTS});
  EXPECT(repairs.size == OBJECTS);
  EXPECT(repairs.data[0].spread == 0 && repairs.data[OBJECTS - 1].spread == 2);
  for (size_t i = 0; i < repairs.size; i++) {
    const copies_Repair *listed = &repairs.data[i];
    EXPECT(i == 0 || listed[-1].spread < listed->spread ||
           (listed[-1].spread == listed->spread && listed[-1].object < listed->object));

    const uint32_t *ids = survey->ids[listed->object];
    copies_Report report = {.object = listed->object, .good = {ids, 2}, .damaged = {ids + 2, 1}};
    copies_RepairOrNone alone = copies_repair_of(&survey->layout, &report);
    EXPECT(alone.is_some && alone.value.spread == listed->spread);
    EXPECT(are_same(alone.value.to_read, listed->to_read));
    EXPECT(are_same(alone.value.to_write, listed->to_write));
    EXPECT(are_same(alone.value.to_delete, listed->to_delete));
    EXPECT(are_same(alone.value.to_keep, listed->to_keep));
    copies_drop_RepairOrNone(&alone);
  }

  copies_drop_RepairList(&repairs);
  return NULL;
}

static void test_threads_share_reports(void) {
  static Survey survey;
  survey.layout = sample_layout(17);
  uint64_t number = 0;
  for (uint64_t object = 0; object < OBJECTS; object++) {
    // Some of these disks aren't in the map.
    uint32_t *ids = survey.ids[object];
    for (int i = 0; i < 3; i++) ids[i] = ((number = next_number(number)) >> 32) % (DISKS + 60);
    copies_Report *halves = &survey.reports[2 * (OBJECTS - 1 - object)];
    halves[0] = (copies_Report){.object = object, .good = {ids, 1}, .damaged = {ids + 2, 1}};
    halves[1] = (copies_Report){.object = object, .good = {ids + 1, 1}};
  }

  pthread_t threads[THREADS];
  for (int i = 0; i < THREADS; i++)
    EXPECT(pthread_create(&threads[i], NULL, check_survey, &survey) == 0);
  for (int i = 0; i < THREADS; i++) EXPECT(pthread_join(threads[i], NULL) == 0);
  copies_drop_Layout(&survey.layout);
}

int main(void) {
  test_a_pinned_placement();
  test_many_pinned_placements();
  test_first_copies_follow_the_weights();
  test_a_refusal_names_the_equipment();
  test_empty_slices_may_be_null();
  test_only_marked_disks_are_full();
  test_threads_share_layouts();
  test_threads_share_reports();
}
