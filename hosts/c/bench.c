// Times compiling and placing, on maps of several sizes. Each rack has 10 machines of 10 disks.
#define _POSIX_C_SOURCE 200809L
#include <stdio.h>
#include <stdlib.h>
#include <time.h>

#include "copies.h"

static double microseconds(void) {
  struct timespec now;
  clock_gettime(CLOCK_MONOTONIC, &now);
  return now.tv_sec * 1e6 + now.tv_nsec / 1e3;
}

// Most racks alternate between rooms 0 and 1, and the first `small_room` disks are in room 2.
static void time_map(const char *title, uint32_t count, uint32_t small_room, copies_Rule rule) {
  copies_Disk *disks = malloc(count * sizeof *disks);
  if (!disks) abort();
  for (uint32_t id = 0; id < count; id++) {
    disks[id] = (copies_Disk){.id = id, .room = id < small_room ? 2 : id / 100 % 2,
                              .rack = id / 100, .machine = id / 10, .weight = 4000 << id % 3};
  }

  double start = microseconds();
  copies_LayoutOrMapError made = copies_Layout_compile((copies_DiskSlice){disks, count}, &rule);
  if (made.kind != copies_LayoutOrMapError_ok) abort();
  double compiled = microseconds();

  uint64_t object = 0;
  while (microseconds() - compiled < 500e3) {
    for (int i = 0; i < 20; i++) {
      copies_Placement placement = copies_Layout_place(&made.ok, object++);
      copies_drop_Placement(&placement);
    }
  }

  printf("%-28s %8u disks: compile %9.0f us, place %9.2f us\n", title, count, compiled - start,
         (microseconds() - compiled) / object);
  copies_drop_Layout(&made.ok);
  free(disks);
}

int main(void) {
  copies_Rule three_racks = {.copies = 3, .max_per_rack = 1};
  copies_Rule three_rooms = {.copies = 3, .max_per_room = 1};
  time_map("3 copies, 3 machines", 30, 0, (copies_Rule){.copies = 3, .max_per_machine = 1});
  for (uint32_t count = 1000; count <= 1000000; count *= 10)
    time_map("3 copies, separate racks", count, 0, three_racks);
  time_map("14 copies, separate racks", 10000, 0, (copies_Rule){.copies = 14, .max_per_rack = 1});
  time_map("a copy on every machine", 10000, 0, (copies_Rule){.copies = 1000, .max_per_machine = 1});
  time_map("3 rooms, one of them small", 10000, 100, three_rooms);
  time_map("3 rooms, one of them missing", 10000, 0, three_rooms);
}
