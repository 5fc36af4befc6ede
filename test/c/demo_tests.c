// Tests the allocator in demo.c, since real ones will be copied from it.
#include <stdarg.h>
#include <stdio.h>
#include <string.h>

#include "expect.h"

// This has the start of what the demo has printed since it was last cleared.
static char printed[1000];

static void capture(const char *format, ...) {
  va_list arguments;
  va_start(arguments, format);
  size_t size = strlen(printed);
  vsnprintf(printed + size, sizeof printed - size, format, arguments);
  va_end(arguments);
}

#undef printf
#define printf capture
#define main run_demo
#include "../../hosts/c/demo.c"
#undef main

static void restart(uint64_t budget, uint64_t min_age) {
  quarantine_drop_Quarantine(&quarantine);
  for (size_t slot = 0; slot < GRANULE_COUNT; slot++) is_live[slot] = false;
  free_count = 0;
  start_allocator(budget, min_age);
}

static void test_stale_free_after_the_tags_wrap_around(void) {
  restart(0, 0);
  Pointer stale = allocate(), current = stale;
  for (int i = 1; i < TAG_COUNT; i++) {
    deallocate(current);
    current = allocate();
  }

  // This leaves the stale pointer's granule on the free list, with its first tag again.
  Pointer other = allocate();
  deallocate(current);
  deallocate(other);
  allocate();

  printed[0] = 0;
  deallocate(stale);
  EXPECT(strstr(printed, "on the free list\n    first freed at line ") != NULL, printed);
  Pointer first = allocate(), second = allocate();
  EXPECT(first.address != second.address, "two allocations share a granule");
}

// A use and a free of the pointer are each caught, and followed by this line.
static void expect_report(Pointer pointer, const char *line) {
  for (int is_free = 0; is_free < 2; is_free++) {
    printed[0] = 0;
    if (is_free) deallocate(pointer);
    else store(pointer, 'x');
    EXPECT(strncmp(printed, "  caught: ", 10) == 0 && strcmp(strchr(printed, '\n') + 5, line) == 0, printed);
  }
}

// With no budget or minimum age, this frees one granule and gets it back with its next tag.
static Pointer reuse(Pointer pointer, uint64_t site) {
  deallocate_at(pointer, site);
  ticks++;
  return allocate();
}

static void test_reports(void) {
  restart(0, 0);
  ticks = 5;
  Pointer stale = allocate();
  deallocate_at(stale, 100);
  ticks = 7;
  expect_report(stale, "first freed at line 100 on tick 5\n");

  Pointer current = allocate();
  for (int i = 1; i < TAG_COUNT; i++) {
    expect_report(stale, "first freed at line 100 on tick 5, and released on tick 7\n");
    current = reuse(current, 100 + i);
  }

  // The tags have wrapped around, so the two pointers can't be told apart.
  deallocate_at(current, 200);
  expect_report(stale, "perhaps freed at line 200 on tick 22, but 2 frees had this tag\n");

  // Frees of another granule push this one's out of the history.
  restart(0, 0);
  stale = allocate();
  current = allocate();
  Pointer second = reuse(stale, 300);
  reuse(second, 301);
  for (int i = 1; i < HISTORY_LIMIT; i++) current = reuse(current, 400);
  expect_report(stale, "perhaps freed at line 301 on tick 23, and released on tick 24, but with another tag\n");
  reuse(current, 400);
  expect_report(stale, "no free of it is remembered\n");
}

static bool is_in_quarantine(size_t slot) {
  return quarantine_Quarantine_find(&quarantine, (uintptr_t)arena[slot]).is_some;
}

static void expect_each_granule_in_one_place(void) {
  int times_listed[GRANULE_COUNT] = {0};
  for (size_t i = 0; i < free_count; i++) times_listed[free_list[i]]++;
  for (size_t slot = 0; slot < GRANULE_COUNT; slot++) {
    EXPECT(is_live[slot] + is_in_quarantine(slot) + times_listed[slot] == 1, "a granule is lost or in two places");
  }
}

static Pointer plus(Pointer pointer, intptr_t offset) { return (Pointer){pointer.address + offset, pointer.tag}; }

static void expect_printed(const char *text) {
  EXPECT(strcmp(printed, text) == 0, printed[0] ? printed : "nothing was reported");
  printed[0] = 0;
}

static void expect_bytes_held(uint64_t bytes) {
  EXPECT(quarantine_Quarantine_bytes_held(&quarantine) == bytes, "the wrong bytes are held");
}

static void test_pointers_past_a_granules_start(void) {
  restart(0, 10);
  memset(arena, 0, sizeof arena);
  printed[0] = 0;
  ticks = 50;
  Pointer first = allocate(), second = allocate();
  store(plus(first, 8), 'x');
  EXPECT(memcmp(arena, (char[sizeof arena]){[8] = 'x'}, sizeof arena) == 0, "a store wrote the wrong byte");

  deallocate(plus(first, 8));
  expect_printed("  caught: free of granule 0 by a pointer that isn't to its start\n");
  Pointer outside[] = {plus(first, -1), plus(first, sizeof arena)};
  for (int i = 0; i < 2; i++) {
    store(outside[i], 'y');
    expect_printed("  caught: use of a pointer outside the arena\n");
    deallocate(outside[i]);
    expect_printed("  caught: free of a pointer outside the arena\n");
  }
  expect_bytes_held(0);
  EXPECT(is_live[0] && is_live[1], "a bad free was accepted");

  deallocate_at(second, 501);
  deallocate_at(first, 500);
  expect_printed("");
  expect_bytes_held(32);

  store(plus(first, 8), 'y');
  expect_printed("  caught: use of granule 0, which is in quarantine\n    first freed at line 500 on tick 50\n");
  deallocate(plus(first, 15));
  expect_printed("  caught: double free of granule 0\n    first freed at line 500 on tick 50\n");
  expect_bytes_held(32);
}

// This is all that a use or a free could change.
typedef struct {
  char arena[sizeof arena];
  uint8_t tags[GRANULE_COUNT];
  bool is_live[GRANULE_COUNT], is_held[GRANULE_COUNT];
  size_t free_list[GRANULE_COUNT], free_count;
  uint64_t bytes_held;
} State;

static State state(void) {
  State now = {.free_count = free_count, .bytes_held = quarantine_Quarantine_bytes_held(&quarantine)};
  memcpy(now.arena, arena, sizeof arena);
  memcpy(now.tags, tags, sizeof tags);
  memcpy(now.is_live, is_live, sizeof is_live);
  memcpy(now.free_list, free_list, sizeof free_list);
  for (size_t slot = 0; slot < GRANULE_COUNT; slot++) now.is_held[slot] = is_in_quarantine(slot);
  return now;
}

static void try_pointer(Pointer pointer, bool is_free, char byte) {
  printed[0] = 0;
  if (is_free) deallocate(pointer);
  else store(pointer, byte);
}

// A good use or free makes just its own change, in silence. A bad one is caught, and changes nothing.
static void check_pointer(intptr_t at, uint8_t tag, bool is_free, char byte) {
  bool is_inside = 0 <= at && at < (intptr_t)sizeof arena;
  intptr_t slot = at / GRANULE_SIZE, offset = at % GRANULE_SIZE;
  bool owns_granule = is_inside && is_live[slot] && tag == tags[slot];
  bool is_good = owns_granule && (!is_free || offset == 0);

  State expected = state();
  if (is_good && is_free) {
    expected.is_live[slot] = false;
    expected.is_held[slot] = true;
    expected.bytes_held += GRANULE_SIZE;
  } else if (is_good) {
    expected.arena[at] = byte;
  }

  Pointer pointer = {(uintptr_t)arena + at, tag};
  try_pointer(pointer, is_free, byte);
  EXPECT(is_good ? printed[0] == 0 : strncmp(printed, "  caught: ", 10) == 0, "a pointer was misjudged");
  if (is_inside && !owns_granule) {
    char report[sizeof printed];
    strcpy(report, printed);
    try_pointer(plus(pointer, -offset), is_free, byte);
    EXPECT(strcmp(report, printed) == 0, "a pointer didn't get the report of its granule's start");
  }

  State actual = state();
  EXPECT(memcmp(&actual, &expected, sizeof actual) == 0, "a use or a free made the wrong change");
}

// Each pointer is to a granule's start, to any byte in or near the arena, or far from it.
static void try_random_pointers(unsigned seed) {
  restart(seed % 8 * GRANULE_SIZE, seed % 3);
  for (int i = 0; i < 3000; i++) {
    int choice = rand_r(&seed) % 10;
    if (choice < 1) {
      ticks++;
    } else if (choice < 2 && free_count > 0) {
      allocate();
    } else {
      intptr_t slot = rand_r(&seed) % GRANULE_COUNT, start = slot * GRANULE_SIZE;
      intptr_t near = start + rand_r(&seed) % (3 * GRANULE_SIZE) - GRANULE_SIZE;
      intptr_t far[] = {-(intptr_t)arena, -(intptr_t)arena - 1, start + (1ll << 36), start + INTPTR_MIN};
      intptr_t at = choice < 5 ? start : choice < 9 ? near : far[rand_r(&seed) % 4];
      uint8_t tag = rand_r(&seed) % 4 ? tags[slot] : rand_r(&seed) % TAG_COUNT;
      check_pointer(at, tag, rand_r(&seed) % 2, i);
    }
    expect_each_granule_in_one_place();
  }
}

static void test_any_pointers(void) {
  for (unsigned seed = 0; seed < 100; seed++) try_random_pointers(seed);
}

int main(void) {
  start_allocator(0, 0);
  RUN(test_stale_free_after_the_tags_wrap_around());
  RUN(test_reports());
  RUN(test_pointers_past_a_granules_start());
  RUN(test_any_pointers());
  quarantine_drop_Quarantine(&quarantine);
}
