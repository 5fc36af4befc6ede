// Gives the library just the memory that README.md says its records and its history take, which
// test/library.sh passes in as BYTES_EACH, HISTORY_BYTES_EACH and HISTORY_SPARE_KIB. If it needs more, it aborts
// with "Memory".
#include <pthread.h>
#include <stdlib.h>
#include <string.h>
#include <time.h>
#include <unistd.h>

#include "quarantine.h"

// This comes before each block, and keeps the block aligned as malloc's are.
typedef union {
  size_t size;
  max_align_t alignment;
} Header;

static size_t used_bytes, allowed_bytes;

static size_t size_of(void *block) { return ((Header *)block - 1)->size; }

static void *allocate_block(size_t size) {
  if (used_bytes + size > allowed_bytes) return NULL;
  Header *header = calloc(1, sizeof(Header) + size);
  if (header == NULL) return NULL;
  used_bytes += header->size = size;
  return header + 1;
}

static void free_block(void *block) {
  if (block == NULL) return;
  used_bytes -= size_of(block);
  free((Header *)block - 1);
}

// This always moves the block, which is the worst case.
static void *resize_block(void *block, size_t size) {
  void *moved = allocate_block(size);
  if (moved == NULL || block == NULL) return moved;
  memcpy(moved, block, size < size_of(block) ? size : size_of(block));
  free_block(block);
  return moved;
}

static const quarantine_Allocator limited = {
  .allocate = allocate_block, .allocate_zeros = allocate_block, .resize = resize_block, .release = free_block};

static uint64_t ticks;

uint64_t quarantine_Ticks_now(uint64_t previous) {
  (void)previous;
  return ticks;
}

static quarantine_Quarantine quarantine;

static void hold(quarantine_Granule granule) {
  if (quarantine_Quarantine_hold(&quarantine, &granule).kind != quarantine_NothingOrRejection_ok) abort();
}

// A release has to work when there's no memory left.
static quarantine_Granule release(void) {
  size_t allowed_before = allowed_bytes;
  allowed_bytes = 0;
  quarantine_GranuleOrNone released = quarantine_Quarantine_release(&quarantine);
  if (!released.is_some) abort();
  allowed_bytes = allowed_before;
  return released.value;
}

// Each new granule is this many granules on from the last, and the addresses wrap round.
static uint64_t stride, freed_count;

static void hold_another(void) {
  hold((quarantine_Granule){.address = freed_count * stride * 16, .size = 16, .tag = freed_count});
  freed_count++;
}

static void start(uint64_t new_stride) {
  stride = new_stride;
  freed_count = 0;
  quarantine_Quarantine_new(0, 0, &quarantine);
}

static void test_one_burst(size_t count) {
  allowed_bytes = count * BYTES_EACH;
  start(1);
  for (size_t i = 0; i < count; i++) hold_another();
  quarantine_drop_Quarantine(&quarantine);
}

// The limit follows the most granules held so far, so this tries every count. The releases in between
// make the queue wrap around, and leave gaps in the map. Of each 128 granules, `kept` are freed again
// as soon as they're released.
static void test_every_count(size_t last_count, uint64_t new_stride, int releases_between, uint64_t kept) {
  start(new_stride);
  for (size_t count = 1; count <= last_count; count++) {
    allowed_bytes = (count < 2 ? 2 : count) * BYTES_EACH;
    hold_another();
    for (int i = 0; i < releases_between; i++) {
      quarantine_Granule granule = release();
      if (granule.tag % 128 < kept) hold(granule);
      else hold_another();
    }
  }

  while (quarantine_Quarantine_count(&quarantine) > 0) release();
  quarantine_drop_Quarantine(&quarantine);
}

static size_t history_bytes(uint64_t limit) {
  return limit == 0 ? 0 : limit * HISTORY_BYTES_EACH + HISTORY_SPARE_KIB * 1024;
}

// Each limit follows the one before on the same quarantine, and the history then fills and wraps around.
static void test_history_limits(void) {
  uint64_t limits[] = {1, 3, 5, 1000, 1001, 999, 1048575, 1048576, 1048575, 1048066, 2, 17, 0, 64, 64, 0}, old_limit = 0;
  allowed_bytes = 2 * BYTES_EACH;
  start(1);
  hold_another();
  release();
  size_t record_bytes = used_bytes;

  for (size_t i = 0; i < sizeof limits / sizeof *limits; old_limit = limits[i++]) {
    allowed_bytes = limits[i] > old_limit ? record_bytes + history_bytes(limits[i]) + HISTORY_SPARE_KIB * 1024 : 0;
    if (!quarantine_Quarantine_set_history_limit(&quarantine, limits[i])) abort();
    size_t taken = used_bytes - record_bytes;
    if (taken < limits[i] * HISTORY_BYTES_EACH || taken > history_bytes(limits[i])) abort();

    allowed_bytes = 2 * BYTES_EACH + history_bytes(limits[i]);
    for (uint64_t n = 0; n < limits[i] * 3 / 2 + 10; n++) {
      hold_another();
      release();
    }
    if (quarantine_Quarantine_remembered_count(&quarantine) != (int64_t)limits[i]) abort();
  }

  quarantine_drop_Quarantine(&quarantine);
}

static void test_explanations_with_no_memory_left(void) {
  allowed_bytes = 2000 * BYTES_EACH + history_bytes(1000);
  start(1);
  if (!quarantine_Quarantine_set_history_limit(&quarantine, 1000)) abort();
  for (uint64_t n = 0; n < 2000; n++) hold((quarantine_Granule){.address = 0x1000 + n * 16, .size = 16, .tag = 1});

  allowed_bytes = 0;
  for (uint64_t n = 0; n < 2000; n++) {
    if (release().address != 0x1000 + n * 16) abort();
  }

  for (uint64_t n = 0; n < 2000; n++) {
    quarantine_ExplanationOrNone found = quarantine_Quarantine_explain(&quarantine, 0x1000 + n * 16, 1);
    if (found.is_some != (n >= 1000)) abort();
    if (found.is_some && !(found.value.released_at.is_some && found.value.granule.address == 0x1000 + n * 16)) abort();
  }

  // Neither a limit that's refused nor one of 0 needs any memory.
  if (quarantine_Quarantine_set_history_limit(&quarantine, quarantine_max_history_limit + 1)) abort();
  if (!quarantine_Quarantine_set_history_limit(&quarantine, 0)) abort();
  quarantine_drop_Quarantine(&quarantine);
}

static void expect_site(uint64_t n, bool is_known) {
  quarantine_ExplanationOrNone found = quarantine_Quarantine_explain(&quarantine, 0x1000 + n * 16, 1);
  if (found.is_some != is_known || (is_known && found.value.site != n)) abort();
}

static void set_limit(uint64_t limit, uint64_t remembered) {
  if (!quarantine_Quarantine_set_history_limit(&quarantine, limit)) abort();
  if (quarantine_Quarantine_remembered_count(&quarantine) != (int64_t)remembered) abort();
}

static void hold_nth(uint64_t n) {
  quarantine_Granule granule = {.address = 0x1000 + n * 16, .size = 16, .tag = 1};
  if (quarantine_Quarantine_hold_with_site(&quarantine, &granule, n).kind != quarantine_NothingOrRejection_ok) abort();
}

static void release_nth(uint64_t n) {
  if (release().address != 0x1000 + n * 16) abort();
}

static void *lower_to_a_thousand(void *unused) {
  set_limit(1000, 1000);
  return unused;
}

// Returns the bytes that are then in use. With a limit of 0, those are just the records'.
static size_t free_2500_and_release_2000(uint64_t limit) {
  allowed_bytes = SIZE_MAX;
  start(1);
  set_limit(limit, 0);
  for (uint64_t n = 0; n < 2500; n++) hold_nth(n);
  for (uint64_t n = 0; n < 2000; n++) release_nth(n);
  return used_bytes;
}

static void test_lowering_the_limit_with_no_memory_left(void) {
  size_t record_bytes = free_2500_and_release_2000(0);
  for (uint64_t n = 2000; n < 2500; n++) release_nth(n);
  size_t last_record_bytes = used_bytes;
  quarantine_drop_Quarantine(&quarantine);

  // Being short of memory may be a thread's first reason to call the library.
  free_2500_and_release_2000(1048576);
  allowed_bytes = 0;
  pthread_t thread;
  if (pthread_create(&thread, NULL, lower_to_a_thousand, NULL) != 0 || pthread_join(thread, NULL) != 0) abort();
  if (used_bytes - record_bytes > 318144) abort();
  expect_site(999, false);
  expect_site(1000, true);

  for (uint64_t n = 2000; n < 2500; n++) release_nth(n);
  expect_site(1499, false);
  expect_site(1500, true);

  set_limit(1, 1);
  expect_site(2498, false);
  expect_site(2499, true);

  set_limit(0, 0);
  expect_site(2499, false);
  if (used_bytes != last_record_bytes) abort();
  quarantine_drop_Quarantine(&quarantine);
}

static uint64_t draw_limit(unsigned *seed) {
  uint64_t power_of_two = 1 << rand_r(seed) % 13;
  uint64_t limits[] = {0, power_of_two - 1, power_of_two, power_of_two + 1, power_of_two + 2, rand_r(seed) % 5000};
  return rand_r(seed) % 100 == 0 ? 1048576 : limits[rand_r(seed) % 6];
}

// Only a higher limit gets any memory, however full the history is and wherever it has wrapped around.
static void test_any_history_limits(void) {
  allowed_bytes = 2 * BYTES_EACH;
  start(1);
  hold_nth(0);
  release_nth(0);
  size_t record_bytes = used_bytes;

  unsigned seed = 1;
  uint64_t limit = 0, released = 1, remembered = 0;
  for (int round = 0; round < 3000; round++) {
    uint64_t old_limit = limit;
    limit = draw_limit(&seed);
    if (remembered > limit) remembered = limit;
    allowed_bytes = limit > old_limit ? SIZE_MAX : 0;
    set_limit(limit, remembered);
    if (used_bytes - record_bytes > history_bytes(limit)) abort();

    allowed_bytes = used_bytes + 2 * BYTES_EACH;
    for (int left = rand_r(&seed) % 2 ? rand_r(&seed) % 6000 : 0; left > 0; left--) {
      hold_nth(released);
      release_nth(released++);
      if (remembered < limit) remembered++;
    }

    expect_site(released - remembered - 1, false);
    for (uint64_t n = released - remembered; n < released; n += 97) expect_site(n, true);
    expect_site(released - 1, remembered > 0);
  }

  quarantine_drop_Quarantine(&quarantine);
}

enum { RENEWED = 1000000 };

static quarantine_Granule scattered_granule(uint64_t n) {
  return (quarantine_Granule){.address = n * 0x9e3779b97f4a7c15 * 16, .size = 16, .tag = n};
}

static void expect_granule(quarantine_GranuleOrNone found, quarantine_Granule granule) {
  if (!found.is_some || memcmp(&found.value, &granule, sizeof granule) != 0) abort();
}

static void *renew_every_granule(void *unused) {
  for (uint64_t n = 0; n < RENEWED; n++) {
    quarantine_Granule granule = scattered_granule(n);
    expect_granule(quarantine_Quarantine_renew(&quarantine, granule.address + 15), granule);
  }
  return unused;
}

static void test_renewals_with_no_memory_left(void) {
  alarm(60);
  allowed_bytes = (size_t)RENEWED * BYTES_EACH;
  quarantine_Quarantine_new(0, 10, &quarantine);
  for (uint64_t n = 0; n < RENEWED; n++) hold(scattered_granule(n));

  // A fault may be a thread's first reason to call the library. The time is the processor's, which leaves
  // out other programs.
  allowed_bytes = 0;
  ticks = 5;
  clock_t start = clock();
  pthread_t thread;
  if (pthread_create(&thread, NULL, renew_every_granule, NULL) != 0 || pthread_join(thread, NULL) != 0) abort();
  if (clock() - start > 5 * CLOCKS_PER_SEC) abort();

  ticks = 14;
  if (quarantine_Quarantine_release(&quarantine).is_some) abort();
  ticks = 15;
  for (uint64_t n = 0; n < RENEWED; n++) expect_granule(quarantine_Quarantine_release(&quarantine), scattered_granule(n));
  if (quarantine_Quarantine_count(&quarantine) != 0) abort();
  quarantine_drop_Quarantine(&quarantine);
  alarm(0);
}

int main(void) {
  quarantine_use_allocator(&limited);
  test_one_burst(10000);
  test_history_limits();
  test_explanations_with_no_memory_left();
  test_lowering_the_limit_with_no_memory_left();
  test_any_history_limits();
  test_renewals_with_no_memory_left();

  // The addresses go up, go down, or are scattered.
  uint64_t strides[] = {1, -1, 0x9e3779b97f4a7c15};
  for (int i = 0; i < 3; i++) {
    test_every_count(300000, strides[i], 0, 0);
    test_every_count(300000, strides[i], 1, 0);
    test_every_count(300000, strides[i], 7, 0);
  }

  // The first leaves the map's blocks as empty as they can be and not be joined. The second would leave
  // them nearly empty, if they weren't joined.
  test_every_count(70000, 1, 40, 65);
  test_every_count(70000, 1, 40, 4);
}
