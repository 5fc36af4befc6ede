// Tests the calls that have to work when there's no memory left: a release, an explanation, a renewal and
// a lowering of the history limit.
#include <pthread.h>

#include "limited_memory.h"

// A fault, or being short of memory, may be a thread's first reason to call the library.
static void on_a_new_thread(void *(*work)(void *)) {
  pthread_t thread;
  EXPECT(pthread_create(&thread, NULL, work, NULL) == 0 && pthread_join(thread, NULL) == 0);
}

static void test_explanations(void) {
  allowed_bytes = 2000 * BYTES_EACH + history_bytes(1000);
  start(0, 0);
  set_limit(1000, 0);
  for (uint64_t n = 0; n < 2000; n++) hold_nth(n);

  allowed_bytes = 0;
  for (uint64_t n = 0; n < 2000; n++) release_nth(n);
  for (uint64_t n = 0; n < 2000; n++) expect_remembered(n, n >= 1000);

  // Neither a limit that's refused nor one of 0 needs any memory.
  EXPECT(!quarantine_Quarantine_set_history_limit(&quarantine, quarantine_max_history_limit + 1));
  set_limit(0, 0);
  finish();
}

static void *lower_to_a_thousand(void *unused) {
  set_limit(1000, 1000);
  return unused;
}

// Returns the bytes that are then in use. With a limit of 0, those are just the records'.
static size_t free_2500_and_release_2000(uint64_t limit) {
  allowed_bytes = SIZE_MAX;
  start(0, 0);
  set_limit(limit, 0);
  for (uint64_t n = 0; n < 2500; n++) hold_nth(n);
  for (uint64_t n = 0; n < 2000; n++) release_nth(n);
  return used_bytes;
}

static void test_lowering_the_limit(void) {
  size_t record_bytes = free_2500_and_release_2000(0);
  for (uint64_t n = 2000; n < 2500; n++) release_nth(n);
  size_t last_record_bytes = used_bytes;
  finish();

  free_2500_and_release_2000(1048576);
  allowed_bytes = 0;
  on_a_new_thread(lower_to_a_thousand);
  EXPECT(used_bytes - record_bytes <= history_bytes(1000));
  expect_remembered(999, false);
  expect_remembered(1000, true);

  for (uint64_t n = 2000; n < 2500; n++) release_nth(n);
  expect_remembered(1499, false);
  expect_remembered(1500, true);

  set_limit(1, 1);
  expect_remembered(2498, false);
  expect_remembered(2499, true);

  set_limit(0, 0);
  expect_remembered(2499, false);
  EXPECT(used_bytes == last_record_bytes);
  finish();
}

enum { RENEWED = 1000000 };

static void *renew_every_granule(void *unused) {
  for (uint64_t n = 0; n < RENEWED; n++) {
    quarantine_Granule granule = scattered_granule(n);
    EXPECT(gives(quarantine_Quarantine_renew(&quarantine, last_byte(granule)), granule));
  }
  return unused;
}

static void test_renewals(void) {
  alarm(60);
  allowed_bytes = (size_t)RENEWED * BYTES_EACH;
  start(0, 10);
  for (uint64_t n = 0; n < RENEWED; n++) hold(scattered_granule(n));

  allowed_bytes = 0;
  ticks = 5;
  on_a_new_thread(renew_every_granule);

  ticks = 14;
  EXPECT(!quarantine_Quarantine_release(&quarantine).is_some);
  ticks = 15;
  for (uint64_t n = 0; n < RENEWED; n++) EXPECT(is_same(release(), scattered_granule(n)));
  EXPECT(quarantine_Quarantine_count(&quarantine) == 0);
  finish();
  alarm(0);
}

int main(void) {
  quarantine_use_allocator(&limited);
  RUN(test_explanations());
  RUN(test_lowering_the_limit());
  RUN(test_renewals());
  EXPECT(used_bytes == 0);
}
