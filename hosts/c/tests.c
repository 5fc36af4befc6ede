// Tests the built library through its C header.
#include <pthread.h>
#include <signal.h>
#include <stdio.h>
#include <stdlib.h>
#include <string.h>
#include <sys/resource.h>
#include <sys/wait.h>
#include <unistd.h>

#include "quarantine.h"

#define EXPECT(condition)                                                     \
  do {                                                                        \
    if (!(condition)) {                                                       \
      fprintf(stderr, "%s:%d: failed: %s\n", __FILE__, __LINE__, #condition); \
      exit(1);                                                                \
    }                                                                         \
  } while (0)

static quarantine_Quarantine quarantine;
static uint64_t ticks;

uint64_t quarantine_Ticks_now(uint64_t previous) {
  (void)previous;
  return ticks;
}

static quarantine_Granule nth_granule(uint64_t n) {
  return (quarantine_Granule){.address = 0x7f0000000000 + n * 16, .size = 16, .tag = n % 16};
}

static bool is_same(quarantine_Granule a, quarantine_Granule b) {
  return a.address == b.address && a.size == b.size && a.tag == b.tag;
}

static quarantine_NothingOrRejection hold(quarantine_Granule granule) {
  return quarantine_Quarantine_hold(&quarantine, &granule);
}

static void hold_range(uint64_t from, uint64_t to) {
  for (uint64_t n = from; n < to; n++) EXPECT(hold(nth_granule(n)).kind == quarantine_NothingOrRejection_ok);
}

// Expects exactly these granules to be due, in order.
static void expect_released(uint64_t from, uint64_t to) {
  for (uint64_t n = from; n < to; n++) {
    quarantine_GranuleOrNone released = quarantine_Quarantine_release(&quarantine);
    EXPECT(released.is_some && is_same(released.value, nth_granule(n)));
  }
  EXPECT(!quarantine_Quarantine_release(&quarantine).is_some);
}

static uint64_t bytes_held(void) { return quarantine_Quarantine_bytes_held(&quarantine); }

// Each test begins at tick 0, with an empty quarantine that has these limits.
enum { BUDGET = 100 * 16, MIN_AGE = 10 };

static void test_large_bursts(void) {
  enum { BURST = 1000000 };
  hold_range(0, BURST);
  ticks = 5;
  hold_range(BURST, 2 * BURST);
  EXPECT(bytes_held() == 2 * BURST * 16);

  ticks = 9;
  expect_released(0, 0);
  ticks = 10;
  expect_released(0, BURST);
  ticks = 15;
  expect_released(BURST, 2 * BURST - 100);
  EXPECT(bytes_held() == BUDGET && quarantine_Quarantine_count(&quarantine) == 100);
}

static void test_budget_changes(void) {
  hold_range(0, 200);
  ticks = 10;
  quarantine_Quarantine_set_budget(&quarantine, UINT64_MAX);
  expect_released(0, 0);
  quarantine_Quarantine_set_budget(&quarantine, 200 * 16 - 1);
  expect_released(0, 1);

  hold_range(200, 210);
  quarantine_Quarantine_set_budget(&quarantine, 0);
  expect_released(1, 200);
  ticks = 20;
  expect_released(200, 210);
  EXPECT(bytes_held() == 0);
}

static void test_double_free(void) {
  hold_range(0, 101);
  ticks = 9;
  quarantine_Granule again = {.address = nth_granule(0).address, .size = 4096, .tag = 7};
  quarantine_NothingOrRejection result = hold(again);
  EXPECT(result.kind == quarantine_NothingOrRejection_failed);
  EXPECT(result.failed.kind == quarantine_Rejection_double_free);
  EXPECT(is_same(result.failed.double_free, nth_granule(0)));
  EXPECT(bytes_held() == 101 * 16);

  // The granule has kept its age, its place in line, its size and its tag.
  ticks = 10;
  expect_released(0, 1);
  EXPECT(hold(again).kind == quarantine_NothingOrRejection_ok);
}

static void test_impossible_size(void) {
  quarantine_NothingOrRejection result = hold((quarantine_Granule){.address = 16, .size = UINT64_MAX, .tag = 0});
  EXPECT(result.kind == quarantine_NothingOrRejection_failed);
  EXPECT(result.failed.kind == quarantine_Rejection_impossible_size);
  EXPECT(quarantine_Quarantine_count(&quarantine) == 0);
}

static void expect_abort_over_ticks(void (*call)(void)) {
  int errors[2], status;
  EXPECT(pipe(errors) == 0);
  pid_t child = fork();
  EXPECT(child >= 0);
  if (child == 0) {
    setrlimit(RLIMIT_CORE, &(struct rlimit){0, 0});
    dup2(errors[1], STDERR_FILENO);
    call();
    _exit(0);
  }

  close(errors[1]);
  EXPECT(waitpid(child, &status, 0) == child && WIFSIGNALED(status) && WTERMSIG(status) == SIGABRT);
  char message[1000] = {0};
  EXPECT(read(errors[0], message, sizeof message - 1) > 0);
  EXPECT(strstr(message, "Ticks.now") != NULL);
  close(errors[0]);
}

static void hold_another(void) { hold(nth_granule(101)); }
static void release_one(void) { quarantine_Quarantine_release(&quarantine); }

static void test_ticks_going_backwards(void) {
  hold_range(0, 101);
  ticks = 8;
  expect_released(0, 0);

  // This is later than every free, so only the last reading shows that it's wrong.
  ticks = 7;
  expect_abort_over_ticks(hold_another);
  expect_abort_over_ticks(release_one);
}

enum { THREADS = 4, CONTESTED = 50000 };
static pthread_mutex_t lock = PTHREAD_MUTEX_INITIALIZER;
static pthread_barrier_t starting_line;
static int times_accepted[CONTESTED];

static void *free_every_granule(void *unused) {
  pthread_barrier_wait(&starting_line);
  for (uint64_t n = 0; n < CONTESTED; n++) {
    pthread_mutex_lock(&lock);
    times_accepted[n] += hold(nth_granule(n)).kind == quarantine_NothingOrRejection_ok;
    pthread_mutex_unlock(&lock);
  }
  return unused;
}

static void test_threads_freeing_the_same_granules(void) {
  pthread_t threads[THREADS];
  pthread_barrier_init(&starting_line, NULL, THREADS);
  for (int i = 0; i < THREADS; i++) EXPECT(pthread_create(&threads[i], NULL, free_every_granule, NULL) == 0);
  for (int i = 0; i < THREADS; i++) pthread_join(threads[i], NULL);

  for (int n = 0; n < CONTESTED; n++) EXPECT(times_accepted[n] == 1);
  ticks = 10;
  expect_released(0, CONTESTED - 100);
}

int main(void) {
  void (*tests[])(void) = {
    test_large_bursts,    test_budget_changes,        test_double_free,
    test_impossible_size, test_ticks_going_backwards, test_threads_freeing_the_same_granules,
  };

  for (size_t i = 0; i < sizeof tests / sizeof *tests; i++) {
    ticks = 0;
    quarantine_Quarantine_new(BUDGET, MIN_AGE, &quarantine);
    tests[i]();
    quarantine_drop_Quarantine(&quarantine);
  }
}
