// Tests the allocator in process_malloc.c, since real ones will be copied from it. This is an ordinary
// program, which test/samples.sh runs with that one preloaded.
#define _GNU_SOURCE
#include <errno.h>
#include <fcntl.h>
#include <malloc.h>
#include <pthread.h>
#include <signal.h>
#include <stdatomic.h>
#include <stdbool.h>
#include <stdint.h>
#include <stdio.h>
#include <stdlib.h>
#include <string.h>
#include <sys/wait.h>
#include <unistd.h>

#include "expect.h"

// Standard error goes into this pipe.
static int reports[2];

// Returns how many reports there have been since the last call.
static int new_reports(void) {
  static const char expected[] = "a free was rejected\n";
  char line[sizeof expected] = {0};
  int count = 0;
  for (; read(reports[0], line, sizeof line - 1) > 0; count++) EXPECT(strcmp(line, expected) == 0);
  return count;
}

static void expect_held(void *block) {
  EXPECT(new_reports() == 0);
  free(block);
  EXPECT(new_reports() == 1);
}

static void expect_filled(char *start, size_t size, char byte) {
  for (size_t at = 0; at < size; at++) EXPECT(start[at] == byte);
}

static void expect_normal_exit(pid_t child) {
  int status;
  EXPECT(child > 0 && waitpid(child, &status, 0) == child);
  EXPECT(WIFEXITED(status) && WEXITSTATUS(status) == 0);
}

static void test_resizing_a_held_block(void) {
  void *block = malloc(100);
  free(block);
  EXPECT(realloc(block, 100) == NULL && new_reports() == 1);
  EXPECT(realloc(block, 10000) == NULL && new_reports() == 1);
  expect_held(block);

  void *kept[1000];
  for (int i = 0; i < 1000; i++) {
    kept[i] = malloc(100);
    free(malloc(100));
    for (int j = 0; j < i; j++) EXPECT(kept[i] != kept[j]);
  }
}

static void test_moving_a_live_block(void) {
  char *block = malloc(100);
  for (int i = 0; i < 100; i++) block[i] = i;
  EXPECT(malloc(100) != NULL);

  char *moved = realloc(block, 10000);
  EXPECT(moved != NULL && moved != block);
  for (int i = 0; i < 100; i++) EXPECT(moved[i] == i);
  EXPECT(malloc(100) != block);
  expect_held(block);
}

static void expect_resize_to_be_rejected(void *block, size_t size) {
  errno = 0;
  EXPECT(realloc(block, size) == NULL && errno == EINVAL);
  EXPECT(new_reports() == 1);
}

static void test_shrinking_a_live_block(void) {
  char *block = memset(malloc(1000), 7, 1000);
  EXPECT(realloc(block, 600) == block);
  char *moved = realloc(block, 400);
  EXPECT(moved != NULL && moved != block);
  expect_filled(moved, 400, 7);
  EXPECT(new_reports() == 0);

  expect_resize_to_be_rejected(block + 8, 50);
  expect_resize_to_be_rejected(block, 0);
  free(moved);
  expect_held(block);
}

static void test_resizing_to_nothing(void) {
  void *block = malloc(100);
  EXPECT(realloc(block, 0) == NULL);
  EXPECT(malloc(100) != block);
  expect_held(block);
}

static void test_resizing_a_null_pointer(void) { EXPECT(malloc_usable_size(realloc(NULL, 100)) >= 100); }

// These are the limits that process_malloc.c should have. test/samples.sh checks that it names the same ones.
enum { BUDGET = 4096, MIN_AGE = 10 };

// Each allocation takes a tick, so the last of these blocks would be released by the next one.
static void test_resizing_a_block_that_is_due(void) {
  for (int age = 0; age < MIN_AGE; age++) {
    void *block = malloc(2 * BUDGET);
    free(block);
    for (int i = 0; i < age; i++) EXPECT(malloc(1) != NULL);
    for (int i = 0; i < 2 * MIN_AGE; i++) EXPECT(realloc(block, 100) == NULL && new_reports() == 1);
    expect_held(block);
  }
}

// A block's size is all that it has room for. Each live one is filled with its own index.
typedef struct {
  char *start;
  size_t size;
} Block;

enum { LIVE_COUNT = 32 };
static Block live[LIVE_COUNT];

// These are the latest blocks to be given up, as far as they fit in the budget. So they must be held.
static Block held[BUDGET];
static size_t held_count, held_bytes;

static bool is_apart(Block a, Block b) { return a.start + a.size <= b.start || b.start + b.size <= a.start; }

static void give_up(int i) {
  if (live[i].start == NULL) return;
  held[held_count++] = live[i];
  held_bytes += live[i].size;
  live[i] = (Block){NULL, 0};
  while (held_bytes > BUDGET) {
    held_bytes -= held[0].size;
    memmove(held, held + 1, --held_count * sizeof *held);
  }
}

static void keep(int i, char *start, size_t size) {
  Block block = {start, malloc_usable_size(start)};
  EXPECT(start != NULL && block.size >= size);
  for (int j = 0; j < LIVE_COUNT; j++) EXPECT(j == i || is_apart(block, live[j]));
  for (size_t j = 0; j < held_count; j++) EXPECT(is_apart(block, held[j]));
  memset(start, i, block.size);
  live[i] = block;
}

static void resize_and_check(int i, size_t size, void *(*resize)(void *, size_t)) {
  Block old = live[i];
  char *resized = resize(old.start, size);
  if (size > PTRDIFF_MAX) {
    EXPECT(resized == NULL);
    return;
  }

  // A block that stays in place mustn't let part of itself be reused.
  if (resized == old.start) EXPECT(malloc_usable_size(resized) >= old.size);
  else give_up(i);

  if (size == 0 && old.start != NULL) {
    EXPECT(resized == NULL);
  } else {
    expect_filled(resized, size < old.size ? size : old.size, i);
    keep(i, resized, size);
  }
}

static void *resize_as_array(void *block, size_t size) { return reallocarray(block, size, 1); }

// Whatever the calls, a new block shares no byte with a live or held one, and just the bad calls are reported.
static void test_any_calls(void) {
  unsigned seed = 1;
  for (int n = 0; n < 300000; n++) {
    int choice = rand_r(&seed) % 10, i = rand_r(&seed) % LIVE_COUNT;
    size_t sizes[] = {0, 24, 100, live[i].size, rand_r(&seed) % 300, rand_r(&seed) % (2 * BUDGET), SIZE_MAX};
    size_t size = sizes[rand_r(&seed) % 7];
    void *(*resize)(void *, size_t) = rand_r(&seed) % 2 ? realloc : resize_as_array;
    expect_filled(live[i].start, live[i].size, i);

    if (choice < 3 && held_count > 0) {
      Block block = held[rand_r(&seed) % held_count];
      if (choice == 0) free(block.start);
      else EXPECT(resize(block.start + (choice == 1 ? 0 : rand_r(&seed) % block.size), size) == NULL);
      EXPECT(new_reports() == 1);
    } else if (choice < 7) {
      resize_and_check(i, size, resize);
    } else if (live[i].start != NULL) {
      free(live[i].start);
      give_up(i);
    } else if (size <= PTRDIFF_MAX) {
      keep(i, choice == 7 ? calloc(size, 1) : malloc(size), size);
    }
    EXPECT(new_reports() == 0);
  }
}

enum { THREADS = 4, ROUNDS = 5000 };
static pthread_barrier_t barrier;
static void *contested;

// Half of the threads free the block, and the others move it.
static void *give_up_contested(void *number) {
  for (int round = 0; round < ROUNDS; round++) {
    pthread_barrier_wait(&barrier);
    if ((uintptr_t)number % 2) free(contested);
    else free(realloc(contested, 1000));
    pthread_barrier_wait(&barrier);
  }
  return NULL;
}

static void test_threads_giving_up_the_same_block(void) {
  pthread_t threads[THREADS];
  pthread_barrier_init(&barrier, NULL, THREADS + 1);
  for (uintptr_t i = 0; i < THREADS; i++) EXPECT(pthread_create(&threads[i], NULL, give_up_contested, (void *)i) == 0);
  for (int round = 0; round < ROUNDS; round++) {
    contested = malloc(100);
    pthread_barrier_wait(&barrier);
    pthread_barrier_wait(&barrier);
    EXPECT(new_reports() == THREADS - 1);
  }
  for (int i = 0; i < THREADS; i++) pthread_join(threads[i], NULL);
}

// If each of these resizes copied the block, they would take many minutes.
static void test_growing_a_block_in_small_steps(void) {
  char *block = NULL;
  for (size_t size = 16; size <= 16 << 20; size += 16) EXPECT((block = realloc(block, size)) != NULL);
  EXPECT(malloc_usable_size(realloc(block, 100)) < 2 * BUDGET);
}

static atomic_long loops;

static void *allocate_forever(void *unused) {
  for (;; loops++) free(malloc(64));
  return unused;
}

static void expect_loops_to_go_on(void) {
  for (long before = loops; loops < before + 100;) sched_yield();
}

static void test_forking_beside_a_thread(void) {
  pthread_t thread;
  EXPECT(pthread_create(&thread, NULL, allocate_forever, NULL) == 0);
  for (int i = 0; i < 40; i++) {
    expect_loops_to_go_on();
    pid_t child = fork();
    if (child == 0) {
      alarm(1);
      free(malloc(10));
      exit(0);
    }
    expect_normal_exit(child);
  }
  expect_loops_to_go_on();
}

static void test_double_free_after_a_fork(void) {
  void *block = malloc(100);
  free(block);
  pid_t child = fork();
  if (child == 0) {
    expect_held(block);
    exit(0);
  }
  expect_normal_exit(child);
  expect_held(block);
}

static void use_every_call(void) {
  free(realloc(malloc(64), 1000));
  free(calloc(10, 10));
}

// This stands for a library that allocates under its own lock, and keeps that lock across a fork. Its fork
// handlers allocate too, and were registered before the allocator's constructor ran.
static pthread_mutex_t library_lock = PTHREAD_MUTEX_INITIALIZER;
static bool is_library_in_use;

static void enter_library(void) {
  if (!is_library_in_use) return;
  pthread_mutex_lock(&library_lock);
  use_every_call();
}

static void leave_library(void) {
  if (!is_library_in_use) return;
  use_every_call();
  pthread_mutex_unlock(&library_lock);
}

static void start_library(void) { pthread_atfork(enter_library, leave_library, leave_library); }

__attribute__((used, section(".preinit_array"))) static void (*const before_any_constructor)(void) = start_library;

static void use_library(void) {
  enter_library();
  leave_library();
}

// This allocates while it has a stream's lock. The next one waits for that while it has the lock on the list
// of streams, which fork takes too.
static void read_a_line(void) {
  static FILE *stream;
  if (stream == NULL) EXPECT((stream = fmemopen("a line\n", 7, "r")) != NULL);
  char *line = NULL;
  rewind(stream);
  EXPECT(getline(&line, &(size_t){0}, stream) == 7);
  free(line);
}

static void flush_every_stream(void) { fflush(NULL); }

static void *repeat(void *work) {
  for (;; loops++) ((void (*)(void))work)();
  return NULL;
}

static void *call_once(void *work) {
  ((void (*)(void))work)();
  return NULL;
}

// Each child can allocate, on any thread, and can fork in its turn.
static void fork_and_check(int generations) {
  pid_t child = fork();
  if (child == 0) {
    alarm(10);
    for (int i = 0; i < 100; i++) use_every_call();
    pthread_t thread;
    EXPECT(pthread_create(&thread, NULL, call_once, flush_every_stream) == 0 && pthread_join(thread, NULL) == 0);
    EXPECT(pthread_create(&thread, NULL, call_once, use_every_call) == 0 && pthread_join(thread, NULL) == 0);
    if (generations > 1) fork_and_check(generations - 1);
    _exit(0);
  }
  expect_normal_exit(child);
}

static void fork_many_times(void) {
  for (int i = 0; i < 100; i++) fork_and_check(2);
}

// Neither side of a fork hangs, whatever the other threads are doing, even if that's forking.
static void test_forking_at_any_time(void) {
  fork_and_check(2);

  is_library_in_use = true;
  void (*work[])(void) = {use_every_call, use_library, read_a_line, flush_every_stream};
  pthread_t thread;
  for (size_t i = 0; i < sizeof work / sizeof *work; i++) EXPECT(pthread_create(&thread, NULL, repeat, work[i]) == 0);
  EXPECT(pthread_create(&thread, NULL, call_once, fork_many_times) == 0);
  fork_many_times();
  EXPECT(pthread_join(thread, NULL) == 0);
  expect_loops_to_go_on();
}

// Nothing has been freed yet in a test's own process.
static void in_own_process(void (*test)(void)) {
  pid_t child = fork();
  if (child == 0) {
    setpgid(0, 0);
    alarm(60);
    test();
    EXPECT(new_reports() == 0);
    _exit(0);
  }

  // A test that fails may leave a child that hangs.
  EXPECT(child > 0 && waitid(P_PID, child, &(siginfo_t){0}, WEXITED | WNOWAIT) == 0);
  kill(-child, SIGKILL);
  expect_normal_exit(child);
}

int main(void) {
  EXPECT(pipe2(reports, O_NONBLOCK) == 0 && dup2(reports[1], STDERR_FILENO) >= 0);
  RUN(in_own_process(test_resizing_a_held_block));
  RUN(in_own_process(test_moving_a_live_block));
  RUN(in_own_process(test_shrinking_a_live_block));
  RUN(in_own_process(test_resizing_to_nothing));
  RUN(in_own_process(test_resizing_a_null_pointer));
  RUN(in_own_process(test_resizing_a_block_that_is_due));
  RUN(in_own_process(test_any_calls));
  RUN(in_own_process(test_threads_giving_up_the_same_block));
  RUN(in_own_process(test_growing_a_block_in_small_steps));
  RUN(in_own_process(test_forking_beside_a_thread));
  RUN(in_own_process(test_double_free_after_a_fork));
  RUN(in_own_process(test_forking_at_any_time));
}
