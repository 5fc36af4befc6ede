// Tests the allocator in process_malloc.c, since real ones will be copied from it. This is an ordinary
// program, which test/release.sh runs with that one preloaded.
#define _GNU_SOURCE
#include <fcntl.h>
#include <malloc.h>
#include <pthread.h>
#include <stdbool.h>
#include <stdint.h>
#include <stdio.h>
#include <stdlib.h>
#include <string.h>
#include <sys/wait.h>
#include <unistd.h>

#define EXPECT(condition)                                                            \
  do {                                                                               \
    if (!(condition)) {                                                              \
      dprintf(STDOUT_FILENO, "%s:%d: failed: %s\n", __FILE__, __LINE__, #condition); \
      _exit(1);                                                                      \
    }                                                                                \
  } while (0)

// Standard error goes into this pipe.
static int reports[2];

// Returns how many reports there have been since the last call.
static int new_reports(void) {
  static const char expected[] = "a free was rejected\n";
  char line[sizeof expected] = {0};
  int count = 0;
  for (; read(reports[0], line, sizeof line - 1) > 0; count++) EXPECT(strcmp(line, expected) == 0);
  return count;
}

static void expect_held(void *block) {
  EXPECT(new_reports() == 0);
  free(block);
  EXPECT(new_reports() == 1);
}

static void expect_normal_exit(pid_t child) {
  int status;
  EXPECT(child > 0 && waitpid(child, &status, 0) == child);
  EXPECT(WIFEXITED(status) && WEXITSTATUS(status) == 0);
}

static void test_resizing_a_held_block(void) {
  void *block = malloc(100);
  free(block);
  EXPECT(realloc(block, 100) == NULL && new_reports() == 1);
  EXPECT(realloc(block, 10000) == NULL && new_reports() == 1);
  expect_held(block);

  void *kept[1000];
  for (int i = 0; i < 1000; i++) {
    kept[i] = malloc(100);
    free(malloc(100));
    for (int j = 0; j < i; j++) EXPECT(kept[i] != kept[j]);
  }
}

static void test_moving_a_live_block(void) {
  char *block = malloc(100);
  for (int i = 0; i < 100; i++) block[i] = i;
  EXPECT(malloc(100) != NULL);

  char *moved = realloc(block, 10000);
  EXPECT(moved != NULL && moved != block);
  for (int i = 0; i < 100; i++) EXPECT(moved[i] == i);
  EXPECT(malloc(100) != block);
  expect_held(block);
}

static void test_resizing_to_nothing(void) {
  void *block = malloc(100);
  EXPECT(realloc(block, 0) == NULL);
  EXPECT(malloc(100) != block);
  expect_held(block);
}

static void test_resizing_a_null_pointer(void) { EXPECT(malloc_usable_size(realloc(NULL, 100)) >= 100); }

int main(void) {
  void (*tests[])(void) = {
    test_resizing_a_held_block,
    test_moving_a_live_block,
    test_resizing_to_nothing,
    test_resizing_a_null_pointer,
  };

  // Each test has its own process, in which nothing has been freed yet.
  EXPECT(pipe2(reports, O_NONBLOCK) == 0 && dup2(reports[1], STDERR_FILENO) >= 0);
  for (size_t i = 0; i < sizeof tests / sizeof *tests; i++) {
    pid_t child = fork();
    if (child == 0) {
      alarm(60);
      tests[i]();
      EXPECT(new_reports() == 0);
      _exit(0);
    }
    expect_normal_exit(child);
  }
}
