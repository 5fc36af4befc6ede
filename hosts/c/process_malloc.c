// Puts a quarantine in front of glibc's allocator, as a shared object for LD_PRELOAD. Unlike
// own_memory.c, it also sees a malloc that the C library or the loader makes on the library's behalf.
#define _GNU_SOURCE
#include <errno.h>
#include <malloc.h>
#include <pthread.h>
#include <string.h>
#include <unistd.h>

#include "quarantine.h"

void *__libc_malloc(size_t size);
void *__libc_calloc(size_t count, size_t size);
void *__libc_realloc(void *block, size_t size);
void __libc_free(void *block);

static void *allocate_zeros(size_t size) { return __libc_calloc(1, size); }

static const quarantine_Allocator glibc = {
  .allocate = __libc_malloc, .allocate_zeros = allocate_zeros, .resize = __libc_realloc, .release = __libc_free};

// A plain mutex would hang if its holder came back for it. This one fails.
static pthread_mutex_t lock = PTHREAD_ERRORCHECK_MUTEX_INITIALIZER_NP;
static quarantine_Quarantine quarantine;
static bool is_started;

uint64_t quarantine_Ticks_now(uint64_t previous) { return previous + 1; }

// stdio might allocate.
static void report(const char *line) {
  if (write(STDERR_FILENO, line, strlen(line)) < 0) _exit(1);
}

static void report_rejection(void) { report("a free was rejected\n"); }

static void enter(void) {
  if (pthread_mutex_lock(&lock) != 0) {
    report("the allocator was called from inside the library\n");
    _exit(1);
  }

  if (is_started) return;
  is_started = true;
  quarantine_use_allocator(&glibc);
  quarantine_Quarantine_new(4096, 10, &quarantine);
}

static void leave(void) { pthread_mutex_unlock(&lock); }

// This and the next three functions need the lock.
static void release_due(void) {
  quarantine_GranuleOrNone released;
  while ((released = quarantine_Quarantine_release(&quarantine)).is_some) {
    __libc_free((void *)released.value.address);
  }
}

static void hold(void *block) {
  quarantine_Granule granule = {.address = (uintptr_t)block, .size = malloc_usable_size(block), .tag = 0};
  if (quarantine_Quarantine_hold(&quarantine, &granule).kind != quarantine_NothingOrRejection_ok) report_rejection();
}

// Unlike `find`, this also notices a pointer into the middle of a held block.
static bool is_held(void *block) {
  quarantine_ExplanationOrNone found = quarantine_Quarantine_explain(&quarantine, (uintptr_t)block, 0);
  return found.is_some && !found.value.released_at.is_some;
}

// glibc's realloc won't do, since it reuses what it gives up at once, even the end of a block that shrinks.
static void *resize_live(void *block, size_t size) {
  if (size == 0) {
    hold(block);
    return NULL;
  }

  size_t room = malloc_usable_size(block);
  if (room / 2 <= size && size <= room) return block;

  // Spare room saves a block that grows in small steps from being copied at each one.
  size_t ample = room + room / 2;
  void *moved = room < size && size < ample ? __libc_malloc(ample) : NULL;
  if (moved == NULL) moved = __libc_malloc(size);
  if (moved == NULL) return size < room ? block : NULL;

  memcpy(moved, block, size < room ? size : room);
  hold(block);
  return moved;
}

void *malloc(size_t size) {
  enter();
  release_due();
  leave();
  return __libc_malloc(size);
}

void *calloc(size_t count, size_t size) {
  enter();
  release_due();
  leave();
  return __libc_calloc(count, size);
}

void *realloc(void *block, size_t size) {
  if (block == NULL) return malloc(size);

  // The check comes before any release, which might be of this block. The lock is kept until the block has
  // been given up, so that no other thread frees it in between.
  enter();
  if (is_held(block)) {
    report_rejection();
    leave();
    errno = EINVAL;
    return NULL;
  }

  release_due();
  void *resized = resize_live(block, size);
  leave();
  return resized;
}

void free(void *block) {
  if (block == NULL) return;
  enter();
  hold(block);
  leave();
}
