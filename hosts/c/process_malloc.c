// Puts a quarantine in front of glibc's allocator, as a shared object for LD_PRELOAD. Unlike
// own_memory.c, it also sees a malloc that the C library or the loader makes on the library's behalf.
#define _GNU_SOURCE
#include <malloc.h>
#include <pthread.h>
#include <string.h>
#include <unistd.h>

#include "quarantine.h"

void *__libc_malloc(size_t size);
void *__libc_calloc(size_t count, size_t size);
void *__libc_realloc(void *block, size_t size);
void __libc_free(void *block);

static void *allocate_zeros(size_t size) { return __libc_calloc(1, size); }

static const quarantine_Allocator glibc = {
  .allocate = __libc_malloc, .allocate_zeros = allocate_zeros, .resize = __libc_realloc, .release = __libc_free};

// A plain mutex would hang if its holder came back for it. This one fails.
static pthread_mutex_t lock = PTHREAD_ERRORCHECK_MUTEX_INITIALIZER_NP;
static quarantine_Quarantine quarantine;
static bool is_started;

uint64_t quarantine_Ticks_now(uint64_t previous) { return previous + 1; }

// stdio might allocate.
static void report(const char *line) {
  if (write(STDERR_FILENO, line, strlen(line)) < 0) _exit(1);
}

static void enter(void) {
  if (pthread_mutex_lock(&lock) != 0) {
    report("the allocator was called from inside the library\n");
    _exit(1);
  }

  if (is_started) return;
  is_started = true;
  quarantine_use_allocator(&glibc);
  quarantine_Quarantine_new(4096, 10, &quarantine);
}

static void release_due(void) {
  enter();
  quarantine_GranuleOrNone released;
  while ((released = quarantine_Quarantine_release(&quarantine)).is_some) {
    __libc_free((void *)released.value.address);
  }
  pthread_mutex_unlock(&lock);
}

void *malloc(size_t size) {
  release_due();
  return __libc_malloc(size);
}

void *calloc(size_t count, size_t size) {
  release_due();
  return __libc_calloc(count, size);
}

// A real allocator would quarantine the old block too.
void *realloc(void *block, size_t size) {
  release_due();
  return __libc_realloc(block, size);
}

void free(void *block) {
  if (block == NULL) return;
  enter();
  quarantine_Granule granule = {.address = (uintptr_t)block, .size = malloc_usable_size(block), .tag = 0};
  if (quarantine_Quarantine_hold(&quarantine, &granule).kind != quarantine_NothingOrRejection_ok) {
    report("a free was rejected\n");
  }
  pthread_mutex_unlock(&lock);
}
