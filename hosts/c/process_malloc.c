// A sample of a process's malloc, which puts a quarantine in front of glibc's allocator. It shows how to lock,
// resize and fork. Compile it with -fPIC -shared, and name the shared object in LD_PRELOAD.
#define _GNU_SOURCE
#include <dlfcn.h>
#include <errno.h>
#include <malloc.h>
#include <pthread.h>
#include <string.h>
#include <unistd.h>

#include "quarantine.h"

void *__libc_malloc(size_t size);
void *__libc_calloc(size_t count, size_t size);
void *__libc_realloc(void *block, size_t size);
void __libc_free(void *block);
void _IO_list_lock(void);
void _IO_list_unlock(void);
void _IO_list_resetlock(void);

// The budget is in bytes, and the minimum age in ticks.
enum { BUDGET = 4096, MIN_AGE = 10 };

static void *allocate_zeros(size_t size) { return __libc_calloc(1, size); }

static const quarantine_Allocator glibc = {
  .allocate = __libc_malloc, .allocate_zeros = allocate_zeros, .resize = __libc_realloc, .release = __libc_free};

// A plain mutex would hang if its holder came back for it. This one fails.
static pthread_mutex_t lock = PTHREAD_ERRORCHECK_MUTEX_INITIALIZER_NP;
static quarantine_Quarantine quarantine;
static bool is_started;

// Each reading takes one tick. A real allocator might read a clock.
uint64_t quarantine_Ticks_now(uint64_t previous) { return previous + 1; }

// stdio might allocate.
static void report(const char *line) {
  if (write(STDERR_FILENO, line, strlen(line)) < 0) _exit(1);
}

static void report_rejection(void) { report("a free was rejected\n"); }

static void enter(void) {
  if (pthread_mutex_lock(&lock) != 0) {
    report("the allocator was called from inside the library\n");
    _exit(1);
  }

  if (is_started) return;
  is_started = true;
  quarantine_use_allocator(&glibc);
  quarantine_Quarantine_new(BUDGET, MIN_AGE, &quarantine);
}

static void leave(void) { pthread_mutex_unlock(&lock); }

// This and the next three functions need the lock.
static void release_due(void) {
  quarantine_GranuleOrNone released;
  while ((released = quarantine_Quarantine_release(&quarantine)).is_some) {
    __libc_free((void *)released.value.address);
  }
}

static void hold(void *block) {
  quarantine_Granule granule = {.address = (uintptr_t)block, .size = malloc_usable_size(block), .tag = 0};
  if (quarantine_Quarantine_hold(&quarantine, &granule).kind != quarantine_NothingOrRejection_ok) report_rejection();
}

// Unlike `find`, this also notices a pointer into the middle of a held block.
static bool is_held(void *block) {
  quarantine_ExplanationOrNone found = quarantine_Quarantine_explain(&quarantine, (uintptr_t)block, 0);
  return found.is_some && !found.value.released_at.is_some;
}

// glibc's realloc won't do, since it reuses what it gives up at once, even the end of a block that shrinks.
static void *resize_live(void *block, size_t size) {
  if (size == 0) {
    hold(block);
    return NULL;
  }

  size_t room = malloc_usable_size(block);
  if (room / 2 <= size && size <= room) return block;

  // Spare room saves a block that grows in small steps from being copied at each one.
  size_t ample = room + room / 2;
  void *moved = room < size && size < ample ? __libc_malloc(ample) : NULL;
  if (moved == NULL) moved = __libc_malloc(size);
  if (moved == NULL) return size < room ? block : NULL;

  memcpy(moved, block, size < room ? size : room);
  hold(block);
  return moved;
}

void *malloc(size_t size) {
  enter();
  release_due();
  leave();
  return __libc_malloc(size);
}

void *calloc(size_t count, size_t size) {
  enter();
  release_due();
  leave();
  return __libc_calloc(count, size);
}

void *realloc(void *block, size_t size) {
  if (block == NULL) return malloc(size);

  // The check comes before any release, which might be of this block. The lock is kept until the block has
  // been given up, so that no other thread frees it in between.
  enter();
  if (is_held(block)) {
    report_rejection();
    leave();
    errno = EINVAL;
    return NULL;
  }

  release_due();
  void *resized = resize_live(block, size);
  leave();
  return resized;
}

void free(void *block) {
  if (block == NULL) return;
  enter();
  hold(block);
  leave();
}

// A fork keeps the lock throughout, so that the child gets a whole quarantine. It takes the lock last of all,
// since a thread may be allocating while it has any other. So stdio's, which fork would take later, comes first.
static void before_fork(void) {
  _IO_list_lock();
  enter();
}

static void after_fork_in_parent(void) {
  leave();
  _IO_list_unlock();
}

// The child's thread has a new id, so the mutex would refuse to be unlocked by it.
static void after_fork_in_child(void) {
  lock = (pthread_mutex_t)PTHREAD_ERRORCHECK_MUTEX_INITIALIZER_NP;
  _IO_list_resetlock();
}

typedef void Handler(void);
static int (*register_with_glibc)(Handler *before, Handler *in_parent, Handler *in_child, void *owner);

static void register_own_handlers(void) {
  register_with_glibc = dlsym(RTLD_NEXT, "__register_atfork");
  if (register_with_glibc(before_fork, after_fork_in_parent, after_fork_in_child, NULL) != 0) _exit(1);
}

__attribute__((constructor)) static void watch_forks(void) {
  static pthread_once_t once = PTHREAD_ONCE_INIT;
  pthread_once(&once, register_own_handlers);
}

// The handlers that were registered first run closest to the fork, and those have to be the ones above. Another
// library's constructor may run before this file's, but its pthread_atfork comes through here.
int __register_atfork(Handler *before, Handler *in_parent, Handler *in_child, void *owner) {
  watch_forks();
  return register_with_glibc(before, in_parent, in_child, owner);
}
