// An allocator that is the process's malloc mustn't be called back from inside its own free. This
// gives the library pages of its own for its records, and checks that it then leaves malloc alone.
// It's linked with --wrap for malloc, calloc, realloc and free.
#define _GNU_SOURCE
#include <stdio.h>
#include <stdlib.h>
#include <sys/mman.h>

#include "quarantine.h"

static void fail(const char *why) {
  fprintf(stderr, "own_memory: %s\n", why);
  exit(1);
}

void __wrap_malloc(void) { fail("malloc was called"); }
void __wrap_calloc(void) { fail("calloc was called"); }
void __wrap_realloc(void) { fail("realloc was called"); }
void __wrap_free(void) { fail("free was called"); }

// This comes before each block, and keeps the block aligned as malloc's are.
typedef union {
  size_t mapped_size;
  max_align_t alignment;
} Header;

static size_t mapped_bytes;

static void *finish_block(Header *header, size_t mapped_size) {
  if (header == MAP_FAILED) return NULL;
  mapped_bytes += mapped_size - header->mapped_size;  // A new mapping is all zeros.
  header->mapped_size = mapped_size;
  return header + 1;
}

static void *map_block(size_t size) {
  size += sizeof(Header);
  return finish_block(mmap(NULL, size, PROT_READ | PROT_WRITE, MAP_PRIVATE | MAP_ANONYMOUS, -1, 0), size);
}

static void *resize_block(void *block, size_t size) {
  if (block == NULL) return map_block(size);
  Header *header = (Header *)block - 1;
  size += sizeof(Header);
  return finish_block(mremap(header, header->mapped_size, size, MREMAP_MAYMOVE), size);
}

static void unmap_block(void *block) {
  if (block == NULL) return;
  Header *header = (Header *)block - 1;
  mapped_bytes -= header->mapped_size;
  munmap(header, header->mapped_size);
}

static const quarantine_Allocator pages = {
  .allocate = map_block, .allocate_zeros = map_block, .resize = resize_block, .release = unmap_block};

uint64_t quarantine_Ticks_now(uint64_t previous) { return previous + 1; }

int main(void) {
  enum { HELD = 10000 };
  quarantine_use_allocator(&pages);
  quarantine_Quarantine quarantine;
  quarantine_Quarantine_new(HELD * 16, 10, &quarantine);
  quarantine_Quarantine_set_history_limit(&quarantine, HELD);

  size_t bytes_when_full = 0;
  for (uint64_t n = 0; n < 100 * HELD; n++) {
    quarantine_Granule granule = {.address = n * 16, .size = 16, .tag = 1};
    if (quarantine_Quarantine_hold(&quarantine, &granule).kind != quarantine_NothingOrRejection_ok) {
      fail("a free was rejected");
    }
    while (quarantine_Quarantine_release(&quarantine).is_some) continue;
    if (n == 2 * HELD) bytes_when_full = mapped_bytes;
  }

  if (bytes_when_full == 0) fail("the pages weren't used");
  if (mapped_bytes != bytes_when_full) fail("the records grew under a steady load");
  quarantine_drop_Quarantine(&quarantine);
  if (mapped_bytes != 0) fail("the records were leaked");
  return 0;
}
