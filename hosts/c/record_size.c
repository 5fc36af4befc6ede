// Gives the library just the memory that README.md says its records take, which test/hosts.sh passes in
// as BYTES_EACH. If it needs more, it aborts with "Memory".
#include <stdlib.h>
#include <string.h>

#include "quarantine.h"

// This comes before each block, and keeps the block aligned as malloc's are.
typedef union {
  size_t size;
  max_align_t alignment;
} Header;

static size_t used_bytes, allowed_bytes;

static size_t size_of(void *block) { return ((Header *)block - 1)->size; }

static void *allocate_block(size_t size) {
  if (used_bytes + size > allowed_bytes) return NULL;
  Header *header = calloc(1, sizeof(Header) + size);
  if (header == NULL) return NULL;
  used_bytes += header->size = size;
  return header + 1;
}

static void free_block(void *block) {
  if (block == NULL) return;
  used_bytes -= size_of(block);
  free((Header *)block - 1);
}

// This always moves the block, which is the worst case.
static void *resize_block(void *block, size_t size) {
  void *moved = allocate_block(size);
  if (moved == NULL || block == NULL) return moved;
  memcpy(moved, block, size < size_of(block) ? size : size_of(block));
  free_block(block);
  return moved;
}

static const quarantine_Allocator limited = {
  .allocate = allocate_block, .allocate_zeros = allocate_block, .resize = resize_block, .release = free_block};

uint64_t quarantine_Ticks_now(uint64_t previous) { return previous; }

static quarantine_Quarantine quarantine;

static void hold_another(void) {
  static uint64_t address;
  quarantine_Granule granule = {.address = address += 16, .size = 16, .tag = 1};
  if (quarantine_Quarantine_hold(&quarantine, &granule).kind != quarantine_NothingOrRejection_ok) abort();
}

static void test_one_burst(size_t count) {
  allowed_bytes = count * BYTES_EACH;
  quarantine_Quarantine_new(0, 0, &quarantine);
  for (size_t i = 0; i < count; i++) hold_another();
  quarantine_drop_Quarantine(&quarantine);
}

// The limit follows the most granules held so far, so this tries every count. The releases in between
// make the queue wrap around, and leave gaps in the map.
static void test_every_count(int releases_between) {
  quarantine_Quarantine_new(0, 0, &quarantine);
  for (size_t count = 1; count <= 300000; count++) {
    allowed_bytes = (count < 2 ? 2 : count) * BYTES_EACH;
    hold_another();
    for (int i = 0; i < releases_between; i++) {
      if (!quarantine_Quarantine_release(&quarantine).is_some) abort();
      hold_another();
    }
  }
  quarantine_drop_Quarantine(&quarantine);
}

int main(void) {
  quarantine_use_allocator(&limited);
  test_one_burst(10000);
  test_every_count(0);
  test_every_count(1);
  test_every_count(7);
}
