// Tests the memory that own_memory.c gives the library, since real allocators will copy it. It's linked with
// --wrap for malloc, calloc, realloc and free.
#include "../../hosts/c/own_memory.c"

#include <fcntl.h>
#include <stdlib.h>

#include "helpers.h"

// Once the library has other memory, it has to leave these alone.
void __wrap_malloc(void) { EXPECT(false, "malloc was called"); }
void __wrap_calloc(void) { EXPECT(false, "calloc was called"); }
void __wrap_realloc(void) { EXPECT(false, "realloc was called"); }
void __wrap_free(void) { EXPECT(false, "free was called"); }

// This counts the pages of the library's blocks, and not the slabs' free places.
static size_t used_bytes;

static size_t size_of(void *block) { return block == NULL ? 0 : ((Header *)block - 1)->whole_size; }

static void *count_block(void *block) {
  used_bytes += size_of(block);
  return block;
}

static void *counted_allocate(size_t size) { return count_block(own_memory.allocate(size)); }
static void *counted_zeros(size_t size) { return count_block(own_memory.allocate_zeros(size)); }

static void *counted_resize(void *block, size_t size) {
  used_bytes -= size_of(block);
  return count_block(own_memory.resize(block, size));
}

static void counted_release(void *block) {
  used_bytes -= size_of(block);
  own_memory.release(block);
}

static const quarantine_Allocator counted = {
  .allocate = counted_allocate, .allocate_zeros = counted_zeros, .resize = counted_resize, .release = counted_release};

static void test_a_steady_load(void) {
  enum { HELD = 10000 };
  start(HELD * 16, 10);
  set_limit(HELD, 0);

  size_t bytes_when_full = 0;
  for (uint64_t n = 0; n < 100 * HELD; n++, ticks++) {
    hold(nth_granule(n));
    while (quarantine_Quarantine_release(&quarantine).is_some) continue;
    if (n == 2 * HELD) bytes_when_full = used_bytes;
  }

  EXPECT(bytes_when_full > 0, "the pages weren't used");
  EXPECT(used_bytes == bytes_when_full, "the records grew");
  finish();
  EXPECT(used_bytes == 0, "the records were leaked");
}

// stdio might allocate.
static int count_mappings(void) {
  int file = open("/proc/self/maps", O_RDONLY), count = 0;
  EXPECT(file >= 0);
  char text[4096];
  for (ssize_t size; (size = read(file, text, sizeof text)) > 0;) {
    for (ssize_t i = 0; i < size; i++) count += text[i] == '\n';
  }
  close(file);
  return count;
}

static int mappings_at_start;

static void expect_few_mappings(void) { EXPECT(count_mappings() - mappings_at_start < 1000); }

static void test_ten_million_frees(void) {
  start(160000000, 10);
  for (uint64_t n = 0; n < 10000000; n++) hold(nth_granule(n));
  expect_few_mappings();
  finish();
  EXPECT(count_mappings() == mappings_at_start, "a mapping was leaked");
}

// Each block is filled with its own byte.
typedef struct {
  char *start, byte;
  size_t size;
} Block;

static void expect_filled(Block block, size_t size, char byte) {
  if (size > 0) EXPECT(block.start[0] == byte && memcmp(block.start, block.start + 1, size - 1) == 0);
}

// Most are the sizes of the library's many small blocks, and a few are those of its long lists.
static size_t draw_size(unsigned *seed) {
  size_t largest = rand_r(seed) % 200 ? 30000 : 300000;
  return 1 + rand_r(seed) % largest;
}

enum { THREADS = 4, BLOCKS_EACH = 4000 };

// Blocks come and go in any order, which leaves gaps. Each thread stands for one with a quarantine of its own.
static void *use_any_blocks(void *first_seed) {
  unsigned seed = (uintptr_t)first_seed;
  Block blocks[BLOCKS_EACH] = {0};
  for (int n = 1; n <= 8 * BLOCKS_EACH; n++) {
    Block *block = &blocks[rand_r(&seed) % BLOCKS_EACH];
    size_t size = draw_size(&seed), kept = size < block->size ? size : block->size;
    expect_filled(*block, block->size, block->byte);
    if (rand_r(&seed) % 2) {
      block->start = own_memory.resize(block->start, size);
      EXPECT(block->start != NULL);
      expect_filled(*block, kept, block->byte);
    } else if (block->start != NULL) {
      own_memory.release(block->start);
      *block = (Block){0};
    } else {
      block->start = n % 2 ? own_memory.allocate(size) : own_memory.allocate_zeros(size);
      EXPECT(block->start != NULL);
      if (n % 2 == 0) expect_filled(*block, size, 0);
    }

    EXPECT((uintptr_t)block->start % _Alignof(max_align_t) == 0);
    if (block->start != NULL) memset(block->start, block->byte = n, block->size = size);
    if (n % BLOCKS_EACH == 0) expect_few_mappings();
  }

  for (int i = 0; i < BLOCKS_EACH; i++) own_memory.release(blocks[i].start);
  return NULL;
}

static void test_any_blocks(void) {
  pthread_t threads[THREADS];
  for (uintptr_t i = 0; i < THREADS; i++) {
    EXPECT(pthread_create(&threads[i], NULL, use_any_blocks, (void *)i) == 0);
  }
  for (int i = 0; i < THREADS; i++) pthread_join(threads[i], NULL);
}

int main(void) {
  quarantine_use_allocator(&counted);
  mappings_at_start = count_mappings();
  RUN(test_ten_million_frees());
  RUN(test_a_steady_load());
  RUN(test_any_blocks());
}
