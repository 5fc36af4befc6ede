// Tests the memory that own_memory.c gives the library, since real allocators will copy it.
#define main run_example
#include "../../hosts/c/own_memory.c"
#undef main

#include <fcntl.h>
#include <pthread.h>
#include <string.h>
#include <unistd.h>

// stdio might allocate.
static int count_mappings(void) {
  int file = open("/proc/self/maps", O_RDONLY), count = 0;
  if (file < 0) fail("the mappings can't be counted");
  char text[4096];
  for (ssize_t size; (size = read(file, text, sizeof text)) > 0;) {
    for (ssize_t i = 0; i < size; i++) count += text[i] == '\n';
  }
  close(file);
  return count;
}

static int mappings_at_start;

static void expect_few_mappings(void) {
  if (count_mappings() - mappings_at_start >= 1000) fail("the records use too many mappings");
}

static void test_ten_million_frees(void) {
  quarantine_Quarantine quarantine;
  quarantine_Quarantine_new(160000000, 10, &quarantine);
  for (uint64_t n = 0; n < 10000000; n++) {
    quarantine_Granule granule = {.address = n * 16, .size = 16, .tag = 1};
    if (quarantine_Quarantine_hold(&quarantine, &granule).kind != quarantine_NothingOrRejection_ok) {
      fail("a free was rejected");
    }
  }
  expect_few_mappings();
  quarantine_drop_Quarantine(&quarantine);
  if (count_mappings() != mappings_at_start) fail("a mapping was leaked");
}

// Each block is filled with its own byte.
typedef struct {
  char *start, byte;
  size_t size;
} Block;

static void expect_filled(Block block, size_t size, char byte) {
  if (size > 0 && (block.start[0] != byte || memcmp(block.start, block.start + 1, size - 1) != 0)) {
    fail("a block has the wrong bytes");
  }
}

// Most are the sizes of the library's many small blocks, and a few are those of its long lists.
static size_t draw_size(unsigned *seed) {
  size_t largest = rand_r(seed) % 200 ? 30000 : 300000;
  return 1 + rand_r(seed) % largest;
}

enum { THREADS = 4, BLOCKS_EACH = 4000 };

// Blocks come and go in any order, which leaves gaps. Each thread stands for one with a quarantine of its own.
static void *use_any_blocks(void *first_seed) {
  unsigned seed = (uintptr_t)first_seed;
  Block blocks[BLOCKS_EACH] = {0};
  for (int n = 1; n <= 8 * BLOCKS_EACH; n++) {
    Block *block = &blocks[rand_r(&seed) % BLOCKS_EACH];
    size_t size = draw_size(&seed), kept = size < block->size ? size : block->size;
    expect_filled(*block, block->size, block->byte);
    if (rand_r(&seed) % 2) {
      block->start = pages.resize(block->start, size);
      if (block->start == NULL) fail("a resize was refused");
      expect_filled(*block, kept, block->byte);
    } else if (block->start != NULL) {
      pages.release(block->start);
      *block = (Block){0};
    } else {
      block->start = n % 2 ? pages.allocate(size) : pages.allocate_zeros(size);
      if (block->start == NULL) fail("a block was refused");
      if (n % 2 == 0) expect_filled(*block, size, 0);
    }

    if ((uintptr_t)block->start % _Alignof(max_align_t) != 0) fail("a block isn't aligned");
    if (block->start != NULL) memset(block->start, block->byte = n, block->size = size);
    if (n % BLOCKS_EACH == 0) expect_few_mappings();
  }

  for (int i = 0; i < BLOCKS_EACH; i++) pages.release(blocks[i].start);
  return NULL;
}

static void test_any_blocks(void) {
  pthread_t threads[THREADS];
  for (uintptr_t i = 0; i < THREADS; i++) {
    if (pthread_create(&threads[i], NULL, use_any_blocks, (void *)i) != 0) fail("a thread didn't start");
  }
  for (int i = 0; i < THREADS; i++) pthread_join(threads[i], NULL);
}

int main(void) {
  quarantine_use_allocator(&pages);
  mappings_at_start = count_mappings();
  test_ten_million_frees();
  test_any_blocks();
}
