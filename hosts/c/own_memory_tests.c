// Tests the memory that own_memory.c gives the library, since real allocators will copy it.
#define main run_example
#include "own_memory.c"
#undef main

#include <fcntl.h>
#include <unistd.h>

// stdio might allocate.
static int count_mappings(void) {
  int file = open("/proc/self/maps", O_RDONLY), count = 0;
  if (file < 0) fail("the mappings can't be counted");
  char text[4096];
  for (ssize_t size; (size = read(file, text, sizeof text)) > 0;) {
    for (ssize_t i = 0; i < size; i++) count += text[i] == '\n';
  }
  close(file);
  return count;
}

static int mappings_at_start;

static void expect_few_mappings(void) {
  if (count_mappings() - mappings_at_start >= 1000) fail("the records use too many mappings");
}

static void test_ten_million_frees(void) {
  quarantine_Quarantine quarantine;
  quarantine_Quarantine_new(160000000, 10, &quarantine);
  for (uint64_t n = 0; n < 10000000; n++) {
    quarantine_Granule granule = {.address = n * 16, .size = 16, .tag = 1};
    if (quarantine_Quarantine_hold(&quarantine, &granule).kind != quarantine_NothingOrRejection_ok) {
      fail("a free was rejected");
    }
  }
  expect_few_mappings();
  quarantine_drop_Quarantine(&quarantine);
}

int main(void) {
  quarantine_use_allocator(&pages);
  mappings_at_start = count_mappings();
  test_ten_million_frees();
}
