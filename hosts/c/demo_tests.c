// Tests the allocator in demo.c, since real ones will be copied from it.
#define main run_demo
#include "demo.c"
#undef main

static void expect(bool is_true, const char *harm) {
  if (is_true) return;
  fprintf(stderr, "demo_tests: %s\n", harm);
  exit(1);
}

static void restart(uint64_t budget, uint64_t min_age) {
  quarantine_drop_Quarantine(&quarantine);
  for (size_t slot = 0; slot < GRANULE_COUNT; slot++) is_live[slot] = false;
  free_count = 0;
  start_allocator(budget, min_age);
}

static void test_stale_free_after_the_tags_wrap_around(void) {
  restart(0, 0);
  Pointer stale = allocate(), current = stale;
  for (int i = 1; i < TAG_COUNT; i++) {
    deallocate(current);
    current = allocate();
  }

  // This leaves the stale pointer's granule on the free list, with its first tag again.
  Pointer other = allocate();
  deallocate(current);
  deallocate(other);
  allocate();

  deallocate(stale);
  Pointer first = allocate(), second = allocate();
  expect(first.address != second.address, "two allocations share a granule");
}

int main(void) {
  start_allocator(0, 0);
  test_stale_free_after_the_tags_wrap_around();
  quarantine_drop_Quarantine(&quarantine);
}
