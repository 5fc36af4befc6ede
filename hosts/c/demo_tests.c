// Tests the allocator in demo.c, since real ones will be copied from it.
#define main run_demo
#include "demo.c"
#undef main

static void expect(bool is_true, const char *harm) {
  if (is_true) return;
  fprintf(stderr, "demo_tests: %s\n", harm);
  exit(1);
}

static void restart(uint64_t budget, uint64_t min_age) {
  quarantine_drop_Quarantine(&quarantine);
  for (size_t slot = 0; slot < GRANULE_COUNT; slot++) is_live[slot] = false;
  free_count = 0;
  start_allocator(budget, min_age);
}

static void test_stale_free_after_the_tags_wrap_around(void) {
  restart(0, 0);
  Pointer stale = allocate(), current = stale;
  for (int i = 1; i < TAG_COUNT; i++) {
    deallocate(current);
    current = allocate();
  }

  // This leaves the stale pointer's granule on the free list, with its first tag again.
  Pointer other = allocate();
  deallocate(current);
  deallocate(other);
  allocate();

  deallocate(stale);
  Pointer first = allocate(), second = allocate();
  expect(first.address != second.address, "two allocations share a granule");
}

static bool is_in_quarantine(size_t slot) {
  return quarantine_Quarantine_find(&quarantine, (uintptr_t)arena[slot]).is_some;
}

static void expect_each_granule_in_one_place(void) {
  int times_listed[GRANULE_COUNT] = {0};
  for (size_t i = 0; i < free_count; i++) times_listed[free_list[i]]++;
  for (size_t slot = 0; slot < GRANULE_COUNT; slot++) {
    expect(is_live[slot] + is_in_quarantine(slot) + times_listed[slot] == 1, "a granule is lost or in two places");
  }
}

// Each free is of any granule, with its own tag or a random one, so most are through bad pointers.
static void test_any_calls(unsigned seed) {
  restart(seed % 8 * GRANULE_SIZE, seed % 3);
  for (int i = 0; i < 2000; i++) {
    int choice = rand_r(&seed) % 10;
    if (choice < 1) {
      ticks++;
    } else if (choice < 3 && free_count > 0) {
      allocate();
    } else {
      size_t slot = rand_r(&seed) % GRANULE_COUNT;
      uint8_t tag = choice % 2 ? tags[slot] : rand_r(&seed) % TAG_COUNT;
      bool should_be_held = is_in_quarantine(slot) || (is_live[slot] && tag == tags[slot]);
      deallocate((Pointer){(uintptr_t)arena[slot], tag});
      expect(is_in_quarantine(slot) == should_be_held, "a bad free was accepted, or a good one wasn't");
    }
    expect_each_granule_in_one_place();
  }
}

int main(void) {
  start_allocator(0, 0);
  for (unsigned seed = 0; seed < 100; seed++) test_any_calls(seed);
  test_stale_free_after_the_tags_wrap_around();
  quarantine_drop_Quarantine(&quarantine);
}
