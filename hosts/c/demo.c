// A toy tagging allocator that passes its freed granules through the quarantine.
#include <inttypes.h>
#include <stdio.h>
#include <stdlib.h>

#include "quarantine.h"

enum { GRANULE_SIZE = 16, GRANULE_COUNT = 64, TAG_COUNT = 16, HISTORY_LIMIT = 32 };

typedef struct {
  uintptr_t address;
  uint8_t tag;
} Pointer;

static char arena[GRANULE_COUNT][GRANULE_SIZE];
static uint8_t tags[GRANULE_COUNT];
static bool is_live[GRANULE_COUNT];
static size_t free_list[GRANULE_COUNT], free_count;
static quarantine_Quarantine quarantine;
static uint64_t ticks;

// The library reads the time through this. A real host would return a monotonic counter.
uint64_t quarantine_Ticks_now(uint64_t previous) {
  (void)previous;
  return ticks;
}

// An address outside the arena gives GRANULE_COUNT or more. One below it does so by wrapping round.
static size_t slot_of(uintptr_t address) { return (address - (uintptr_t)arena) / GRANULE_SIZE; }

static bool is_held(size_t slot) { return quarantine_Quarantine_find(&quarantine, (uintptr_t)arena[slot]).is_some; }

static void start_allocator(uint64_t budget, uint64_t min_age) {
  quarantine_Quarantine_new(budget, min_age, &quarantine);
  quarantine_Quarantine_set_history_limit(&quarantine, HISTORY_LIMIT);
  for (size_t slot = GRANULE_COUNT; slot > 0; slot--) free_list[free_count++] = slot - 1;
}

static Pointer allocate(void) {
  quarantine_GranuleOrNone released;
  while ((released = quarantine_Quarantine_release(&quarantine)).is_some) {
    size_t slot = slot_of(released.value.address);
    printf("  granule %zu is released\n", slot);
    tags[slot] = (released.value.tag + 1) % TAG_COUNT;
    free_list[free_count++] = slot;
  }

  if (free_count == 0) {
    fputs("out of memory\n", stderr);
    exit(1);
  }

  size_t slot = free_list[--free_count];
  is_live[slot] = true;
  return (Pointer){(uintptr_t)arena[slot], tags[slot]};
}

// Says where and when a bad pointer's granule was freed. Its tag tells that free from the granule's others.
static void report_first_free(Pointer pointer) {
  quarantine_ExplanationOrNone found = quarantine_Quarantine_explain(&quarantine, pointer.address, pointer.tag);
  if (!found.is_some) {
    printf("    no free of it is remembered\n");
    return;
  }

  quarantine_Explanation first = found.value;
  printf("    %s at line %" PRIu64 " on tick %" PRIu64, first.matches == 1 ? "first freed" : "perhaps freed", first.site,
         first.freed_at);
  if (first.released_at.is_some) printf(", and released on tick %" PRIu64, first.released_at.value);
  if (first.matches == 0) printf(", but with another tag");
  if (first.matches > 1) printf(", but %" PRId64 " frees had this tag", first.matches);
  printf("\n");
}

// A free's site is the caller's line. A real allocator would use its return address.
#define deallocate(...) deallocate_at(__VA_ARGS__, __LINE__)

static void deallocate_at(Pointer pointer, uint64_t site) {
  size_t slot = slot_of(pointer.address);
  if (slot >= GRANULE_COUNT) {
    printf("  caught: free of a pointer outside the arena\n");
    return;
  }

  // The quarantine accepts a granule that it has released, even one that it remembers. So from then on the
  // allocator has to catch a free.
  if (pointer.tag != tags[slot]) {
    printf("  caught: free of granule %zu with a stale tag\n", slot);
    report_first_free(pointer);
    return;
  }

  // Tags wrap around, so a stale one may match. Holding a free granule would put it on the free list twice.
  if (!is_live[slot] && !is_held(slot)) {
    printf("  caught: free of granule %zu, which is on the free list\n", slot);
    report_first_free(pointer);
    return;
  }

  // The quarantine doesn't know where granules start. It would hold part of this one and part of the next.
  uintptr_t start = (uintptr_t)arena[slot];
  if (is_live[slot] && pointer.address != start) {
    printf("  caught: free of granule %zu by a pointer that isn't to its start\n", slot);
    return;
  }

  quarantine_Granule granule = {.address = start, .size = GRANULE_SIZE, .tag = pointer.tag};
  quarantine_NothingOrRejection result = quarantine_Quarantine_hold_with_site(&quarantine, &granule, site);
  if (result.kind == quarantine_NothingOrRejection_ok) {
    is_live[slot] = false;
  } else if (result.failed.kind == quarantine_Rejection_double_free) {
    printf("  caught: double free of granule %zu\n", slot);
    report_first_free(pointer);
  } else {
    printf("  caught: impossible size for granule %zu\n", slot);
  }
}

static void store(Pointer pointer, char byte) {
  size_t slot = slot_of(pointer.address);
  if (slot >= GRANULE_COUNT) {
    printf("  caught: use of a pointer outside the arena\n");
    return;
  }

  if (is_live[slot] && pointer.tag == tags[slot]) {
    *(char *)pointer.address = byte;
  } else {
    printf("  caught: use of granule %zu, which is %s\n", slot, is_held(slot) ? "in quarantine" : "retagged");
    report_first_free(pointer);
  }
}

static void allocate_and_report(void) {
  size_t slot = slot_of(allocate().address);
  printf("  allocated granule %zu, with %llu bytes held\n", slot,
         (unsigned long long)quarantine_Quarantine_bytes_held(&quarantine));
}

int main(void) {
  puts("The budget is 64 bytes, and the minimum age is 10 ticks.");
  start_allocator(64, 10);
  ticks = 100;

  puts("A burst of six frees exceeds the budget, but they're all too young:");
  Pointer burst[6];
  for (int i = 0; i < 6; i++) burst[i] = allocate();
  for (int i = 0; i < 6; i++) deallocate(burst[i]);
  allocate_and_report();

  puts("A dangling pointer is used, and freed again:");
  store(burst[0], 'x');
  deallocate(burst[0]);

  puts("Ten ticks later, the oldest are released until the budget is met:");
  ticks += 10;
  allocate_and_report();

  puts("The budget drops to 16 bytes:");
  quarantine_Quarantine_set_budget(&quarantine, 16);
  allocate_and_report();

  puts("The dangling pointer is tried again, after its release:");
  store(burst[0], 'x');
  deallocate(burst[0]);

  puts("A granule is reused and freed again, and each of its pointers is traced to its own free:");
  Pointer reused = allocate();
  deallocate(reused);
  store(burst[3], 'x');
  store(reused, 'x');

  quarantine_drop_Quarantine(&quarantine);
  return 0;
}
