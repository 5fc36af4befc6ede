// What the C tests of the library share: a quarantine, its ticks, and granules to free.
#pragma once
#include "expect.h"
#include "quarantine.h"

static quarantine_Quarantine quarantine;
static uint64_t ticks;

uint64_t quarantine_Ticks_now(uint64_t previous) {
  (void)previous;
  return ticks;
}

static inline void start(uint64_t budget, uint64_t min_age) {
  ticks = 0;
  quarantine_Quarantine_new(budget, min_age, &quarantine);
}

static inline void finish(void) { quarantine_drop_Quarantine(&quarantine); }

// Each of these touches the next.
static inline quarantine_Granule nth_granule(uint64_t n) {
  return (quarantine_Granule){.address = 0x7f0000000000 + n * 16, .size = 16, .tag = n};
}

// This takes each n to a different multiple of 64, in no order. The first is at address 0.
static inline quarantine_Granule scattered_granule(uint64_t n) {
  uint64_t slot = n * 0x9e3779b97f4a7c15 % (1ull << 58);
  return (quarantine_Granule){.address = (slot ^ slot >> 29) * 64, .size = 32, .tag = n};
}

static inline uint64_t last_byte(quarantine_Granule granule) { return granule.address + granule.size - 1; }

static inline bool is_same(quarantine_Granule a, quarantine_Granule b) {
  return a.address == b.address && a.size == b.size && a.tag == b.tag;
}

static inline bool gives(quarantine_GranuleOrNone answer, quarantine_Granule granule) {
  return answer.is_some && is_same(answer.value, granule);
}

// These three expect the call to be accepted.
static inline void hold(quarantine_Granule granule) {
  EXPECT(quarantine_Quarantine_hold(&quarantine, &granule).kind == quarantine_NothingOrRejection_ok);
}

static inline void hold_with_site(quarantine_Granule granule, uint64_t site) {
  EXPECT(quarantine_Quarantine_hold_with_site(&quarantine, &granule, site).kind == quarantine_NothingOrRejection_ok);
}

static inline void set_limit(uint64_t limit, uint64_t remembered) {
  EXPECT(quarantine_Quarantine_set_history_limit(&quarantine, limit));
  EXPECT(quarantine_Quarantine_remembered_count(&quarantine) == (int64_t)remembered);
}
