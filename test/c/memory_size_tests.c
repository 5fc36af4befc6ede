// Tests that the records and the history fit in the memory that README.md says they take.
#include "limited_memory.h"

static void test_one_burst(size_t count) {
  allowed_bytes = count * BYTES_EACH;
  start(0, 0);
  for (uint64_t n = 0; n < count; n++) hold(nth_granule(n));
  finish();
}

static quarantine_Granule descending_granule(uint64_t n) { return nth_granule(-n); }

// The limit follows the most granules held so far, so this tries every count. The releases in between
// make the queue wrap around, and leave gaps in the map. Of each 128 granules, `kept` are freed again
// as soon as they're released.
static void test_every_count(size_t last_count, quarantine_Granule (*granule)(uint64_t n), int releases_between,
                             uint64_t kept) {
  start(0, 0);
  uint64_t n = 0;
  for (size_t count = 1; count <= last_count; count++) {
    allowed_bytes = (count < 2 ? 2 : count) * BYTES_EACH;
    hold(granule(n++));
    for (int i = 0; i < releases_between; i++) {
      quarantine_Granule released = release();
      hold(released.tag % 128 < kept ? released : granule(n++));
    }
  }

  while (quarantine_Quarantine_count(&quarantine) > 0) release();
  finish();
}

// Makes a quarantine that has released granule 0, and returns the bytes that its records go on using.
static size_t start_with_records(void) {
  allowed_bytes = 2 * BYTES_EACH;
  start(0, 0);
  hold_nth(0);
  release_nth(0);
  return used_bytes;
}

// Each limit follows the one before on the same quarantine, and the history then fills and wraps around.
static void test_history_limits(void) {
  uint64_t limits[] = {1, 3, 5, 1000, 1001, 999, 1048575, 1048576, 1048575, 1048066, 2, 17, 0, 64, 64, 0};
  size_t record_bytes = start_with_records();

  uint64_t limit = 0, released = 1;
  for (size_t i = 0; i < sizeof limits / sizeof *limits; i++) {
    uint64_t old_limit = limit;
    limit = limits[i];
    allowed_bytes = limit > old_limit ? record_bytes + history_bytes(limit) + HISTORY_SPARE_KIB * 1024 : 0;
    set_limit(limit, limit < old_limit ? limit : old_limit);
    size_t taken = used_bytes - record_bytes;
    EXPECT(limit * HISTORY_BYTES_EACH <= taken && taken <= history_bytes(limit));

    allowed_bytes = 2 * BYTES_EACH + history_bytes(limit);
    for (uint64_t left = limit * 3 / 2 + 10; left > 0; left--) {
      hold_nth(released);
      release_nth(released++);
    }
    EXPECT(quarantine_Quarantine_remembered_count(&quarantine) == (int64_t)limit);
  }

  finish();
}

static uint64_t draw_limit(unsigned *seed) {
  uint64_t power_of_two = 1 << rand_r(seed) % 13;
  uint64_t limits[] = {0, power_of_two - 1, power_of_two, power_of_two + 1, power_of_two + 2, rand_r(seed) % 5000};
  return rand_r(seed) % 100 == 0 ? 1048576 : limits[rand_r(seed) % 6];
}

// Only a higher limit gets any memory, however full the history is and wherever it has wrapped around.
static void test_any_history_limits(void) {
  size_t record_bytes = start_with_records();

  unsigned seed = 1;
  uint64_t limit = 0, released = 1, remembered = 0;
  for (int round = 0; round < 3000; round++) {
    uint64_t old_limit = limit;
    limit = draw_limit(&seed);
    if (remembered > limit) remembered = limit;
    allowed_bytes = limit > old_limit ? SIZE_MAX : 0;
    set_limit(limit, remembered);
    EXPECT(used_bytes - record_bytes <= history_bytes(limit));

    allowed_bytes = used_bytes + 2 * BYTES_EACH;
    for (int left = rand_r(&seed) % 2 ? rand_r(&seed) % 6000 : 0; left > 0; left--) {
      hold_nth(released);
      release_nth(released++);
      if (remembered < limit) remembered++;
    }

    expect_remembered(released - remembered - 1, false);
    for (uint64_t n = released - remembered; n < released; n += 97) expect_remembered(n, true);
    expect_remembered(released - 1, remembered > 0);
  }

  finish();
}

int main(void) {
  quarantine_use_allocator(&limited);
  RUN(test_one_burst(10000));

  int releases_between[] = {0, 1, 7};
  for (int i = 0; i < 3; i++) {
    RUN(test_every_count(300000, nth_granule, releases_between[i], 0));
    RUN(test_every_count(300000, descending_granule, releases_between[i], 0));
    RUN(test_every_count(300000, scattered_granule, releases_between[i], 0));
  }

  // The first leaves the map's blocks as empty as they can be and not be joined. The second would leave
  // them nearly empty, if they weren't joined.
  RUN(test_every_count(70000, nth_granule, 40, 65));
  RUN(test_every_count(70000, nth_granule, 40, 4));

  RUN(test_history_limits());
  RUN(test_any_history_limits());
  EXPECT(used_bytes == 0);
}
