// Tests the built library through its C header. It's linked with --wrap for getentropy.
#include <errno.h>
#include <pthread.h>
#include <setjmp.h>
#include <signal.h>
#include <stdlib.h>
#include <string.h>
#include <sys/mman.h>
#include <sys/resource.h>
#include <sys/wait.h>
#include <time.h>
#include <unistd.h>

#include "helpers.h"

static quarantine_NothingOrRejection try_to_hold(quarantine_Granule granule) {
  return quarantine_Quarantine_hold(&quarantine, &granule);
}

static void hold_range(uint64_t from, uint64_t to) {
  for (uint64_t n = from; n < to; n++) hold(nth_granule(n));
}

static void expect_double_free(quarantine_Granule granule, quarantine_Granule first) {
  quarantine_NothingOrRejection result = try_to_hold(granule);
  EXPECT(result.kind == quarantine_NothingOrRejection_failed);
  EXPECT(result.failed.kind == quarantine_Rejection_double_free);
  EXPECT(is_same(result.failed.double_free, first));
}

// Expects exactly these granules to be due, in order.
static void expect_released(uint64_t from, uint64_t to) {
  for (uint64_t n = from; n < to; n++) EXPECT(gives(quarantine_Quarantine_release(&quarantine), nth_granule(n)));
  EXPECT(!quarantine_Quarantine_release(&quarantine).is_some);
}

static uint64_t bytes_held(void) { return quarantine_Quarantine_bytes_held(&quarantine); }

// Each test begins at tick 0, with an empty quarantine that has these limits.
enum { BUDGET = 100 * 16, MIN_AGE = 10 };

static void test_large_bursts(void) {
  enum { BURST = 1000000 };
  hold_range(0, BURST);
  ticks = 5;
  hold_range(BURST, 2 * BURST);
  EXPECT(bytes_held() == 2 * BURST * 16);

  ticks = 9;
  expect_released(0, 0);
  ticks = 10;
  expect_released(0, BURST);
  ticks = 15;
  expect_released(BURST, 2 * BURST - 100);
  EXPECT(bytes_held() == BUDGET && quarantine_Quarantine_count(&quarantine) == 100);
}

static void test_budget_changes(void) {
  hold_range(0, 200);
  ticks = 10;
  quarantine_Quarantine_set_budget(&quarantine, UINT64_MAX);
  expect_released(0, 0);
  quarantine_Quarantine_set_budget(&quarantine, 200 * 16 - 1);
  expect_released(0, 1);

  hold_range(200, 210);
  quarantine_Quarantine_set_budget(&quarantine, 0);
  expect_released(1, 200);
  ticks = 20;
  expect_released(200, 210);
  EXPECT(bytes_held() == 0);
}

static void test_double_free(void) {
  hold_range(0, 101);
  ticks = 9;
  quarantine_Granule again = {.address = nth_granule(0).address, .size = 4096, .tag = 7};
  expect_double_free(again, nth_granule(0));
  EXPECT(bytes_held() == 101 * 16);

  // The granule has kept its age, its place in line, its size and its tag.
  ticks = 10;
  expect_released(0, 1);

  // Its own bytes can be freed again, but not those of the granules after it.
  expect_double_free(again, nth_granule(1));
  again.size = 16;
  hold(again);
}

// This takes a few seconds. If a free looked at every held granule, it would take many minutes.
static void test_scattered_overlaps(void) {
  enum { COUNT = 1000000 };
  alarm(60);
  for (uint64_t n = 0; n < COUNT; n++) hold(scattered_granule(n));

  ticks = 10;
  quarantine_Quarantine_set_budget(&quarantine, 0);
  for (uint64_t n = 0; n < COUNT; n++) {
    quarantine_Granule held = scattered_granule(n);
    expect_double_free((quarantine_Granule){.address = held.address + 31, .size = 2, .tag = 0}, held);
    if (n > 0) expect_double_free((quarantine_Granule){.address = held.address - 1, .size = 2, .tag = 0}, held);
    EXPECT(gives(quarantine_Quarantine_release(&quarantine), held));
  }
  EXPECT(bytes_held() == 0);
  alarm(0);
}

static void test_impossible_size(void) {
  quarantine_NothingOrRejection result = try_to_hold((quarantine_Granule){.address = 16, .size = UINT64_MAX, .tag = 0});
  EXPECT(result.kind == quarantine_NothingOrRejection_failed);
  EXPECT(result.failed.kind == quarantine_Rejection_impossible_size);
  EXPECT(quarantine_Quarantine_count(&quarantine) == 0);
}

static quarantine_Explanation explain(uint64_t address, uint64_t tag) {
  quarantine_ExplanationOrNone found = quarantine_Quarantine_explain(&quarantine, address, tag);
  EXPECT(found.is_some);
  return found.value;
}

// This leaves out the time that other programs take.
static double processor_seconds(void) { return (double)clock() / CLOCKS_PER_SEC; }

static void test_speed_of_renewals(void) {
  enum { COUNT = 1000000 };
  alarm(60);
  for (uint64_t n = 0; n < COUNT; n++) hold(scattered_granule(n));

  double started = processor_seconds();
  for (uint64_t n = 0; n < COUNT; n++) {
    EXPECT(quarantine_Quarantine_renew(&quarantine, last_byte(scattered_granule(n))).is_some);
  }
  EXPECT(processor_seconds() - started < 5);
  alarm(0);
}

static void test_largest_history(void) {
  alarm(60);
  finish();
  start(16000000, 0);
  set_limit(1048576, 0);
  for (uint64_t n = 0; n < 2000000; n++) hold_with_site((quarantine_Granule){.address = n * 16, .size = 16, .tag = 1}, n);
  for (int n = 0; n < 1000000; n++) EXPECT(quarantine_Quarantine_release(&quarantine).is_some);
  EXPECT(!quarantine_Quarantine_release(&quarantine).is_some);

  double started = processor_seconds();
  for (int i = 0; i < 50; i++) {
    quarantine_Explanation released = explain(15999999, 1), held = explain(16000000, 1);
    EXPECT(released.released_at.is_some && released.site == 999999 && released.offset == 15);
    EXPECT(!held.released_at.is_some && held.site == 1000000 && held.offset == 0);
  }
  EXPECT(processor_seconds() - started < 3);

  // The history fills and wraps around. If these calls went through it, they would take hours.
  for (uint64_t n = 2000000; n < 4000000; n++) {
    hold_with_site((quarantine_Granule){.address = n * 16, .size = 16, .tag = 1}, n);
    EXPECT(quarantine_Quarantine_release(&quarantine).is_some);
  }
  uint64_t earliest = 3000000 - 1048576;
  EXPECT(quarantine_Quarantine_remembered_count(&quarantine) == 1048576);
  EXPECT(explain(earliest * 16, 1).site == earliest);
  EXPECT(!quarantine_Quarantine_explain(&quarantine, earliest * 16 - 1, 1).is_some);

  // So would these, if each looked at every held granule.
  set_limit(1, 1);
  for (uint64_t n = 2999999; n < 4000000; n++) EXPECT(explain(n * 16 + n % 16, 1).site == n);
  alarm(0);
}

static sigjmp_buf after_fault;
static quarantine_Explanation fault;

static void explain_fault(int signal, siginfo_t *info, void *context) {
  (void)signal, (void)context;
  fault = explain((uintptr_t)info->si_addr, 3);
  siglongjmp(after_fault, 1);
}

static void test_explanation_in_a_fault_handler(void) {
  char *page = mmap(NULL, 4096, PROT_NONE, MAP_PRIVATE | MAP_ANONYMOUS, -1, 0);
  EXPECT(page != MAP_FAILED);
  set_limit(4, 0);
  quarantine_Granule granule = {.address = (uintptr_t)page, .size = 4096, .tag = 3};
  ticks = 5;
  hold_with_site(granule, UINT64_MAX);
  ticks = 17;
  EXPECT(quarantine_Quarantine_release(&quarantine).is_some);

  // Reading this tick would abort.
  ticks = 0;
  struct sigaction handler = {.sa_sigaction = explain_fault, .sa_flags = SA_SIGINFO | SA_RESETHAND};
  EXPECT(sigaction(SIGSEGV, &handler, NULL) == 0);
  if (sigsetjmp(after_fault, 1) == 0) *(volatile char *)(page + 24) = 1;

  EXPECT(is_same(fault.granule, granule) && fault.offset == 24 && fault.matches == 1);
  EXPECT(fault.site == UINT64_MAX && fault.freed_at == 5);
  EXPECT(fault.released_at.is_some && fault.released_at.value == 17);
  munmap(page, 4096);
}

static void renew_fault(int signal, siginfo_t *info, void *context) {
  (void)signal, (void)context;
  EXPECT(quarantine_Quarantine_renew(&quarantine, (uintptr_t)info->si_addr).is_some);
  siglongjmp(after_fault, 1);
}

static void test_renewal_in_a_fault_handler(void) {
  char *page = mmap(NULL, 4096, PROT_NONE, MAP_PRIVATE | MAP_ANONYMOUS, -1, 0);
  EXPECT(page != MAP_FAILED);
  hold_with_site((quarantine_Granule){.address = (uintptr_t)page, .size = 4096, .tag = 3}, 0);

  ticks = 50;
  struct sigaction handler = {.sa_sigaction = renew_fault, .sa_flags = SA_SIGINFO | SA_RESETHAND};
  EXPECT(sigaction(SIGSEGV, &handler, NULL) == 0);
  if (sigsetjmp(after_fault, 1) == 0) *(volatile char *)(page + 24) = 1;

  ticks = 59;
  EXPECT(!quarantine_Quarantine_release(&quarantine).is_some);
  ticks = 60;
  EXPECT(quarantine_Quarantine_release(&quarantine).is_some);
  munmap(page, 4096);
}

static void expect_abort(void (*call)(void), const char *reason) {
  int errors[2], status;
  EXPECT(pipe(errors) == 0);
  pid_t child = fork();
  EXPECT(child >= 0);
  if (child == 0) {
    setrlimit(RLIMIT_CORE, &(struct rlimit){0, 0});
    dup2(errors[1], STDERR_FILENO);
    call();
    _exit(0);
  }

  close(errors[1]);
  EXPECT(waitpid(child, &status, 0) == child && WIFSIGNALED(status) && WTERMSIG(status) == SIGABRT);
  char message[1000] = {0};
  EXPECT(read(errors[0], message, sizeof message - 1) > 0);
  EXPECT(strstr(message, reason) != NULL);
  close(errors[0]);
}

static void hold_another(void) { hold(nth_granule(101)); }
static void renew_one(void) { quarantine_Quarantine_renew(&quarantine, nth_granule(0).address); }
static void release_one(void) { quarantine_Quarantine_release(&quarantine); }

static void test_ticks_going_backwards(void) {
  hold_range(0, 101);
  ticks = 8;
  expect_released(0, 0);

  // This is later than every free, so only the last reading shows that it's wrong.
  ticks = 7;
  expect_abort(hold_another, "Ticks.now");
  expect_abort(renew_one, "Ticks.now");
  expect_abort(release_one, "Ticks.now");
}

// Every test runs as if in a sandbox that forbids this call.
int __wrap_getentropy(void *buffer, size_t size) {
  (void)buffer, (void)size;
  errno = EPERM;
  return -1;
}

static void test_no_random_bytes(void) {
  finish();
  start(0, 0);
  quarantine_Granule granules[1000];
  for (int n = 0; n < 1000; n++) {
    granules[n] = (quarantine_Granule){.address = 0x1000 + n * 16, .size = 16, .tag = 1};
    hold(granules[n]);
  }

  expect_double_free(granules[0], granules[0]);
  for (int n = 0; n < 1000; n++) {
    EXPECT(gives(quarantine_Quarantine_find(&quarantine, granules[n].address), granules[n]));
    EXPECT(gives(quarantine_Quarantine_release(&quarantine), granules[n]));
  }
  EXPECT(!quarantine_Quarantine_release(&quarantine).is_some);
}

enum { THREADS = 4, CONTESTED = 50000 };
static pthread_mutex_t lock = PTHREAD_MUTEX_INITIALIZER;
static pthread_barrier_t starting_line;

// Each thread is passed its own number.
static void run_threads(void *(*work)(void *)) {
  pthread_t threads[THREADS];
  pthread_barrier_init(&starting_line, NULL, THREADS);
  for (uintptr_t i = 0; i < THREADS; i++) EXPECT(pthread_create(&threads[i], NULL, work, (void *)i) == 0);
  for (int i = 0; i < THREADS; i++) pthread_join(threads[i], NULL);
  pthread_barrier_destroy(&starting_line);
}

static int times_accepted[CONTESTED];

static void *free_every_granule(void *unused) {
  pthread_barrier_wait(&starting_line);
  for (uint64_t n = 0; n < CONTESTED; n++) {
    pthread_mutex_lock(&lock);
    times_accepted[n] += try_to_hold(nth_granule(n)).kind == quarantine_NothingOrRejection_ok;
    pthread_mutex_unlock(&lock);
  }
  return unused;
}

static void test_threads_freeing_the_same_granules(void) {
  run_threads(free_every_granule);
  for (int n = 0; n < CONTESTED; n++) EXPECT(times_accepted[n] == 1);
  ticks = 10;
  expect_released(0, CONTESTED - 100);
}

// The accepted frees, in the order in which they got the lock.
enum { CALLS_EACH = 50000, ADDRESSES = 300, HISTORY_LIMIT = 100 };
static struct {
  quarantine_Granule granule;
  uint64_t tick, aged_from;
} frees[THREADS * CALLS_EACH];
static uint64_t free_count, release_count, budget;
static bool is_held[ADDRESSES];

static void free_and_check(uint64_t n) {
  quarantine_Granule granule = nth_granule(n);
  granule.tag = ~free_count;  // This tells the frees of one address apart, and uses all 64 bits.
  EXPECT((try_to_hold(granule).kind == quarantine_NothingOrRejection_ok) == !is_held[n]);
  if (is_held[n]) return;
  is_held[n] = true;
  frees[free_count].granule = granule;
  frees[free_count].aged_from = ticks;
  frees[free_count++].tick = ticks;
}

static void renew_and_check(uint64_t n) {
  quarantine_GranuleOrNone renewed = quarantine_Quarantine_renew(&quarantine, nth_granule(n).address + n % 16);
  EXPECT(renewed.is_some == is_held[n]);
  if (!is_held[n]) return;
  uint64_t place = release_count;
  while (frees[place].granule.address != nth_granule(n).address) place++;
  EXPECT(is_same(renewed.value, frees[place].granule));
  frees[place].aged_from = ticks;
}

static void release_and_check(void) {
  bool is_due = (free_count - release_count) * 16 > budget && frees[release_count].aged_from + MIN_AGE <= ticks;
  quarantine_GranuleOrNone released = quarantine_Quarantine_release(&quarantine);
  EXPECT(released.is_some == is_due);
  if (!is_due) return;
  EXPECT(is_same(released.value, frees[release_count++].granule));
  is_held[(released.value.address - nth_granule(0).address) / 16] = false;
}

// Each free has its own tag, so that finds it for as long as it's held or remembered.
static void explain_and_check(uint64_t frees_ago) {
  if (frees_ago >= free_count) return;
  uint64_t n = free_count - 1 - frees_ago;
  quarantine_Granule granule = frees[n].granule;
  quarantine_ExplanationOrNone found = quarantine_Quarantine_explain(&quarantine, granule.address + 15, granule.tag);
  bool is_known = n + HISTORY_LIMIT >= release_count;
  EXPECT((found.is_some && found.value.matches == 1) == is_known);
  if (!is_known) return;
  EXPECT(is_same(found.value.granule, granule) && found.value.freed_at == frees[n].tick);
  EXPECT(found.value.released_at.is_some == (n < release_count));
}

static void *make_mixed_calls(void *first_seed) {
  unsigned seed = (uintptr_t)first_seed;
  pthread_barrier_wait(&starting_line);
  for (int i = 0; i < CALLS_EACH; i++) {
    int choice = rand_r(&seed) % 100, n = rand_r(&seed) % ADDRESSES;
    pthread_mutex_lock(&lock);
    if (choice < 1) quarantine_Quarantine_set_budget(&quarantine, budget = n * 8);
    else if (choice < 4) ticks++;
    else if (choice < 6) renew_and_check(n);
    else if (choice < 50) free_and_check(n);
    else release_and_check();
    explain_and_check(n);
    EXPECT(bytes_held() == (free_count - release_count) * 16);
    pthread_mutex_unlock(&lock);
  }
  return NULL;
}

static void test_threads_freeing_and_releasing(void) {
  budget = BUDGET;
  set_limit(HISTORY_LIMIT, 0);
  run_threads(make_mixed_calls);
  EXPECT(release_count > 10 * ADDRESSES);
}

static void with_new_quarantine(void (*test)(void)) {
  start(BUDGET, MIN_AGE);
  test();
  finish();
}

int main(void) {
  RUN(with_new_quarantine(test_no_random_bytes));
  RUN(with_new_quarantine(test_large_bursts));
  RUN(with_new_quarantine(test_budget_changes));
  RUN(with_new_quarantine(test_double_free));
  RUN(with_new_quarantine(test_scattered_overlaps));
  RUN(with_new_quarantine(test_impossible_size));
  RUN(with_new_quarantine(test_speed_of_renewals));
  RUN(with_new_quarantine(test_largest_history));
  RUN(with_new_quarantine(test_explanation_in_a_fault_handler));
  RUN(with_new_quarantine(test_renewal_in_a_fault_handler));
  RUN(with_new_quarantine(test_ticks_going_backwards));
  RUN(with_new_quarantine(test_threads_freeing_the_same_granules));
  RUN(with_new_quarantine(test_threads_freeing_and_releasing));
}
