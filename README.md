# quarantine
A library for a C allocator, which holds freed granules back from reuse so that a dangling pointer is
caught instead of aliasing a new allocation. Granules are released oldest first, and only when the
bytes held exceed a budget and the oldest has reached a minimum age. A double free is rejected.

## Using it
This builds the library, and runs hosts/c/demo.c, a toy tagging allocator:

```sh
stet release quarantine.stet --lib c -o out
cc -O2 -iquote out hosts/c/demo.c out/quarantine_rt.c out/libquarantine.a -pthread -o out/demo
out/demo
```

A program of your own is compiled in the same way. It has to define the tick callback.

```c
#include <stdio.h>
#include "quarantine.h"

static uint64_t ticks;

// `previous` is the last reading, which the library checks this one against. You can ignore it.
uint64_t quarantine_Ticks_now(uint64_t previous) { (void)previous; return ticks; }

int main(void) {
  quarantine_Quarantine q;
  quarantine_Quarantine_new(32, 10, &q);  // The budget is 32 bytes, and the minimum age 10 ticks.

  // On every free. Here the same granule is freed twice.
  quarantine_Granule granule = {.address = 0x1000, .size = 64, .tag = 3};
  for (int i = 0; i < 2; i++) {
    quarantine_NothingOrRejection result = quarantine_Quarantine_hold(&q, &granule);
    if (result.kind == quarantine_NothingOrRejection_failed) {
      puts(result.failed.kind == quarantine_Rejection_double_free ? "double free" : "impossible size");
    }
  }

  // On every allocation.
  ticks += 10;
  quarantine_GranuleOrNone released;
  while ((released = quarantine_Quarantine_release(&q)).is_some) {
    printf("%#llx may be reused\n", (unsigned long long)released.value.address);
  }

  quarantine_drop_Quarantine(&q);
}
```

It prints:

```text
double free
0x1000 may be reused
```

| `quarantine_Quarantine_…` | What it does |
|-|-|
| `new(budget, min_age, &q)` | Makes an empty quarantine. |
| `hold(&q, &granule)` | Takes in a freed granule. For a double free, it returns the granule as it was first freed. |
| `release(&q)` | Returns the oldest granule if it may be reused, and forgets it. |
| `set_budget(&q, budget)` | Changes the budget for the calls that follow. |
| `find(&q, address)` | Returns the held granule that starts at an address, as a fault report might need. |
| `bytes_held(&q)`, `count(&q)` | Say how much is held. |

The allocator has to:
- **Pass addresses without tag bits.** A granule is known by its address alone.
- **Lock around every call,** if several threads share a quarantine.
- **Return from the tick callback, and not call the library from it.** The proofs of `hold` and `release`
  assume both, which is why quarantine.h calls them qualified.
- **Give the library other memory, if the allocator is the process's malloc.** The library never touches
  a granule. It keeps its records in memory from malloc, unless you first call `quarantine_use_allocator`,
  as hosts/c/own_memory.c does. If that memory runs out, the process aborts.

The records take 60 to 85 bytes for each granule at the peak, which the budget doesn't count, and they
don't shrink. A free and its release together took about 60 ns with a thousand granules held, and 300 ns
with ten million. A free that makes the records grow takes time in proportion to their size.

## What's proved
These hold for any calls, as long as C keeps to the rules at the top of quarantine.h.
- `release` returns a granule exactly when it's the oldest, the bytes held exceed the budget, and it has
  reached the minimum age. No call lets one go ahead of an older one, or in any other way.
- A granule comes back once, with the address, size and tag that it was freed with.
- A second free of a held granule is rejected, and leaves the quarantine unchanged. Any other free is
  accepted, unless the bytes held would pass 2^63 - 1.
- The bytes held always equal the sum of the held granules' sizes.
- No call panics, unless the ticks go backwards or memory runs out.

## What's checked at run time
Each tick reading is checked against that quarantine's last one. A lower one aborts the process, with a
message that names `Ticks.now`.

## What's only tested
The C programs in hosts/c/ test the built library with bursts of two million frees, budget changes,
double frees, ticks that go backwards, and threads that share a lock. They also test that it leaves
malloc alone when it's given other memory, and that its records don't leak or grow under a steady load.
