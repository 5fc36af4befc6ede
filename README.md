# quarantine
This is a library for a C memory allocator. If an allocator reuses freed memory at once, a dangling pointer can
read or overwrite a new allocation without anyone noticing. A quarantine holds freed memory back for a while, so
that the allocator can catch such a pointer instead. It also rejects a double free, and can say where and when the
memory behind a bad pointer was freed.

- A **granule** is a block of memory that the allocator hands out and takes back. The library knows it by its
  address, its size and its tag, and never touches the memory itself.
- A **tag** is a number that the allocator gives to a granule and to each pointer to it, and changes when it reuses
  the granule. A pointer whose tag doesn't match is stale. Checking tags is the allocator's job, and one that has
  none can pass 0.
- A **tick** is the unit of a counter that you provide, and that never goes back. It may count time, allocations
  or anything else.

Freed granules wait in line, in the order of their frees. The first in line is released for reuse only when the
bytes held exceed a **budget**, and it has been held for a **minimum age** in ticks. The library keeps track of
the held granules in memory of its own, called its **records**.

## Using it
Call `hold` on every free. On every allocation, call `release` until it returns nothing, and put each granule that
it returns on your free lists. You also have to define the callback that gives the library the tick.

Save this as example.c, in this folder:

```c
#include <stdio.h>
#include "quarantine.h"

static uint64_t ticks;

// `previous` is the last reading, which the library checks this one against. You can ignore it.
uint64_t quarantine_Ticks_now(uint64_t previous) { (void)previous; return ticks; }

int main(void) {
  quarantine_Quarantine q;
  quarantine_Quarantine_new(32, 10, &q);  // The budget is 32 bytes, and the minimum age 10 ticks.

  // On every free. Here the same granule is freed twice.
  quarantine_Granule granule = {.address = 0x1000, .size = 64, .tag = 3};
  for (int i = 0; i < 2; i++) {
    quarantine_NothingOrRejection result = quarantine_Quarantine_hold(&q, &granule);
    if (result.kind == quarantine_NothingOrRejection_failed) {
      puts(result.failed.kind == quarantine_Rejection_double_free ? "double free" : "impossible size");
    }
  }

  // On every allocation.
  ticks += 10;
  quarantine_GranuleOrNone released;
  while ((released = quarantine_Quarantine_release(&q)).is_some) {
    printf("%#llx may be reused\n", (unsigned long long)released.value.address);
  }

  quarantine_drop_Quarantine(&q);
}
```

These commands build the library, compile the example and run it:

```sh
stet release quarantine.stet --lib c -o out
cc -O2 -ftls-model=initial-exec -iquote out example.c out/quarantine_rt.c out/libquarantine.a -pthread -o out/example
out/example
```

It prints:

```text
double free
0x1000 may be reused
```

### Which sample to copy
| To write | Copy | What it is |
|-|-|-|
| An allocator with tags | hosts/c/demo.c | It's a toy allocator whose reports say where and when a bad pointer's granule was freed. To run it, compile it in place of example.c. |
| A process's malloc | hosts/c/process_malloc.c | It puts a quarantine in front of glibc's malloc, and shows how to lock, resize and fork. Compile it with `-fPIC -shared` as well, and name the result in `LD_PRELOAD`. |
| Memory for the library's records | hosts/c/own_memory.c | It takes pages from the system, for an allocator that has no other malloc to fall back on. |

process_malloc.c has two limits:
- It has no tags, so it doesn't catch a free or a resize of a block that has already been released.
- **A free into the middle of a block may crash without a report,** whether the block is live or held.

### What your allocator has to do
- **Pass addresses without tag bits,** to every call. The library would take them for part of the address, and
  miss a double free.
- **Catch a free of a pointer that isn't to the start of one of its granules.** The library doesn't know where
  they lie, and would hold whatever bytes it's given.
- **Catch a free of a granule that has been released.** It's no longer held, so it would come back
  from `release` to be reused a second time.
- **Treat a resize as a free of what it gives up.** Quarantine the old block when one moves or is resized
  to 0. Report a resize of a held block as you would a rejected free, return a null pointer, and leave the block
  held. Check that before you call `release`, which might let that very block go.
- **Lock around every call,** if several threads share a quarantine.
- **Keep that lock across a `fork`,** and free it in both the parent and the child, as `pthread_atfork` lets you.
  Otherwise a child hangs if another thread had it. Take it after any lock that a thread may have while it
  allocates, so register your handlers before any others. The child has its own copy of the quarantine.
- **Return from the tick callback, and not call the library from it.** The proofs of `hold`, `renew` and
  `release` assume both, which is why quarantine.h calls them qualified.
- **Give the library other memory, if the allocator is the process's malloc.** The library keeps its records in
  memory from malloc, unless you first call `quarantine_use_allocator`. Don't give each block a mapping of its own.
  Ten million granules take about 80,000 blocks, and by default Linux allows a process 65,530 mappings.
- **Compile quarantine_rt.c with `-ftls-model=initial-exec`,** as above, if that malloc is a shared object.
  Otherwise the loader may call malloc from inside `hold` or `release`, which deadlocks on your lock.

## The calls
| `quarantine_Quarantine_…` | What it does |
|-|-|
| `new(budget, min_age, &q)` | Makes an empty quarantine. |
| `hold(&q, &granule)` | Takes in a freed granule. For a double free, it returns the held granule as it was first freed. |
| `hold_with_site(&q, &granule, site)` | Does the same, and stores a site: any 64-bit number, such as a return address. `hold` stores 0. |
| `renew(&q, address)` | Starts the age of the held granule that covers an address again, and returns that granule. |
| `release(&q)` | Returns the earliest freed granule if it may be reused, and moves it to the history. |
| `set_budget(&q, budget)` | Changes the budget for the calls that follow. |
| `set_history_limit(&q, limit)` | Sets how many released granules are remembered. Above 1,048,576, it returns false and changes nothing. |
| `find(&q, address)` | Returns the held granule that starts at an address. |
| `explain(&q, address, tag)` | Says which held or remembered granule covers an address, and where and when it was freed. |
| `bytes_held(&q)`, `count(&q)` | Say how much is held. |
| `remembered_count(&q)` | Says how many released granules are remembered. |

`quarantine_drop_Quarantine(&q)` frees a quarantine's records and its history.

### Rejected frees
A granule covers `size` bytes from its address upwards. One of size 0 covers the byte at its address, though
it adds nothing to the bytes held. `hold` rejects two kinds of free, and then reads no tick and changes nothing:
- **A double free** covers a byte of a held granule, whatever the tags. If it overlaps several, you get the
  one with the lowest address. Granules that only touch don't overlap, and aren't merged.
- **An impossible size** would run past the last address, 2^64 - 1, or take the bytes held past 2^63 - 1.
  A free that's both is reported as a double free.

### The history
A quarantine remembers the granules that it released most recently, up to its history limit, which starts
at 0. Lowering the limit forgets the earliest released first, as does a release into a full history. Raising
it brings nothing back.

A remembered granule isn't held. It adds nothing to `count` or `bytes_held`, and `find` doesn't return it.
A free that overlaps it isn't a double free on that account, and doesn't erase it.

### Explaining a fault
`explain` takes an address and the pointer's tag. Its candidates are the held and remembered granules that cover
the address. If there are none, `is_some` is false. Otherwise it chooses the most recently freed candidate that has
the tag, or if none has it, the most recently freed of them all. Within one tick, the later free is the more recent.

| Field of `value` | What it says |
|-|-|
| `granule`, `offset` | The granule as it was freed, and how far the address is from its start. |
| `site`, `freed_at` | The site and the tick of its free. |
| `released_at` | The tick that its release read. Its `is_some` is false while the granule is held. |
| `matches` | How many candidates have the tag. 0 warns that the answer is a guess, and 2 or more that the tag has been reused. |

**Even an answer with 1 match may name the wrong free,** once the right one has been forgotten and its tag reused.

`explain` knows nothing of allocations, so it also explains an address that's in use again.

### Renewing a granule
A fault shows that a dangling pointer is still about. If you carry on after it, `renew` keeps its granule
from reuse for another minimum age. It takes any byte that the granule covers.
- **If a held granule covers the address,** it reads the tick once, and returns that granule as it was freed.
  The granule's age starts again from that tick. You can renew it any number of times, and the latest counts.
- **If none does,** `is_some` is false, no tick is read and nothing changes. A remembered granule isn't
  brought back.

Nothing else changes, so `explain` still gives the site and the tick of the free. The granule also keeps its place
in line, which has two costs:
- **Those that were freed after it wait for it,** however old they are. So a granule that's renewed again and again
  stops all releases, once it's first in line. The bytes held and the records then grow with every free, whatever
  the budget, so limit how often you renew one.
- **A renewal only promises the minimum age.** The granule may be released long before one that was freed at the
  time of the renewal. With a minimum age of 0, a renewal delays nothing.

### Calling from a fault handler
Neither `explain` nor `renew` asks for memory, so a fault handler may call them. For `renew`, your tick callback has
to be safe to call there too. `explain` mustn't overlap a call that changes the quarantine, and `renew` mustn't
overlap any other call on it. That goes for other threads, and for the code that the signal interrupted.

## Limits
- **A tick reading that goes back aborts the process,** with a message that names `Ticks.now`, and so does a counter
  that wraps round. One that jumps ahead is believed, and makes granules old sooner.
- **Nothing empties the quarantine early,** even when memory is short. A budget of 0 still keeps young
  granules, and any of size 0 that were freed last.
- **There's no largest granule,** beyond the last address and the total of 2^63 - 1 bytes. So a corrupt
  size, such as a terabyte, is believed if it overlaps nothing that's held. It then exceeds the budget, so
  that every earlier granule is released at its minimum age, and a free inside it is a double free.
- **The records have no limit, and running out of memory for them, or for a higher history limit, aborts the
  process.** The budget counts only the granules' sizes, so those of size 0 never exceed it.
- **Linking the library loses indirect branch tracking,** for the whole program or shared object, and the linker
  gives no warning. That holds even if your C is compiled with `-fcf-protection`.

The library needs no random bytes, so a sandbox may forbid `getentropy`. It only asks the system for memory,
and to report an abort.

## Memory and time
The records take up to 240 bytes for each granule at the peak, so set aside that much, and more for your
allocator's rounding and gaps. The first granule counts as two. The budget doesn't include the records.
`release` gives some of their memory back, and never asks for more.

The history takes 48 bytes for each place in its limit, and up to 100 KiB more. That's just over 48 MiB at the
largest, and a limit of 0 takes none. Raising the limit takes all of that at once, and may need another 100 KiB
while it does. Lowering it asks for no memory, and gives back what the new limit doesn't need.

A free and its release together took about this long, both with no history and with the largest. The times
varied up to twofold between runs.

| Granules held | Addresses in order | Scattered addresses |
|-|-|-|
| A thousand | 0.15 µs | 0.2 µs |
| A million | 0.25 µs | 3.5 µs |
| Ten million | 0.7 µs | 4.5 µs |

A million frees at scattered addresses, and then their release, took two seconds. A free that makes the
records grow takes time in proportion to their size, which was a tenth of a second on the way to ten million.

Past ten million granules, doubling a burst makes its release take about four times as long. Forty million took
a minute.

A renewal took 0.03 µs with a thousand granules held, 1 µs with a million and 1.5 µs with ten million.

An explanation looks at every remembered granule, which took 3 µs for a thousand and 12 ms for 1,048,576.
Finding the held one adds 0.03 µs with a thousand held, and 2 µs with ten million. Raising the history limit from 0
to the largest took 30 ms, and lowering it from there to 1,000 took under 10 ms.

## What's proved
These hold for any calls, as long as C keeps to the rules above and those at the top of quarantine.h. A free
is a call of `hold` or `hold_with_site`.
- `release` returns a granule exactly when the bytes held exceed the budget and the earliest freed granule
  has reached the minimum age, counting from its latest renewal, or else from its free. It returns that one.
  Those that were freed in one tick keep their order too.
- No other call lets a granule go, or changes its address, size, tag, site or place in line. So each
  accepted free comes back at most once, as it was freed. Only `renew` starts its age again.
- `renew` returns a granule exactly when a held one covers the address. It returns that one, and starts its
  age again from the tick that it read. Otherwise it reads no tick and changes nothing.
- A renewal never changes another granule's age, which granules are held or remembered, or what any
  explanation says.
- No byte belongs to two held granules. A free is called a double free exactly when it shares a byte with
  a held granule, and it returns the lowest of those. Any other free is accepted, unless it would run past
  the last address, or the bytes held would pass 2^63 - 1.
- A rejected free leaves the quarantine unchanged.
- `find` returns the held granule that starts at the address, and otherwise none.
- The bytes held always equal the sum of the held granules' sizes.
- The budget and the history limit change only when you set them, and the minimum age never does. A history
  limit is refused exactly when it's above 1,048,576, and then nothing changes.
- Ages come only from the tick callback, which is read once for each accepted free, once for each
  `renew` that finds a granule, and once for each `release` that finds the budget exceeded.
- The remembered granules are the latest released, and never more than the limit. Only a lower limit, or a
  release into a full history, forgets any.
- `explain` gives an answer exactly when a held or remembered granule covers the address. It chooses as
  described above, and gives the offset, the number of matches, and the site and ticks of that very free and
  release. It reads no tick, asks for no memory and changes nothing.
- Sites, the history and explanations make no difference to which frees are accepted, what's released, or
  when a tick is read.
- `hold`, `hold_with_site`, `renew`, `release` and `explain` always end. No call aborts the process, unless the
  ticks go backwards or memory runs out.

A function that's added to the library later is held to the same rules about the granules, the history, the
limits and the ticks. Those rules are written in ledger.stet, and enforced by the claims in quarantine.stet and
the limits in package.stet. Editing any of those, even just adding a function to ledger.stet, can change what's
proved.

No method can replace the quarantine that it's called on with another. **quarantine.h lists that claim as not
proved, but it is.** It's the one that begins `every method`. Stet makes no release unless it can prove that for
each method, but its C header doesn't show the verdict.

### Where the proofs stop
- They follow one quarantine from `new` until it's dropped. Dropping it, or calling `new` over it,
  forgets its granules without releasing them.
- They wouldn't notice a new function that replaced a quarantine in another way, such as by overwriting one of
  its arguments with a second. There's none, and test/release.sh fails if another call that can change a
  quarantine is added.
- They're about the Stet source. The compiler, the C that it generates and Stet's standard library are
  trusted, and so is your counter.
- They don't limit how long a granule waits.

## What's checked at run time
No proof can say that your counter never goes back. So each reading is checked against that quarantine's last one.

## What's only tested
- **The library as C sees it.** It's tested with bursts of millions of frees, budget changes, double frees, ticks
  that go backwards, threads that share a lock, and calls from real fault handlers.
- **Its memory.** The records and the history fit in the sizes given above, and don't leak or grow under a steady
  load. A release, a renewal and a lowering of the history limit all work with no memory left. The compiler also
  checks that the history's own code for a release or a lower limit never allocates.
- **Its speed.** Frees, releases, renewals and explanations stay quick with a million granules held, and with the
  largest history. The tests' limits are much looser than the times above.
- **What it asks of the system.** It works where `getentropy` fails, and leaves malloc alone once it has other
  memory. It imports nothing else that may allocate, or that a sandbox may forbid.
- **The samples.** Nothing is proved about them, since they're in C. Each is tested with examples and with random
  calls. Those include bad pointers for demo.c, resizes and forks beside busy threads for process_malloc.c, and ten
  million granules in fewer than 1,000 mappings for own_memory.c.

The tests read the example, its commands and the memory figures from this page. They also check that quarantine.h
lists each claim as proved, but for the `every method` one, and that edits which break a rule are refused. To run
the proofs and the tests, use `stet prove` and `stet test --scripts`.
