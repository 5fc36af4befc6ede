# Reviews

## 2027-01-07, at 9791504
**No bug was found.** There are three things below for the owner to decide.

### What I tried
All of it was from C, against a release that was built by README.md's commands.
- 21 million random calls against a plain list, comparing each answer, tick reading and request for memory.
  They had many ties, sizes of 0, granules that touch or overlap by a byte, and addresses, sizes, ticks and
  limits around 2^31, 2^32, 2^63 and 2^64. None differed, and nothing leaked.
- Bursts of one and ten million, going up, going down, scattered, and in 64 interleaved runs. The times agree
  with README.md. The most wasteful pattern that I could build took 234 bytes a granule, of the 240 allowed.
- `explain` and `renew` as a new thread's first calls, in a fault handler with 1 KB more than the smallest
  signal stack. Calls before any constructor has run, a static link, `dlopen`, and process_malloc.c
  preloaded into a threaded Python and `sort`. All worked.
- The limits that the owner has settled: a counter that wraps, a size of a terabyte, a million granules of
  size 0, tag bits in an address, a free after release, and no memory left. Each does what README.md says.

### For the owner to decide
1. **Should a renewed granule go to the back of the line?** This is NOTES.md's open question. Keeping its place
   has two costs, and NOTES.md gives only the first.
   - **One dangling pointer can abort the process.** The budget was 4,096, the minimum age 10, and the records
     had 1 MiB. There were 100 frees of 16 bytes a tick, each followed by releases. With no renewals, a million
     frees ran in 113 KB. With the first granule renewed every 9 ticks, nothing was ever released, and the
     process aborted with "quarantine: Memory" before the 9,000th free.
   - **A renewal can protect for far less time than a free does,** though the ticket says "as if it had only
     just come in". The budget was 16,000 and the minimum age 10, with one free of 16 bytes a tick, each followed
     by releases. At tick 999 I renewed the first granule. It was released 10 ticks later, while the one that was
     freed at 999 stayed for 1,000. With a minimum age of 0, the renewal didn't delay it at all.
2. **Do bursts well past ten million granules matter?** README.md sets no limit, and its times stop there.
   Doubling a burst makes its release take four times as long. With 16-byte granules in address order,
   releasing 10 million took 3 s, 20 million 15 s, 40 million 62 s, and 80 million 247 s, though freeing those
   took 13 s. I didn't count it as a bug, since that last burst needs 9 GB of records.
3. **Should README.md say that `matches` of 1 may still be the wrong free?** It only warns of 0, and of 2 or
   more. With a history limit of 1, free (0x1000, 16, 3) with site 0xA and release it, free and release another
   granule, and then free (0x1000, 16, 3) with site 0xB. A pointer from the first free is explained by site
   0xB with 1 match. That follows the rules, but the demo words such an answer as certain ("first freed at").

## 2027-01-07, at 148b02f
**There are three bugs, all in the sample allocators that README.md points users to.** I found none in the
library itself. The three questions above are still open, and there are two more below.

### Bugs
1. **With own_memory.c's memory, a free aborts the process at 8.4 million granules, with 21 GB to spare.**
   - Input: hosts/c/own_memory.c with `HELD = 10000000` and no other change, built as in test/hosts.sh. That's
     ten million frees of 16 bytes in address order, and a budget of 160 MB.
   - Right answer: every free is accepted. README.md says to give the library memory as this file does, gives
     times for ten million granules, and says that they need at most 2.4 GB. With malloc, they're all accepted.
   - What it did: it aborted with "quarantine: Memory" after about 8,384,000 frees, with 884 MB mapped. The
     process then had as many mappings as Linux allows by default (65,530). Ten million at scattered addresses
     just fitted, but left the rest of the process fewer than 900 mappings.
2. **With process_malloc.c preloaded, a threaded program's child hangs after `fork`.**
   - Input: one thread loops on `free(malloc(64))`, compiled with `-fno-builtin`. The main thread forks 40 times,
     and each child calls `free(malloc(10))` and exits. The shared object is built as in test/release.sh.
   - Right answer: all 40 exit, as they do on glibc's malloc. README.md gives this file as its example of a
     process's malloc, and says nothing of `fork` among the things that an allocator has to do.
   - What it did: 35 children hung until a one-second alarm killed them, and 32 in a second run. In Python, with
     one thread running SQLite queries, 10 of 40 children of `os.fork()` hung, and none without the preload.
3. **The demo's allocator misjudges a pointer into the middle of a granule, and then refuses a good free.**
   - Input: include demo.c as demo_tests.c does, and call `start_allocator(0, 10)`. Allocate `a` and then `b`.
     Free `(Pointer){a.address + 8, a.tag}`, and then `b`.
   - Right answer: the first free is caught, or at least leaves `b` alone. The second is `b`'s only free, so it's
     accepted. The demo's own script has no such pointer, but demo_tests.c says that real allocators will be
     copied from it.
   - What it did: it accepted the bad free in silence. For `b` it printed "caught: double free of granule 1" and
     "first freed at" the bad free's line, and `b` stayed allocated.
   - Its reports are wrong for such a pointer too. In a new run, free `a`, so that it's in quarantine. A store to
     `a.address + 8` says that the granule "is retagged", and a free of it that it "is on the free list". They
     should say "in quarantine" and "double free", as they do for `a` itself.

### What else I tried
It was all from C, against a release that was built by README.md's commands, and all gave the right answers.
- Over 40 million random calls against a model of who owns each byte. They had two quarantines in turn on each
  of up to four threads with no lock, handles moved by `memcpy`, and history limits that changed while full.
- 400,000 signals whose handler renewed and explained in one quarantine, while the thread was busy with others.
- Two million calls under strict seccomp, with memory that was dirty when given and overwritten when returned.
- A quarantine and its records in read-only pages, with four threads in `explain` and `find`. Rejected frees, a
  renewal that misses, a refused limit and a release within the budget wrote nothing either.
- The history's memory at every limit from 0 to 5,000. A full history of one address, with up to 1,048,576
  matches, took 1.5 s at most for a hundred explanations.
- A tick that goes back in `renew` or in `release`, which aborts and names `Ticks.now`.
- Callers in C99 and C++, with -O0, -Os, LTO and hardening flags, and under valgrind and gcc's sanitizers.

### For the owner to decide
1. **Does the runtime rely on indirect branch tracking?** A shared object that was compiled with
   `-fcf-protection` is marked for it and for shadow stacks. One that links the library is marked only for shadow
   stacks, and the linker gives no warning. The first line of quarantine.h says so, but README.md doesn't.
2. **Should README.md tell an allocator to refuse a `realloc` of a held granule?** With process_malloc.c, I freed
   100 bytes and then called `realloc(p, 100)`. It returned `p` with no report, and `p` was later released while
   in use, so the 40th `malloc(100)` after that returned it too. The file admits that its `realloc` is
   incomplete, but only for not quarantining the old block.
