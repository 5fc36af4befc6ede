# Reviews

## 2027-01-07, at 9791504
**No bug was found.** There are three things below for the owner to decide.

### What I tried
All of it was from C, against a release that was built by README.md's commands.
- 21 million random calls against a plain list, comparing each answer, tick reading and request for memory.
  They had many ties, sizes of 0, granules that touch or overlap by a byte, and addresses, sizes, ticks and
  limits around 2^31, 2^32, 2^63 and 2^64. None differed, and nothing leaked.
- Bursts of one and ten million, going up, going down, scattered, and in 64 interleaved runs. The times agree
  with README.md. The most wasteful pattern that I could build took 234 bytes a granule, of the 240 allowed.
- `explain` and `renew` as a new thread's first calls, in a fault handler with 1 KB more than the smallest
  signal stack. Calls before any constructor has run, a static link, `dlopen`, and process_malloc.c
  preloaded into a threaded Python and `sort`. All worked.
- The limits that the owner has settled: a counter that wraps, a size of a terabyte, a million granules of
  size 0, tag bits in an address, a free after release, and no memory left. Each does what README.md says.

### For the owner to decide
1. **Should a renewed granule go to the back of the line?** This is NOTES.md's open question. Keeping its place
   has two costs, and NOTES.md gives only the first.
   - **One dangling pointer can abort the process.** The budget was 4,096, the minimum age 10, and the records
     had 1 MiB. There were 100 frees of 16 bytes a tick, each followed by releases. With no renewals, a million
     frees ran in 113 KB. With the first granule renewed every 9 ticks, nothing was ever released, and the
     process aborted with "quarantine: Memory" before the 9,000th free.
   - **A renewal can protect for far less time than a free does,** though the ticket says "as if it had only
     just come in". The budget was 16,000 and the minimum age 10, with one free of 16 bytes a tick, each followed
     by releases. At tick 999 I renewed the first granule. It was released 10 ticks later, while the one that was
     freed at 999 stayed for 1,000. With a minimum age of 0, the renewal didn't delay it at all.
2. **Do bursts well past ten million granules matter?** README.md sets no limit, and its times stop there.
   Doubling a burst makes its release take four times as long. With 16-byte granules in address order,
   releasing 10 million took 3 s, 20 million 15 s, 40 million 62 s, and 80 million 247 s, though freeing those
   took 13 s. I didn't count it as a bug, since that last burst needs 9 GB of records.
3. **Should README.md say that `matches` of 1 may still be the wrong free?** It only warns of 0, and of 2 or
   more. With a history limit of 1, free (0x1000, 16, 3) with site 0xA and release it, free and release another
   granule, and then free (0x1000, 16, 3) with site 0xB. A pointer from the first free is explained by site
   0xB with 1 match. That follows the rules, but the demo words such an answer as certain ("first freed at").
