# Notes

## Open questions
None.

## Rules that must always hold
1. A granule is released only when the bytes held exceed the budget and it has reached the minimum age.
2. A granule is never released ahead of one that was freed before it, even in the same tick, and whatever
   their addresses or renewals.
3. A free that covers a byte of a held granule is rejected. Any rejected free leaves the quarantine unchanged.
4. The bytes held always equal the sum of the held granules' sizes.
5. No granule is lost or released twice: it stays held until it's due, and then comes back as it was freed.
   Nothing is held or released that the allocator didn't free, and no call puts one quarantine in the place
   of another.
6. No tick reading is lower than the one before.
7. Only the caller changes the budget or the history limit, and the minimum age is fixed when the quarantine
   is made.
8. Once it has been given other memory, the library never calls malloc, even by way of the loader.
9. Every call gives its usual answer where `getentropy` is forbidden. So the library uses no Map or Set.
10. No byte belongs to two held granules, and a free that shares no byte with a held granule is never
    called a double free.
11. An explanation gives a granule that covers the address, with the site and ticks of that very free and
    release. It's unknown only when no held or remembered granule covers the address.
12. The remembered granules are always the latest released, and never more than the history limit.
13. Sites, the history and explanations never change which frees are accepted, what's released, or when a
    tick is read.
14. An explanation reads no tick, asks for no memory and changes nothing. A release never asks for memory.
15. A renewed granule is never released until the minimum age has passed since its latest renewal.
16. A renewal never changes which granules are held or remembered, what an explanation says, or any other
    granule's age. It asks for no memory.
17. No free or resize of a held block makes a sample allocator give one byte to two live allocations.
18. In the demo, a bad pointer never changes which granules are live, held or free. A stale one whose tag has
    come round again on a live granule is the same as a good one, and counts as that.
19. Lowering the history limit never asks for memory.

## Other rules
- A granule of size 0 is held like any other, and so is one at address 0.
- A granule that has been released isn't held, even while it's remembered, so its bytes can be freed again.
- A free never looks at every held granule. A million at scattered addresses, and their release, take a few
  seconds at most.
- A renewal never looks at every held granule. A million at scattered addresses take a few seconds at most.
- An explanation may look at every remembered granule, but never at every held one. A hundred of them take
  under three seconds, with a million of each.
- The time of a free or a release doesn't depend on the history limit.
- The sample malloc rejects a resize of any byte of a held block, to any size, and sets `errno` to EINVAL.
- It resizes a live block in place if the new size fits and uses at least half of it, and then gives up none
  of it. A block that grows may get half as much room again as it had.
- In the demo, a pointer into the middle of a granule gets the report that the granule's start would get. It can
  store to a live granule, but not free it. Any use or free of a pointer outside the arena is caught.
- The history takes at most 56 bytes for each place in its limit and 256 KiB more, even once that's been lowered.
