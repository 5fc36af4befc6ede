# Notes

## Rules that must always hold
1. A granule is released only when the bytes held exceed the budget, and the minimum age has passed since its
   free and since its latest renewal.
2. A granule is never released ahead of one that was freed before it, even in the same tick, and whatever
   their addresses or renewals.
3. No byte belongs to two held granules. A free is rejected as a double free exactly when it covers a byte of a
   held granule. Any rejected free leaves the quarantine unchanged.
4. The bytes held always equal the sum of the held granules' sizes.
5. No granule is lost or released twice: it stays held until it's due, and then comes back as it was freed.
   Nothing is held or released that the allocator didn't free, and no call puts one quarantine in the place
   of another.
6. No tick reading is lower than the one before.
7. Only the caller changes the budget or the history limit, and the minimum age is fixed when the quarantine
   is made.
8. The remembered granules are always the latest released, and never more than the history limit.
9. An explanation gives a granule that covers the address, with the site and ticks of that very free and
   release. It's unknown only when no held or remembered granule covers the address.
10. Looking into a fault disturbs nothing else. An explanation reads no tick and changes nothing, and a renewal
    changes only its own granule's age. Sites and the history matter only to explanations.
11. A release, an explanation, a renewal and a lowering of the history limit never ask for memory.
12. Once it has been given other memory, the library never calls malloc, even by way of the loader.
13. Every call gives its usual answer where `getentropy` is forbidden. So the library uses no Map or Set.
14. No free or resize of a held block makes a sample allocator give one byte to two live allocations.
15. In the demo, a bad pointer never changes which granules are live, held or free. A stale one whose tag has
    come round again on a live granule is the same as a good one, and counts as that.

## Other rules
- A granule at address 0 is held like any other.
- No free, renewal or explanation looks at every held granule. At scattered addresses, a million frees and their
  release take a few seconds at most, and so do a million renewals. A hundred explanations take under three
  seconds, with a million granules held and a million remembered.
- The time of a free or a release doesn't depend on the history limit.
- The sample malloc rejects a resize of any byte of a held block, to any size, and sets `errno` to EINVAL.
- It resizes a live block in place if the new size fits and uses at least half of it, and then gives up none
  of it. A block that grows may get half as much room again as it had.
- In the demo, a pointer into the middle of a granule gets the report that the granule's start would get. It can
  store to a live granule, but not free it. Any use or free of a pointer outside the arena is caught.
