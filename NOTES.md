# Notes

## Open questions
- **What should a tick reading that goes backwards do?** The spec says that it never happens. Today it
  stops the call, which aborts the process, since no age could be trusted after it. A counter that
  wraps around counts as going backwards. The alternative is to keep the last reading and carry on.
- **Should the records have a limit, and may a free abort for lack of them?** Today the budget counts
  only the granules' sizes, so those of size 0 never exceed it: ten million took 912 MB of records under a
  budget of 4 KB. If the records can't grow, `hold` aborts the process. The alternative is a capacity
  that's set by `new`, with a rejection when it's full. That would also end the pauses while they grow.
- **May an allocator empty the quarantine, as when it runs out of memory?** Today it can't, since the spec
  allows no early release. A budget of 0 still keeps young granules, and any of size 0 that were freed last.
  Dropping the quarantine forgets its granules, and doesn't hand them back.
- **Is there a largest granule?** Today any size is believed while the total fits in 2^63 - 1. So one corrupt
  size, such as a terabyte, exceeds the budget, and every earlier granule is released at its minimum age.

## Rules that must always hold
1. A granule is released only when the bytes held exceed the budget and it has reached the minimum age.
2. A granule is never released ahead of one that was freed before it, even in the same tick, and whatever
   their addresses.
3. A free that covers a byte of a held granule is rejected. Any rejected free leaves the quarantine unchanged.
4. The bytes held always equal the sum of the held granules' sizes.
5. No granule is lost or released twice: it stays held until it's due, and then comes back as it was freed.
   Nothing is held or released that the allocator didn't free, and no call puts one quarantine in the place
   of another.
6. No tick reading is lower than the one before.
7. Only the caller changes the budget, and the minimum age is fixed when the quarantine is made.
8. Once it has been given other memory, the library never calls malloc, even by way of the loader.
9. Every call gives its usual answer where `getentropy` is forbidden. So the library uses no Map or Set.
10. No byte belongs to two held granules, and a free that shares no byte with a held granule is never
    called a double free.

## Other rules
- A granule of size 0 is held like any other, and so is one at address 0.
- A granule that has been released is forgotten, so its address can be freed again.
- A free never looks at every held granule. A million at scattered addresses, and their release, take a few
  seconds at most.
