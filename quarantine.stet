// Holds an allocator's freed granules back from reuse, so that a dangling pointer is caught instead
// of aliasing a new allocation.

pub module

import maps

// A panic would abort the allocator's process.
must not panic

// A granule is known by its address, which mustn't include tag bits. The tag is only stored.
pub data Granule { address: u64, size: u64, tag: u64 }

pub type Rejection =
  // A granule with this address is already held. This is the granule as it was first freed.
  | double_free(Granule)
  // The bytes held would be more than `max_bytes`, so the size can't be a real one.
  | impossible_size

// The most bytes that can be held, which is C's PTRDIFF_MAX.
export const max_bytes: u64 = (1 << 63) - 1

type ByteCount = u64 where it <= max_bytes

// What's kept under a held granule's address.
data Contents { size: ByteCount, tag: u64 }

// The granules that are being held back. Calls on one quarantine mustn't overlap.
pub type Quarantine { granules: Map<u64, Contents> = Map(), total: ByteCount = 0 }
  // The bytes held are the sum of the held granules' sizes.
  claim @total == maps.sum(@granules, contents => Int(contents.size))

// Makes an empty quarantine.
export fn Quarantine.new() -> Quarantine {
  claim result.count() == 0 and result.bytes_held() == 0

  Quarantine {}
}

// Returns the sum of the held granules' sizes.
export fn Quarantine.bytes_held(self) -> u64 {
  claim result == maps.sum(@granules, contents => Int(contents.size))

  @total
}

// Returns how many granules are held.
export fn Quarantine.count(self) -> Int { @granules.size }

// Returns the held granule that starts at this address, if there is one.
export fn Quarantine.find(self, address: u64) -> Granule? {
  contents = try @granules.get(address)
  Granule { address, size: contents.size, tag: contents.tag }
}

// Takes in a granule that has just been freed. Call it on every free.
export fn Quarantine.hold(edit self, granule: Granule) fails Rejection {
  claim if (old self).find(granule.address) is some(first) {
    fails Rejection.double_free(first)
  } else if old @total + granule.size > max_bytes {
    fails Rejection.impossible_size
  } else {
    succeeds and @find(granule.address) == granule
  }

  claim if fails { identical(self, old self) }
  claim every other: u64 {
    other == granule.address or @find(other) == (old self).find(other)
  }

  if @find(granule.address) is some(first) { fail :double_free(first) }
  if granule.size > max_bytes - @total { fail :impossible_size }

  @granules[granule.address] = Contents { size: granule.size, tag: granule.tag }
  @total += granule.size
}
