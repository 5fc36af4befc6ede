// The held granules, in the order of their addresses.
//
// Stet's Map won't do, since it seeds its hashes by getentropy, which a sandbox may forbid. Nor
// will its SortedMap, since `put` can't be proved not to panic.

import ./quarantine { Granule }

// The serial number says where the granule is in the quarantine's queue.
pub data Entry { granule: Granule, site: u64, serial: u64 }

// A block is split in two when it reaches this size, so an edit only moves a few entries.
const full_block = 256
const half_block = full_block / 2

// No two of its entries have the same address. Any two blocks in a row have more than half a block
// between them, which limits the memory that's wasted. That part is only tested.
pub type AddressMap { blocks: List<List<Entry>> = [] }
  claim every block in @blocks { block.size > 0 and is_ascending(block) }
  claim every j in 0..@blocks.size {
    every i in 0..j { is_below(@blocks[i], @blocks[j]) }
  }

spec fn is_ascending(block: [Entry]) -> Bool {
  every j in 0..block.size {
    every i in 0..j { block[i].granule.address < block[j].granule.address }
  }
}

spec fn is_below(lower: [Entry], upper: [Entry]) -> Bool {
  every low in lower {
    every high in upper { low.granule.address < high.granule.address }
  }
}

pub fn AddressMap.new() -> AddressMap { AddressMap {} }

pub spec fn AddressMap.has(self, entry: Entry) -> Bool {
  opaque
  any block in @blocks { block.has(entry) }
}

// Returns the block and the index in it where an entry for this address is, or would be put.
fn AddressMap.locate(self, address: u64) -> (Int, Int) {
  proved require @blocks.size > 0
  claim 0 <= result.0 < @blocks.size and 0 <= result.1 <= @blocks[result.0].size
  claim result.1 < @blocks[result.0].size or result.0 == @blocks.size - 1
  claim every b, block in @blocks {
    every i, entry in block {
      (entry.granule.address < address) == (b < result.0 or (b == result.0 and i < result.1))
    }
  }

  b = @blocks[..@blocks.size - 1].partition_point(
    block => block[block.size - 1].granule.address < address
  )
  (b, @blocks[b].partition_point(entry => entry.granule.address < address))
}

pub fn AddressMap.get(self, address: u64) -> Entry? {
  claim if result is some(entry) { @has(entry) and entry.granule.address == address }
  claim every entry: Entry {
    if @has(entry) and entry.granule.address == address { result == entry }
  }

  if @blocks.is_empty() { return none }
  (b, i) = @locate(address)
  entry = try @blocks[b].get(i)
  if entry.granule.address == address { entry } else { none }
}

// Returns the last entry that starts below an address, and the first that doesn't.
pub fn AddressMap.neighbors(self, address: u64) -> (Entry?, Entry?) {
  claim if result.0 is some(below) { @has(below) and below.granule.address < address }
  claim if result.1 is some(next) { @has(next) and next.granule.address >= address }
  claim every entry: Entry {
    if @has(entry) {
      (result.0 is some(below)
          and (entry == below or entry.granule.address < below.granule.address))
        or (result.1 is some(next)
          and (entry == next or entry.granule.address > next.granule.address))
    }
  }

  if @blocks.is_empty() { return (none, none) }
  (b, i) = @locate(address)
  below = if i == 0 and b > 0 { @blocks[b - 1].last() } else { @blocks[b].get(i - 1) }
  (below, @blocks[b].get(i))
}

pub fn AddressMap.add(edit self, entry: Entry) {
  proved require every other: Entry {
    if @has(other) { other.granule.address != entry.granule.address }
  }

  claim every other: Entry { @has(other) == ((old self).has(other) or other == entry) }

  if @blocks.is_empty() {
    @blocks.push([entry])
    return
  }

  (b, i) = @locate(entry.granule.address)
  @blocks[b].insert(i, entry)
  prove is_ascending(@blocks[b])
  if @blocks[b].size == full_block { @split(b) }
}

// This never allocates, since a block that has a neighbor has room for at least half a block.
pub fn AddressMap.remove(edit self, address: u64) -> Entry {
  proved require any entry: Entry { @has(entry) and entry.granule.address == address }
  claim (old self).has(result) and result.granule.address == address
  claim every other: Entry {
    @has(other) == ((old self).has(other) and other.granule.address != address)
  }

  (b, i) = @locate(address)
  if @blocks[b].size == 1 { return @blocks.remove(b)[0] }

  entry = @blocks[b].remove(i)
  if b > 0 and @blocks[b - 1].size + @blocks[b].size <= half_block {
    @join(b - 1)
  } else if b + 1 < @blocks.size and @blocks[b].size + @blocks[b + 1].size <= half_block {
    @join(b)
  }

  entry
}

fn AddressMap.split(edit self, b: Int) {
  proved require 0 <= b < @blocks.size and @blocks[b].size == full_block
  claim every entry: Entry { @has(entry) == (old self).has(entry) }

  upper = @blocks[b].split_off(half_block)
  @blocks.insert(b + 1, upper)
}

fn AddressMap.join(edit self, b: Int) {
  proved require 0 <= b < @blocks.size - 1
  claim every entry: Entry { @has(entry) == (old self).has(entry) }

  upper = @blocks.remove(b + 1)
  @blocks[b].append(upper)
}
