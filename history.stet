// The granules that were released most recently.

import ./quarantine { Free, Granule, max_history_limit }

// A granule's free, and the tick that its release read.
pub data Release { free: Free, released_at: u64 }

pub type HistoryLimit = Int where 0 <= it <= max_history_limit

// The memory is taken and given back in blocks of this many places, so no release has to be moved.
const block_size = 512

type Offset = Int where 0 <= it < block_size

// This fills the places that haven't been used yet.
const blank = Release {
  free: Free { granule: Granule { address: 0, size: 0, tag: 0 }, site: 0, freed_at: 0 },
  released_at: 0,
}

// The blocks form a ring, in which the releases follow on from the earliest.
pub type History {
  pub readonly limit: HistoryLimit = 0,
  pub readonly size: HistoryLimit = 0,
  blocks: List<List<Release>> = [],
  first_block: Size = 0,
  first_offset: Offset = 0,
}
  claim @size <= @limit
  claim is_ring(@blocks, @first_block, @limit)

spec fn is_ring(blocks: [List<Release>], first_block: Int, limit: HistoryLimit) -> Bool {
  opaque
  blocks.size == blocks_for(limit)
    and (first_block < blocks.size or first_block == 0)
    and every block in blocks { block.size == block_size }
}

// It's enough for the releases to start anywhere in a block, and not come round to that one again.
fn blocks_for(limit: HistoryLimit) -> Int {
  if limit == 0 { 0 } else { (limit + block_size - 1).ceil_div(block_size) }
}

pub fn History.new() -> History { History {} }

// The earliest is first.
pub spec fn History.releases(self) -> List<Release> {
  opaque

  claim result.size == @size

  range_list(0, @size).map(i => @get(i) else blank)
}

// Returns the block, and the offset in it, of the place that's this far on from the earliest.
fn History.locate(self, i: HistoryLimit) -> (Size, Offset) {
  place = @first_offset + i
  b = @first_block + place / block_size
  (if b < @blocks.size { b } else { b - @blocks.size }, place % block_size)
}

pub fn History.get(self, i: HistoryLimit) -> Release? {
  if i >= @size { return none }
  (b, offset) = @locate(i)
  (try @blocks.get(b)).get(offset)
}

// A lower limit forgets the earliest releases that no longer fit.
pub fn History.set_limit(edit self, limit: HistoryLimit) {
  claim @limit == limit
  claim @releases() == (old self).releases()[max(old @size - limit, 0)..]

  if limit < @limit { @lower_limit(limit) } else if limit > @limit { @raise_limit(limit) }
}

// A caller lowers the limit when memory is short.
fn History.lower_limit(edit self, limit: HistoryLimit) {
  proved require limit < @limit
  claim never allocates

  if limit == 0 {
    self = History {}
    return
  }

  if @size > limit { @forget(@size - limit) }
  @unwind()
  @blocks.truncate(blocks_for(limit))
  @limit = limit
}

fn History.raise_limit(edit self, limit: HistoryLimit) {
  proved require limit > @limit

  @unwind()
  more = blocks_for(limit) - @blocks.size
  @blocks.reserve_exact(more)
  for _ in 0..more { @blocks.push(List.filled(block_size, blank)) }
  @limit = limit
}

// Puts the earliest release's block first, so that blocks can be added or dropped at the end.
fn History.unwind(edit self) {
  @blocks.rotate_left(@first_block)
  @first_block = 0
}

// Forgets this many of the earliest releases.
fn History.forget(edit self, count: HistoryLimit) {
  proved require count <= @size

  (b, offset) = @locate(count)
  @first_block = b
  @first_offset = offset
  @size -= count
}

// A full history forgets its earliest release to make room.
pub fn History.add(edit self, release: Release) {
  claim @limit == old @limit
  claim @releases() == ((old self).releases() + [release])[max(old @size + 1 - @limit, 0)..]
  claim never allocates

  if @limit == 0 { return }
  if @size == @limit { @forget(1) }
  (b, offset) = @locate(@size)
  @blocks[b][offset] = release
  @size += 1
}
