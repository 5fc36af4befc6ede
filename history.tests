import random

fn nth_release(n: Int) -> Release { Release { ..blank, released_at: u64(n) } }

// The limits and the bursts are often a whole number of blocks, or a place or two either side.
fn draw_count(edit rng: random.Rng) -> HistoryLimit {
  if rng.below(3) == 0 { return rng.below(3 * block_size) }
  max(rng.below(4) * block_size + rng.below(5) - 2, 0)
}

test "the latest releases are kept, wherever the ring starts when the limit changes" (seed: u64) {
  var history = History.new(), rng = random.new(seed), added = 0, kept = 0
  for _ in 0..12 {
    if rng.below(2) == 0 {
      history.set_limit(draw_count(edit rng))
    } else {
      for _ in 0..draw_count(edit rng) {
        history.add(nth_release(added))
        added += 1
        kept += 1
      }
    }

    kept = min(kept, history.limit)
    expect history.size == kept and history.get(history.size) is none
    for i in 0..kept { expect history.get(i) == nth_release(added - kept + i) }
  }
}
