// The granules that were released most recently.

import ./quarantine { Free, max_history_limit }

// A granule's free, and the tick that its release read.
pub data Release { free: Free, tick: u64 }

pub type HistoryLimit = Int where 0 <= it <= max_history_limit

// It always has room for `limit` releases. That part is only tested.
pub type History {
  pub readonly limit: HistoryLimit = 0,
  // The earliest is first.
  pub readonly releases: Deque<Release> = Deque(),
}
  claim @releases.size <= @limit

pub fn History.new() -> History { History {} }

pub fn History.set_limit(edit self, limit: HistoryLimit) {
  claim @limit == limit
  claim @releases.items() == (old @releases.items())[max(old @releases.size - limit, 0)..]

  if limit < @limit { @lower_limit(limit) } else if limit > @limit { @move(limit) }
}

// A caller lowers the limit when memory is short.
fn History.lower_limit(edit self, limit: HistoryLimit) {
  claim never allocates

  @move(limit)
}

// Forgets the earliest releases that no longer fit, and moves the rest to memory of the new size.
fn History.move(edit self, limit: HistoryLimit) {
  var kept = Deque<Release>()
  kept.reserve(limit)
  first_kept = max(@releases.size - limit, 0)
  for i in first_kept..@releases.size {
    invariant kept.items() == @releases.items()[first_kept..i]

    kept.push_back(@releases[i])
  }

  self = History { limit, releases: kept }
}

// This never allocates, since it forgets the earliest release before it adds to a full history.
pub fn History.add(edit self, release: Release) {
  claim @limit == old @limit
  claim @releases.items()
    == (old @releases.items() + [release])[max(old @releases.size + 1 - @limit, 0)..]

  if @limit == 0 { return }
  if @releases.size == @limit { @releases.pop_front() }
  @releases.push_back(release)
}
