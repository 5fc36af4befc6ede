// What a quarantine ought to hold, in the terms of SPEC.md. Only proofs read it, so none of it is
// stored or worked out at run time.
//
// A Quarantine claims to match its Ledger, and a Ledger only changes by the functions here. So they
// bind any function that edits a quarantine, even one that's added later and isn't a method. To
// change this file is to change the rules.

import ./history { Release }
import ./quarantine { Free, Granule }

// A granule of size 0 covers the byte at its address. These sums are exact, so nothing wraps round.
pub spec fn covers(granule: Granule, byte: u64) -> Bool {
  byte == granule.address or granule.address <= byte < granule.address + granule.size
}

pub spec fn share_a_byte(a: Granule, b: Granule) -> Bool {
  covers(a, b.address) or covers(b, a.address)
}

// `share_a_byte` only looks at the first byte of each, and this shows that it misses none.
pub proof fn any_shared_byte_counts(a: Granule, b: Granule) {
  claim share_a_byte(a, b) == any byte: u64 { covers(a, byte) and covers(b, byte) }
}

pub spec fn is_match(free: Free, address: u64, tag: u64) -> Bool {
  covers(free.granule, address) and free.granule.tag == tag
}

// A later free explains an address better than an earlier one, unless only the earlier has the tag.
pub spec fn is_better(later: Free, earlier: Free, address: u64, tag: u64) -> Bool {
  covers(later.granule, address) and (later.granule.tag == tag or earlier.granule.tag != tag)
}

// Says whether the chosen release is in the list, with no better one after it.
pub spec fn is_best(releases: [Release], chosen: Release, address: u64, tag: u64) -> Bool {
  any i in 0..releases.size {
    releases[i] == chosen and every j in i + 1..releases.size {
      not is_better(releases[j].free, chosen.free, address, tag)
    }
  }
}

// A dangling pointer to this address was seen at this tick, while a held granule covered it.
pub data Renewal { address: u64, renewed_at: u64 }

// It's unique so that no code can keep an earlier ledger, or a blank one, and put that back.
pub unique type Ledger {
  pub readonly budget: ProofOnly<u64>,
  pub readonly min_age: ProofOnly<u64>,
  // The latest reading of the host's tick counter.
  pub readonly now: ProofOnly<u64>,
  // The frees that have been accepted and not yet released, in the order that they were made.
  pub readonly held: ProofOnly<List<Free>>,
  // For each of those, the tick of its latest renewal, or else of its free.
  pub readonly aged_from: ProofOnly<List<u64>>,
  // Every renewal there has been.
  pub readonly renewals: ProofOnly<List<Renewal>>,
  // Every release there has been, in order.
  pub readonly released: ProofOnly<List<Release>>,
  pub readonly history_limit: ProofOnly<Size>,
  // How many of the latest releases are remembered.
  pub readonly remembered_count: ProofOnly<Size>,
}
  claim @remembered_count <= @history_limit and @remembered_count <= @released.size
  claim @aged_from.size == @held.size
  // The line is in the order of the frees' ticks, so the first in it is the oldest.
  claim every j in 0..@held.size {
    every i in 0..j { @held[i].freed_at <= @held[j].freed_at }
  }
  // No granule's age counts from the future, or from before its free.
  claim every i, free in @held { free.freed_at <= @aged_from[i] <= @now }
  // Nor does it count from before a renewal of one of its bytes.
  claim every renewal in @renewals {
    renewal.renewed_at <= @now and every i, free in @held {
      if covers(free.granule, renewal.address) { renewal.renewed_at <= @aged_from[i] }
    }
  }
  // No byte belongs to two held granules, or two allocations would come to share it.
  claim every j in 0..@held.size {
    every i in 0..j { not share_a_byte(@held[i].granule, @held[j].granule) }
  }

pub fn Ledger.new(budget: u64, min_age: u64) -> Ledger {
  Ledger {
    budget: proof_only(budget),
    min_age: proof_only(min_age),
    now: proof_only(0),
    held: proof_only([]),
    aged_from: proof_only([]),
    renewals: proof_only([]),
    released: proof_only([]),
    history_limit: proof_only(0),
    remembered_count: proof_only(0),
  }
}

pub spec fn Ledger.has(self, granule: Granule) -> Bool {
  any free in @held { free.granule == granule }
}

pub spec fn Ledger.bytes(self) -> Int { @held.sum(free => free.granule.size) }

pub spec fn Ledger.remembered(self) -> [Release] { @released[@released.size - @remembered_count..] }

pub fn Ledger.note_budget(edit self, budget: u64) { @budget = proof_only(budget) }

// A lower limit forgets the earliest releases, and a higher one brings none back.
pub fn Ledger.note_history_limit(edit self, limit: Size) {
  proved require limit <= 1_048_576

  @history_limit = proof_only(limit)
  @remembered_count = proof_only(min(@remembered_count, limit))
}

pub fn Ledger.note_reading(edit self, now: u64) {
  // No reading is lower than the one before.
  proved require now >= @now

  @now = proof_only(now)
}

pub fn Ledger.note_free(edit self, granule: Granule, site: u64) {
  // No byte is held twice, and none is past the last address.
  proved require every earlier in @held { not share_a_byte(earlier.granule, granule) }
  proved require granule.address + granule.size <= 1 << 64

  @held = proof_only(@held + [Free { granule, site, freed_at: @now }])
  @aged_from = proof_only(@aged_from + [@now])
}

// Only that granule's age changes, and it keeps its place in line.
pub fn Ledger.note_renewal(edit self, index: Int, address: u64) {
  proved require 0 <= index < @held.size and covers(@held[index].granule, address)

  @renewals = proof_only(@renewals + [Renewal { address, renewed_at: @now }])
  @aged_from = proof_only(@aged_from[..index] + [@now] + @aged_from[index + 1..])
}

pub fn Ledger.note_release(edit self, granule: Granule) {
  // It's the earliest free, even among those of one tick, and it's just as it was freed.
  proved require @held.size > 0 and granule == @held[0].granule

  // A dangling pointer keeps its protection while there's room for the granule, and while it's
  // young.
  proved require @bytes() > @budget
  proved require @aged_from[0] + @min_age <= @now

  // Callers needn't show this, as it follows. It's the harm that the age is there to prevent, said
  // without `aged_from`: no byte is reused within the minimum age of its free or of any renewal.
  claim old @held[0].freed_at + @min_age <= @now and every renewal in @renewals {
    if covers(granule, renewal.address) { renewal.renewed_at + @min_age <= @now }
  }

  @released = proof_only(@released + [Release { free: @held[0], released_at: @now }])
  @remembered_count = proof_only(min(@remembered_count + 1, @history_limit))
  @held = proof_only(@held[1..])
  @aged_from = proof_only(@aged_from[1..])
}
