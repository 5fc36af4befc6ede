// What a quarantine ought to hold, in the terms of SPEC.md. Only proofs read it, so none of it is
// stored or worked out at run time.
//
// A Quarantine claims to match its Ledger, and a Ledger only changes by the functions here. So they
// bind any function that edits a quarantine, even one that's added later and isn't a method. To
// change this file is to change the rules.

import ./quarantine { Granule }

pub data Free { granule: Granule, tick: u64 }

// It's unique so that no code can keep an earlier ledger, or a blank one, and put that back.
pub unique type Ledger {
  // The frees that have been accepted and not yet released, in the order that they were made.
  pub readonly held: ProofOnly<List<Free>>,
}

pub fn Ledger.new() -> Ledger { Ledger { held: proof_only([]) } }

pub fn Ledger.note_free(edit self, granule: Granule, tick: u64) {
  // A granule is never held twice.
  proved require every earlier in @held { earlier.granule.address != granule.address }

  @held = proof_only(@held + [Free { granule, tick }])
}

pub fn Ledger.note_release(edit self, granule: Granule) {
  // It's the earliest free, even among those of one tick, and it's just as it was freed.
  proved require @held.size > 0 and granule == @held[0].granule

  @held = proof_only(@held[1..])
}
