#!/bin/sh
set -eu
# Adds a function that breaks a rule, and expects the gate to refuse it for the right reason. So
# it notices if a claim is lost or loosened. It runs in the package's folder.

. test/edits.inc

add "A fair new method, which has to be accepted" <<'END'
export fn Quarantine.reserve(edit self) { @queue.reserve(16) }
END
stet prove > report.txt 2>&1 || { cat report.txt && exit 1; }

add "Making the oldest granule look older" <<'END'
export fn Quarantine.hurry(edit self) { if @queue.size > 0 { @queue[0].freed_at = 0 } }
END
unproved "Quarantine.hurry"

add "Changing a held granule's tag" <<'END'
export fn Quarantine.retag(edit self, address: u64, tag: u64) {
  if @granules.get(address) is none { return }
  entry = @granules.remove(address)
  @granules.add(Entry { ..entry, granule: Granule { ..entry.granule, tag } })
}
END
unproved "Quarantine.retag"

add "Swapping two granules that were freed in one tick" <<'END'
export fn Quarantine.jump(edit self) {
  if @queue.size < 2 or @queue[0].freed_at != @queue[1].freed_at { return }
  first = @queue[0]
  @queue[0] = @queue[1]
  @queue[1] = first
}
END
unproved "Quarantine.jump"

add "Emptying a quarantine's fields" <<'END'
export fn flush(edit q: Quarantine) {
  q.queue = Deque()
  q.granules = AddressMap.new()
  q.total = 0
}
END
unproved '`flush`'

add "Replacing a quarantine with a new one" <<'END'
export fn flush(edit q: Quarantine) { q = Quarantine.new(q.budget, q.min_age) }
END
unproved "Quarantine.new, which nobody may use"

add "Replacing a quarantine and its ledger" <<'END'
export fn flush(edit q: Quarantine) {
  q = Quarantine { budget: 0, min_age: 0, ledger: Ledger.new(0, 0) }
}
END
unproved "claim never uses Ledger.new"

add "Replacing a quarantine with one from C" <<'END'
export fn Quarantine.restore(edit self, take other: Quarantine) { self = other }
END
unproved "Quarantine.restore"

add "Swapping two quarantines" <<'END'
export fn Quarantine.trade(edit self, edit other: Quarantine) { swap(edit self, edit other) }
END
unproved "Quarantine.trade"

add "Replacing a quarantine with one that has the same granules, but not its limits or its time" <<'END'
export fn Quarantine.restore(edit self, take other: Quarantine) {
  if other.queue == @queue and other.granules == @granules { self = other }
}
END
unproved "Quarantine.restore"

add "Replacing a quarantine with one from C, in a function that isn't a method" <<'END'
export fn restore(edit q: Quarantine, take other: Quarantine) { q = other }
END
refused_by "> quarantine_restore(" test/release.sh

add "Releasing granules without handing them back" <<'END'
export fn trim(edit q: Quarantine) { while q.release() is not none {} }
END
unproved "Quarantine.release, which nobody may use"

add "Holding a granule that C never freed" <<'END'
export fn pad(edit q: Quarantine) { q.hold(Granule { address: 16, size: 4096, tag: 0 }) catch _ {} }
END
unproved "Quarantine.hold, which nobody may use"

add "Dating a free by an old reading" <<'END'
type LastReading {}
LastReading is Ticks { fn now(self, previous: u64) -> u64 { previous } }
export fn hold_quickly(edit q: Quarantine, granule: Granule) fails Rejection {
  with Ticks = LastReading {} { q.hold(granule) }
}
END
unproved "Quarantine.hold, which nobody may use"

add "Lowering the budget unasked" <<'END'
export fn squeeze(edit q: Quarantine) { q.set_budget(0) }
END
unproved "Quarantine.set_budget, which nobody may use"

add "Holding a granule with a site that C never gave" <<'END'
export fn pad(edit q: Quarantine, granule: Granule) { q.hold_with_site(granule, 1) catch _ {} }
END
unproved "Quarantine.hold_with_site, which nobody may use"

add "Holding a granule by the function that both frees share" <<'END'
export fn pad(edit q: Quarantine, granule: Granule) { q.take_in(granule, 1) catch _ {} }
END
unproved "claim never uses Quarantine.take_in"

add "Renewing a granule unasked" <<'END'
export fn stall(edit q: Quarantine, address: u64) -> Granule? { q.renew(address) }
END
unproved "Quarantine.renew, which nobody may use"

add "Undoing a renewal" <<'END'
export fn Quarantine.relent(edit self) { if @queue.size > 0 { @queue[0].aged_from = @queue[0].freed_at } }
END
unproved "Quarantine.relent"

add "Lowering the history limit unasked" <<'END'
export fn forget(edit q: Quarantine) -> Bool { q.set_history_limit(0) }
END
unproved "Quarantine.set_history_limit, which nobody may use"

add "Remembering a release that never happened" <<'END'
export fn invent(edit q: Quarantine, free: Free) { q.history.add(Release { free, released_at: 0 }) }
END
unproved '`invent`'

add "Lowering the minimum age" <<'END'
export fn hurry(edit q: Quarantine) { q.min_age = 0 }
END
unproved '`hurry`'

add "Making up a tick reading" <<'END'
export fn skip_ahead(edit q: Quarantine) {
  q.last_reading = u64.max_value()
  q.ledger.note_reading(q.last_reading)
}
END
unproved "claim never uses Ledger.note_reading"

add "Reading the ticks and forgetting the reading" <<'END'
export fn Quarantine.peek(self) -> u64 { Ticks.now(0) }
END
unproved "claim never uses Ticks.now"

add "Panicking" <<'END'
export fn Quarantine.oldest_address(self) -> u64 { @queue[0].address }
END
unproved "must not panic"

echo "Each edit that breaks a rule was refused."
