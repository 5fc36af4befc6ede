// Examples of renewals, as a caller sees them.
import /quarantine { Explanation, Granule, Quarantine, Ticks }
import ./helpers { FakeTicks, at, holding }

with Ticks = FakeTicks {}

const a = Granule { address: 0x1000, size: 64, tag: 3 }
const b = Granule { address: 0x3000, size: 16, tag: 4 }
const c = Granule { address: 0x4000, size: 16, tag: 5 }

fn Quarantine.renew_at(edit self, tick: u64, address: u64) -> Granule? {
  Ticks.count = tick
  @renew(address)
}

fn Quarantine.release_at(edit self, tick: u64) -> Granule? {
  Ticks.count = tick
  @release()
}

test "a renewal reads the tick once, and the granule's age starts again from it" {
  var quarantine = holding([a], min_age: 10)
  expect quarantine.renew_at(8, 0x1018) == a and Ticks.now.calls.size == 2
  expect quarantine.release_at(10) is none and quarantine.release_at(17) is none
  expect quarantine.release_at(18) == a
}

test "a granule that's already old enough can be renewed, and the latest renewal counts" {
  var quarantine = holding([a], min_age: 10)
  expect quarantine.renew_at(50, 0x103f) == a and quarantine.renew_at(55, 0x1000) == a
  expect quarantine.release_at(60) is none and quarantine.release_at(64) is none
  expect quarantine.release_at(65) == a
}

test "only a covered byte renews a granule, and an earlier granule isn't delayed" {
  empty = Granule { address: 0x2000, size: 0, tag: 7 }
  var quarantine = holding([a, empty], min_age: 10)
  for address in [u64(0x0fff), 0x1040, 0x2001] { expect quarantine.renew_at(5, address) is none }
  expect Ticks.now.calls.size == 2
  expect quarantine.renew(0x2000) == empty
  expect quarantine.count() == 2 and quarantine.bytes_held() == 64
  expect quarantine.release_at(10) == a
}

test "a renewed granule is explained by its free, and isn't brought back once it's released" {
  var quarantine = holding([], min_age: 10)
  expect quarantine.set_history_limit(4)
  Ticks.count = 5
  quarantine.hold_with_site(a, 0xA1)
  expect quarantine.renew_at(9, 0x1000) == a
  held = Explanation {
    granule: a,
    offset: 16,
    site: 0xA1,
    freed_at: 5,
    released_at: none,
    matches: 1,
  }

  expect quarantine.explain(0x1010, 3) == held

  Ticks.count = 12
  expect quarantine.hold(Granule { address: 0x1010, size: 16, tag: 5 }) fails :double_free(a)
  expect quarantine.release_at(19) == a
  expect quarantine.explain(0x1010, 3) == Explanation { ..held, released_at: 19 }

  readings = Ticks.now.calls.size
  expect quarantine.renew(0x1000) is none and Ticks.now.calls.size == readings
  expect quarantine.count() == 0 and quarantine.remembered_count() == 1
}

test "a renewed granule still stays while it's within the budget" {
  var quarantine = holding([a], budget: 64, min_age: 10)
  expect quarantine.renew_at(3, 0x1000) == a
  expect quarantine.release_at(100) is none
  quarantine.set_budget(0)
  expect quarantine.release_at(100) == a
}

test "the last address can be renewed, and with no minimum age that delays nothing" {
  last = Granule { address: u64.max_value() - 15, size: 16, tag: 2 }
  var quarantine = holding([last], min_age: 0)
  expect quarantine.renew(u64.max_value()) == last and quarantine.renew(0) is none
  expect quarantine.release_at(0) == last
}

test "a renewal whose minimum age ends after the last tick keeps the granule for good" {
  var quarantine = holding([a], min_age: 10)
  expect quarantine.renew_at(u64.max_value() - 9, a.address) == a
  expect quarantine.release_at(u64.max_value()) is none
}

// These three follow from rule 2 in NOTES.md.
test "a renewed granule keeps its place, and a later one waits for it but keeps its own age" {
  var quarantine = holding([a, b, c], min_age: 10)
  expect quarantine.renew_at(8, b.address) == b
  expect quarantine.release_at(10) == a and quarantine.release_at(17) is none
  expect quarantine.release_at(18) == b and quarantine.release_at(18) == c
}

test "granules are released in the order of their frees, and not of their renewals" {
  var quarantine = holding([a, b], min_age: 10)
  expect quarantine.renew_at(2, b.address) == b and quarantine.renew_at(4, a.address) == a
  expect quarantine.release_at(13) is none
  expect quarantine.release_at(14) == a and quarantine.release_at(14) == b
}

test "a granule that's renewed again and again stops all releases" {
  first = at(0x1000, 16, 1)
  second = at(0x2000, 16, 2)
  var quarantine = holding([first, second], min_age: 10)
  for tick in u64(9)..=90 by 9 {
    expect quarantine.renew_at(tick, 0x1000) == first and quarantine.release() is none
  }

  expect quarantine.release_at(99) is none and quarantine.bytes_held() == 32
  expect quarantine.release_at(100) == first and quarantine.release() == second
  expect quarantine.release() is none
}
