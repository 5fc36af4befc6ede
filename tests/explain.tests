// Examples of explanations, as a caller sees them.
import /quarantine { Explanation, Granule, Quarantine, Ticks }
import ./helpers { FakeTicks, at }

with Ticks = FakeTicks {}

fn remembering(limit: u64) -> Quarantine {
  var quarantine = Quarantine.new(0, 0)
  expect quarantine.set_history_limit(limit)
  quarantine
}

fn free_and_release(edit quarantine: Quarantine, granule: Granule, site: u64) {
  quarantine.hold_with_site(granule, site)
  expect quarantine.release() == granule
}

fn held(granule: Granule, offset: u64, site: u64, matches: Int, freed_at: u64 = 0) -> Explanation {
  Explanation { granule, offset, site, freed_at, released_at: none, matches }
}

// This is for a granule that was freed and released at tick 0.
fn released(granule: Granule, offset: u64, site: u64, matches: Int) -> Explanation {
  Explanation { granule, offset, site, freed_at: 0, released_at: 0, matches }
}

test "any byte of a held granule is explained, and no tick is read for it" {
  first = at(0x1000, 64, 3)
  second = at(0x1040, 16, 4)
  var quarantine = Quarantine.new(0, 0)
  Ticks.count = 5
  quarantine.hold_with_site(first, 0xA1)
  Ticks.count = 6
  quarantine.hold(second)

  expect quarantine.explain(0x1018, 3)
    == held(first, offset: 24, site: 0xA1, matches: 1, freed_at: 5)
  expect quarantine.explain(0x103f, 9)
    == held(first, offset: 63, site: 0xA1, matches: 0, freed_at: 5)
  expect quarantine.explain(0x1040, 4) == held(second, offset: 0, site: 0, matches: 1, freed_at: 6)
  expect quarantine.explain(0x0fff, 3) is none and quarantine.explain(0x1050, 4) is none
  expect quarantine.find(0x1018) is none
  expect Ticks.now.calls.size == 2
}

test "the first free is explained after a double free, and after its release if there's a history" {
  granule = at(0x1000, 64, 3)
  has_history = each(true, false)
  var quarantine = Quarantine.new(0, 10)
  if has_history { expect quarantine.set_history_limit(4) }
  Ticks.count = 5
  quarantine.hold_with_site(granule, 0xA1)
  Ticks.count = 9
  expect quarantine.hold_with_site(at(0x1010, 16, 5), 0xB2) fails :double_free(granule)
  Ticks.count = 14
  expect quarantine.release() is none
  first_free = held(granule, offset: 0, site: 0xA1, matches: 1, freed_at: 5)
  expect quarantine.explain(0x1000, 3) == first_free

  Ticks.count = 17
  expect quarantine.release() == granule
  Ticks.count = 30
  expect quarantine.count() == 0 and quarantine.bytes_held() == 0
  expect quarantine.find(0x1000) is none
  if has_history {
    expect quarantine.explain(0x1010, 3)
      == Explanation { ..first_free, offset: 16, released_at: 17 }
    expect quarantine.remembered_count() == 1
  } else {
    expect quarantine.explain(0x1010, 3) is none and quarantine.remembered_count() == 0
  }
}

test "the tag chooses among granules that overlap, and without a match it's the latest" {
  first = at(0x1000, 64, 3)
  second = at(0x1010, 16, 4)
  third = at(0x1000, 32, 5)
  var quarantine = remembering(4)
  free_and_release(edit quarantine, first, 1)
  free_and_release(edit quarantine, second, 2)
  quarantine.hold_with_site(third, 3)

  expect quarantine.explain(0x1018, 3) == released(first, offset: 24, site: 1, matches: 1)
  expect quarantine.explain(0x1018, 4) == released(second, offset: 8, site: 2, matches: 1)
  expect quarantine.explain(0x1018, 5) == held(third, offset: 24, site: 3, matches: 1)
  expect quarantine.explain(0x1018, 9) == held(third, offset: 24, site: 3, matches: 0)
  expect quarantine.explain(0x1020, 5) == released(first, offset: 32, site: 1, matches: 0)
}

test "a reused tag gives its latest free, even within one tick, and counts the matches" {
  granule = at(0x1000, 16, 3)
  retagged = at(0x1000, 16, 4)
  var quarantine = remembering(4)
  free_and_release(edit quarantine, granule, 1)
  free_and_release(edit quarantine, granule, 2)
  free_and_release(edit quarantine, retagged, 3)
  expect quarantine.explain(0x1000, 3) == released(granule, offset: 0, site: 2, matches: 2)
  expect quarantine.explain(0x1000, 9) == released(retagged, offset: 0, site: 3, matches: 0)

  quarantine.hold_with_site(granule, 4)
  expect quarantine.explain(0x1000, 3) == held(granule, offset: 0, site: 4, matches: 3)
}

test "a reused tag has just one match once its earlier free has been forgotten" {
  granule = at(0x1000, 16, 3)
  var quarantine = remembering(1)
  free_and_release(edit quarantine, granule, 0xA)
  free_and_release(edit quarantine, at(0x2000, 16, 3), 0)
  expect quarantine.explain(0x1000, 3) is none
  quarantine.hold_with_site(granule, 0xB)
  expect quarantine.explain(0x1008, 3) == held(granule, offset: 8, site: 0xB, matches: 1)
}

fn explained(quarantine: Quarantine, addresses: [u64]) -> List<u64> {
  addresses.filter(address => quarantine.explain(address, 1) is not none)
}

test "a lower limit forgets the earliest released, and a higher one brings nothing back" {
  addresses: List<u64> = [0x4000, 0x1000, 0x3000, 0x2000]
  var quarantine = remembering(3)
  for address in addresses { quarantine.hold(at(address, 16, 1)) }
  for address in addresses { expect quarantine.release() == at(address, 16, 1) }
  expect quarantine.remembered_count() == 3
  expect explained(quarantine, addresses) == [0x1000, 0x3000, 0x2000]

  for limit in [1_048_577, u64.max_value()] {
    expect not quarantine.set_history_limit(limit) and quarantine.remembered_count() == 3
  }

  expect quarantine.set_history_limit(1) and explained(quarantine, addresses) == [0x2000]
  expect quarantine.set_history_limit(1_048_576) and explained(quarantine, addresses) == [0x2000]
  expect quarantine.set_history_limit(0) and quarantine.remembered_count() == 0
  expect explained(quarantine, addresses) == []
}

fn nth_granule(n: u64) -> Granule { at(0x1000 + 16 * n, 16, 1) }

fn expect_earliest_remembered(quarantine: Quarantine, n: u64) {
  expect quarantine.explain(nth_granule(n - 1).address, 1) is none
  expect quarantine.explain(nth_granule(n).address, 1)?.site == n
}

test "a history that has wrapped around keeps its order when the limit is raised" {
  var quarantine = remembering(600)
  for n in u64(0)..1000 { free_and_release(edit quarantine, nth_granule(n), n) }
  expect quarantine.set_history_limit(2000) and quarantine.remembered_count() == 600
  expect_earliest_remembered(quarantine, 400)

  for n in u64(1000)..2400 { free_and_release(edit quarantine, nth_granule(n), n) }
  expect quarantine.remembered_count() == 2000
  expect_earliest_remembered(quarantine, 400)

  free_and_release(edit quarantine, nth_granule(2400), 2400)
  expect_earliest_remembered(quarantine, 401)
}

test "an empty granule and the last address are explained, held or released" {
  largest = u64.max_value()
  empty = at(0x2000, 0, 7)
  last = at(largest - 15, 16, 2)
  var quarantine = remembering(2)
  quarantine.hold_with_site(empty, largest)
  quarantine.hold_with_site(last, 1)
  expect quarantine.explain(0x2000, 7) == held(empty, offset: 0, site: largest, matches: 1)
  expect quarantine.explain(largest, 2) == held(last, offset: 15, site: 1, matches: 1)
  expect quarantine.explain(0x2001, 7) is none and quarantine.explain(0, 2) is none

  expect quarantine.release() == empty and quarantine.release() == last
  expect quarantine.explain(0x2000, 7) == released(empty, offset: 0, site: largest, matches: 1)
  expect quarantine.explain(largest, 2) == released(last, offset: 15, site: 1, matches: 1)
  expect quarantine.explain(0x2001, 7) is none and quarantine.explain(0, 2) is none
}
