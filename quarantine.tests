import ./tests/helpers { FakeTicks, at, holding }

const a = Granule { address: 0x1000, size: 16, tag: 1 }
const b = Granule { address: 0x2000, size: 32, tag: 2 }
const c = Granule { address: 0x3000, size: 64, tag: 3 }

with Ticks = FakeTicks {}

fn release_all(edit quarantine: Quarantine) -> List<Granule> {
  var released = List<Granule>()
  while quarantine.release() is some(granule) { released.push(granule) }
  released
}

// A Quarantine can't be copied or compared, because of its ledger. This is all that it stores.
data Stored {
  budget: u64,
  min_age: u64,
  granules: AddressMap,
  queue: Deque<Arrival>,
  first_serial: u64,
  total: u64,
  last_reading: u64,
  history: History,
}

fn stored(quarantine: Quarantine) -> Stored {
  Quarantine {
    budget,
    min_age,
    granules,
    queue,
    first_serial,
    total,
    last_reading,
    history,
    ledger: _,
  } = quarantine

  Stored { budget, min_age, granules, queue, first_serial, total, last_reading, history }
}

test "freed granules are held, and their sizes add up" {
  quarantine = holding([a, b])
  expect quarantine.count() == 2 and quarantine.bytes_held() == 48
  expect quarantine.find(a.address) == a and quarantine.find(b.address) == b
  expect quarantine.find(c.address) is none
}

test "a double free is rejected whatever its size and tag, and changes nothing" {
  var quarantine = holding([a, b])
  before = stored(quarantine)
  Ticks.count = 5
  again = Granule { ..a, size: each(a.size, 0, u64.max_value()), tag: each(a.tag, 9) }
  expect quarantine.hold(again) fails :double_free(a)
  expect stored(quarantine) == before
}

test "a free inside a held granule is a double free, until that's released" {
  whole = at(0x1000, 64, 3)
  inside = at(0x1010, 16, 5)
  var quarantine = holding([whole])
  expect quarantine.hold(inside) fails :double_free(whole)
  expect quarantine.count() == 1 and quarantine.bytes_held() == 64
  expect quarantine.find(0x1010) is none
  expect release_all(edit quarantine) == [whole]
  quarantine.hold(inside)
}

test "one shared byte is a double free, but granules that touch are held apart" {
  middle = at(0x1000, 64, 3)
  var quarantine = holding([middle])
  for again in [at(0x0ff0, 17, 1), at(0x103f, 1, 1), at(0x0f00, 4096, 1)] {
    expect quarantine.hold(again) fails :double_free(middle)
  }

  above = at(0x1040, 16, 1)
  below = at(0x0ff0, 16, 2)
  quarantine.hold(above)
  quarantine.hold(below)
  expect quarantine.bytes_held() == 96
  expect release_all(edit quarantine) == [middle, above, below]
}

test "a free that overlaps several granules returns the lowest" {
  high = at(0x3000, 16, 1)
  low = at(0x2000, 16, 2)
  var quarantine = holding([high, low])
  expect quarantine.hold(at(0x1ff0, 8192, 9)) fails :double_free(low)
  expect quarantine.hold(at(0x200f, 8192, 9)) fails :double_free(low)
  expect quarantine.hold(at(0x2010, 8192, 9)) fails :double_free(high)
}

test "an empty granule covers the byte at its address, but adds nothing to the bytes held" {
  whole = at(0x1000, 64, 3)
  empty = at(0x2000, 0, 8)
  var quarantine = holding([whole])
  expect quarantine.hold(at(0x1020, 0, 1)) fails :double_free(whole)
  quarantine.hold(at(0x1040, 0, 7))
  quarantine.hold(empty)
  expect quarantine.hold(at(0x1ff0, 17, 1)) fails :double_free(empty)
  quarantine.hold(at(0x1ff0, 16, 1))
  expect quarantine.count() == 4 and quarantine.bytes_held() == 80
}

test "a granule may end on the last address, but not run past it" {
  last = at(0xffff_ffff_ffff_fff0, 16, 2)
  var quarantine = holding([at(0, 16, 1)])
  expect quarantine.hold(Granule { ..last, size: 17 }) fails :impossible_size
  quarantine.hold(last)
  expect quarantine.hold(at(0xffff_ffff_ffff_ffe0, 64, 4)) fails :double_free(last)
  expect quarantine.bytes_held() == 32
}

test "a free that's rejected for the bytes it covers reads no tick, and changes nothing" {
  var quarantine = holding([a, b])
  before = stored(quarantine)
  Ticks.count = 5
  expect quarantine.hold(at(a.address + 1, 1, 9)) fails :double_free(a)
  expect quarantine.hold(at(b.address - 1, 2, 9)) fails :double_free(b)
  expect quarantine.hold(at(u64.max_value(), 2, 9)) fails :impossible_size
  expect stored(quarantine) == before and Ticks.now.calls.size == 2
}

test "a size that would overflow the bytes held is rejected, and changes nothing" {
  var quarantine = holding([a])
  size = each(max_bytes - a.size + 1, u64.max_value())
  expect quarantine.hold(Granule { ..b, size }) fails :impossible_size
  expect stored(quarantine) == stored(holding([a]))

  quarantine.hold(Granule { ..b, size: max_bytes - a.size })
  expect quarantine.bytes_held() == max_bytes
}

test "an empty granule at address 0 is held like any other" {
  empty = Granule { address: 0, size: 0, tag: 0 }
  var quarantine = holding([empty])
  expect quarantine.count() == 1 and quarantine.bytes_held() == 0
  expect quarantine.hold(empty) fails :double_free(empty)
}

test "an empty granule that was freed last stays until a later free exceeds the budget" {
  empty = at(0x2000, 0, 2)
  later = at(0x3000, 16, 3)
  var quarantine = holding([a, empty])
  expect quarantine.release() == a
  readings = Ticks.now.calls.size
  expect quarantine.release() is none and Ticks.now.calls.size == readings
  expect quarantine.count() == 1 and quarantine.bytes_held() == 0
  quarantine.hold(later)
  expect release_all(edit quarantine) == [empty, later]
}

test "a size of a terabyte is believed, and pushes earlier granules out at their minimum age" {
  huge = at(0x10000, 1 << 40, 2)
  var quarantine = holding([a, huge], budget: 4096, min_age: 10)
  expect quarantine.hold(at(0x10000 + (1 << 39), 16, 3)) fails :double_free(huge)
  Ticks.count = 9
  expect quarantine.release() is none
  Ticks.count = 10
  expect release_all(edit quarantine) == [a, huge]
}

test "an empty quarantine releases nothing" {
  var quarantine = holding([])
  expect quarantine.release() is none
}

test "nothing is released at the budget, however old it is" {
  var quarantine = holding([a, b], budget: 48)
  Ticks.count = u64.max_value()
  expect quarantine.release() is none
}

test "one byte over the budget releases just the oldest granule" {
  var quarantine = holding([a, b], budget: 47)
  expect release_all(edit quarantine) == [a]
  expect quarantine.bytes_held() == 32 and quarantine.find(a.address) is none
}

test "a granule is released on the tick when it reaches the minimum age" {
  start = each(0, 7, u64.max_value() - 10)
  Ticks.count = start
  var quarantine = holding([a], min_age: 10)
  Ticks.count = start + 9
  expect quarantine.release() is none
  Ticks.count = start + 10
  expect quarantine.release() == a
}

test "a minimum age that ends after the last tick is never reached" {
  Ticks.count = 1
  var quarantine = holding([a], min_age: u64.max_value())
  Ticks.count = u64.max_value()
  expect quarantine.release() is none
}

test "granules that are freed in one tick are released in the order of their frees" {
  var quarantine = holding([b, c, a])
  expect release_all(edit quarantine) == [b, c, a]
}

test "a released address can be freed again, and then waits its full turn" {
  var quarantine = holding([a, b], min_age: 10)
  Ticks.count = 10
  expect quarantine.release() == a

  retagged = Granule { ..a, tag: 7 }
  quarantine.hold(retagged)
  Ticks.count = 19
  expect release_all(edit quarantine) == [b]
  Ticks.count = 20
  expect release_all(edit quarantine) == [retagged]
}

test "each reading is checked against the one before, even one that released nothing" {
  Ticks.count = 3
  var quarantine = holding([a], min_age: 10)
  Ticks.count = 8
  expect quarantine.release() is none
  quarantine.hold(b)
  expect Ticks.now.calls.map(call => call.args.previous) == [0, 3, 8]
}

test "each quarantine checks a reading against its own last one" {
  Ticks.count = 100
  var first = holding([a], min_age: 10)
  Ticks.count = 5
  var second = holding([a], min_age: 10)
  Ticks.count = 15
  expect second.release() == a and first.bytes_held() == 16
  Ticks.count = 109
  expect first.release() is none
  Ticks.count = 110
  expect first.release() == a
}

test "a lower budget releases down to it, but only granules that are old enough" {
  var quarantine = holding([a, b], budget: 1000, min_age: 10)
  Ticks.count = 10
  quarantine.hold(c)
  quarantine.set_budget(96)
  expect quarantine.bytes_held() == 112
  expect release_all(edit quarantine) == [a]

  quarantine.set_budget(0)
  expect release_all(edit quarantine) == [b]
}

test "a higher budget keeps granules that were due" {
  var quarantine = holding([a, b])
  quarantine.set_budget(48)
  expect quarantine.release() is none
}

test "a free keeps its site and tick, and one without a site has site 0" {
  site = each(0, 0xA1, u64.max_value())
  Ticks.count = 5
  var quarantine = holding([a])
  Ticks.count = 6
  quarantine.hold_with_site(b, site)
  expect quarantine.granules.get(a.address) == Entry { granule: a, site: 0, serial: 0 }
  expect quarantine.granules.get(b.address) == Entry { granule: b, site, serial: 1 }
  expect quarantine.queue.map(arrival => arrival.freed_at) == [5, 6]
  expect release_all(edit quarantine) == [a, b]
}

test "granules keep their places when the serial numbers wrap round" {
  var quarantine = holding([])
  quarantine.first_serial = u64.max_value() - each(0, 1, 2)
  for granule in [a, b, c] {
    Ticks.count = granule.tag
    quarantine.hold(granule)
  }

  expect quarantine.release() == a
  for granule in [b, c] {
    expect quarantine.explain(granule.address, 0)?.freed_at == granule.tag
  }

  Ticks.count = 5
  expect quarantine.renew(c.address) == c
  expect quarantine.queue.map(arrival => arrival.aged_from) == [2, 5]
  expect release_all(edit quarantine) == [b, c]
}

test "a free with a site is rejected like any other, and changes nothing" {
  var quarantine = holding([a])
  before = stored(quarantine)
  Ticks.count = 5
  expect quarantine.hold_with_site(at(a.address + 1, 1, 9), 0xB2) fails :double_free(a)
  expect quarantine.hold_with_site(at(u64.max_value(), 2, 9), 0xB2) fails :impossible_size
  expect stored(quarantine) == before and Ticks.now.calls.size == 1
}

fn remembered(quarantine: Quarantine) -> List<Granule> {
  history = quarantine.history
  List.filled_by(
    history.size,
    i => (history.get(i) else panic("a release is missing")).free.granule,
  )
}

test "a full history forgets the earliest released, and by default nothing is remembered" {
  var quarantine = holding([a, b, c])
  expect quarantine.release() == a and quarantine.remembered_count() == 0
  expect quarantine.set_history_limit(2)
  quarantine.hold(a)
  expect release_all(edit quarantine) == [b, c, a]
  expect remembered(quarantine) == [c, a] and quarantine.remembered_count() == 2
}

test "a history limit that's too large is refused, and changes nothing" {
  var quarantine = holding([a, b])
  expect quarantine.set_history_limit(3) and quarantine.release() == a
  before = stored(quarantine)
  expect not quarantine.set_history_limit(each(1_048_577, 1 << 32, 1 << 63, u64.max_value()))
  expect stored(quarantine) == before
}

test "a remembered granule isn't held, and stays remembered when its bytes are freed again" {
  var quarantine = holding([a])
  expect quarantine.set_history_limit(4) and quarantine.release() == a
  expect quarantine.count() == 0 and quarantine.bytes_held() == 0
  expect quarantine.find(a.address) is none
  quarantine.hold(a)
  expect remembered(quarantine) == [a]
}

test "renewing an address that isn't held reads no tick, and changes nothing" {
  var quarantine = holding([a, b])
  expect quarantine.set_history_limit(4) and quarantine.release() == a
  before = stored(quarantine)
  Ticks.count = 5
  expect quarantine.renew(each(0, a.address, b.address - 1, b.address + b.size)) is none
  expect stored(quarantine) == before and Ticks.now.calls.size == 3
}
