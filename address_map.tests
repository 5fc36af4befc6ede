import random
import ./quarantine { Granule }

fn entry_at(address: u64) -> Entry {
  granule = Granule { address, size: address % 5, tag: ~address }
  Entry { granule, site: address / 2, serial: address / 3 }
}

// The blocks' sizes are what keep an edit quick, and the records within README.md's figure.
fn expect_well_filled(map: AddressMap) {
  sizes = map.blocks.map(block => block.size)
  expect sizes.all(size => 0 < size < full_block)
  for b in 1..sizes.size { expect sizes[b - 1] + sizes[b] > half_block }
}

fn expect_same(map: AddressMap, addresses: Set<u64>) {
  expect map.blocks.flat_map(block => block) == addresses.keys().sorted().map(entry_at)
}

test "an empty map has nothing" {
  expect AddressMap.new().get(each(0, u64.max_value())) is none
}

test "an entry is only found at its own address, and until it's removed" {
  address = each(0, 0x1004, u64.max_value())
  var map = AddressMap.new()
  map.add(entry_at(address))
  expect map.get(address) == entry_at(address)
  expect map.get(address +% 1) is none and map.get(address -% 1) is none
  expect map.remove(address) == entry_at(address)
  expect map.get(address) is none
}

type Order = ascending | descending | shuffled

fn in_order(order: Order, count: Int) -> List<u64> {
  var addresses = List.filled_by(count, n => u64(n * 2)), rng = random.new(u64(count))
  match order {
    :ascending => {}
    :descending => addresses.reverse()
    :shuffled => rng.shuffle(edit addresses)
  }

  addresses
}

test "blocks split and join, whatever the order of the edits" {
  var map = AddressMap.new(), addresses = Set<u64>()
  for address in in_order(each(Order.all), 5 * full_block) {
    map.add(entry_at(address))
    addresses.add(address)
    expect_well_filled(map)
  }

  expect_same(map, addresses)
  for n, address in in_order(each(Order.all), 5 * full_block).reversed() {
    expect map.get(address) == entry_at(address) and map.get(address + 1) is none
    expect map.remove(address) == entry_at(address)
    _ = addresses.swap_remove(address)
    expect_well_filled(map)
    if n % 64 == 0 { expect_same(map, addresses) }
  }

  expect map.blocks.is_empty()
}

test "each address has the right neighbors, even in other blocks" {
  var map = AddressMap.new()
  expect map.neighbors(0) == (none, none)

  addresses = in_order(each(Order.all), 3 * full_block)
  for address in addresses { map.add(entry_at(address)) }

  for address in u64(0)..=u64(6 * full_block) {
    below = addresses.filter(other => other < address).max()
    next = addresses.filter(other => other >= address).min()
    expect map.neighbors(address) == (below.map(entry_at), next.map(entry_at))
  }
}

// Each round fills or thins out one stretch of addresses, so full blocks come to lie beside thin
// ones.
test "mixed edits agree with a set" (seed: u64) {
  var map = AddressMap.new(), addresses = Set<u64>(), rng = random.new(seed)
  for _ in 0..8 {
    start = rng.below(600)
    is_filling = rng.below(2) == 0
    for address in u64(start)..u64(start + rng.below(600)) {
      if rng.below(8) == 0 or addresses.has(address) == is_filling { continue }
      if is_filling {
        map.add(entry_at(address))
        addresses.add(address)
      } else {
        expect map.remove(address) == entry_at(address)
        _ = addresses.swap_remove(address)
      }
    }

    expect_well_filled(map)
    expect_same(map, addresses)
  }
}
