const a = Granule { address: 0x1000, size: 16, tag: 1 }
const b = Granule { address: 0x2000, size: 32, tag: 2 }
const c = Granule { address: 0x3000, size: 64, tag: 3 }

fn holding(granules: [Granule]) -> Quarantine {
  var quarantine = Quarantine.new()
  for granule in granules { quarantine.hold(granule) }
  quarantine
}

test "freed granules are held, and their sizes add up" {
  quarantine = holding([a, b])
  expect quarantine.count() == 2 and quarantine.bytes_held() == 48
  expect quarantine.find(a.address) == a and quarantine.find(b.address) == b
  expect quarantine.find(c.address) is none
}

test "a double free is rejected whatever its size and tag, and changes nothing" {
  var quarantine = holding([a, b])
  again = Granule { ..a, size: each(a.size, 0, u64.max_value()), tag: each(a.tag, 9) }
  expect quarantine.hold(again) fails :double_free(a)
  expect quarantine == holding([a, b])
}

test "a size that would overflow the bytes held is rejected, and changes nothing" {
  var quarantine = holding([a])
  size = each(max_bytes - a.size + 1, u64.max_value())
  expect quarantine.hold(Granule { ..b, size }) fails :impossible_size
  expect quarantine == holding([a])

  quarantine.hold(Granule { ..b, size: max_bytes - a.size })
  expect quarantine.bytes_held() == max_bytes
}

test "an empty granule at address 0 is held like any other" {
  empty = Granule { address: 0, size: 0, tag: 0 }
  var quarantine = holding([empty])
  expect quarantine.count() == 1 and quarantine.bytes_held() == 0
  expect quarantine.hold(empty) fails :double_free(empty)
}
