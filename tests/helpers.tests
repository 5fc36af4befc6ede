// What the tests of a quarantine share. Each file gives its tests their own `FakeTicks`.
import /quarantine { Granule, Quarantine, Ticks }

// A test sets the time by assigning to `Ticks.count`. It's shared so that a helper may do that too.
pub shared type FakeTicks { pub count: u64 = 0 }

pub FakeTicks is Ticks {
  fn now(self, _previous: u64) -> u64 { @count }
}

pub fn at(address: u64, size: u64, tag: u64) -> Granule { Granule { address, size, tag } }

pub fn holding(granules: [Granule], budget: u64 = 0, min_age: u64 = 0) -> Quarantine {
  var quarantine = Quarantine.new(budget, min_age)
  for granule in granules { quarantine.hold(granule) }
  quarantine
}
