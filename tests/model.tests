// Compares the library with a plain list that follows the words of SPEC.md and NOTES.md. It
// shares no logic with the library, so that one slip can't change both.
import random
import /quarantine { Explanation, Granule, Quarantine, Ticks }
import ./helpers { FakeTicks, at }

// `serial` counts the frees, since several may have one tick.
data Freed {
  granule: Granule,
  site: u64,
  freed_at: u64,
  serial: Int,
  renewed_at: u64? = none,
  released_at: u64? = none,
}

// `held` is in the order of the frees, and `remembered` in the order of the releases.
type Model {
  budget: u64,
  min_age: u64,
  held: List<Freed> = [],
  history_limit: u64 = 0,
  remembered: List<Freed> = [],
  free_count: Int = 0,
}

fn Model.bytes(self) -> i128 { @held.sum(freed => i128(freed.granule.size)) }

fn Model.find(self, address: u64) -> Granule? {
  @held.first_where(freed => freed.granule.address == address)?.granule
}

fn last_byte(granule: Granule) -> i128 { i128(granule.address) + max(granule.size, 1) - 1 }

fn Model.lowest_overlap(self, granule: Granule) -> Granule? {
  overlaps = @held.map(freed => freed.granule).filter(held => {
    held.address <= last_byte(granule) and granule.address <= last_byte(held)
  })

  overlaps.min_by(held => held.address)
}

fn Model.renew(edit self, address: u64, now: u64) -> Granule? {
  for edit freed in @held {
    if freed.granule.address <= address <= last_byte(freed.granule) {
      freed.renewed_at = now
      return freed.granule
    }
  }

  none
}

fn Model.release(edit self, now: u64) -> Granule? {
  oldest = try @held.first()
  is_old_enough = i128(oldest.renewed_at else oldest.freed_at) + @min_age <= now
  if @bytes() <= @budget or not is_old_enough { return none }

  freed = @held.remove(0)
  @remembered.push(Freed { ..freed, released_at: now })
  @forget_extra()
  freed.granule
}

fn Model.set_history_limit(edit self, limit: u64) -> Bool {
  if limit > 1_048_576 { return false }
  @history_limit = limit
  @forget_extra()
  true
}

fn Model.forget_extra(edit self) {
  while @remembered.size > @history_limit { @remembered.remove(0) }
}

fn Model.explain(self, address: u64, tag: u64) -> Explanation? {
  candidates = (@held + @remembered).filter(freed => {
    freed.granule.address <= address <= last_byte(freed.granule)
  })

  matching = candidates.filter(freed => freed.granule.tag == tag)
  choices = if matching.is_empty() { candidates } else { matching }
  chosen = try choices.max_by(freed => freed.serial)
  Explanation {
    granule: chosen.granule,
    offset: address - chosen.granule.address,
    site: chosen.site,
    freed_at: chosen.freed_at,
    released_at: chosen.released_at,
    matches: matching.size,
  }
}

with Ticks = FakeTicks {}

fn hold(edit real: Quarantine, granule: Granule, site: u64?) {
  if site is some(number) { real.hold_with_site(granule, number) } else { real.hold(granule) }
}

fn free_in_both(edit real: Quarantine, edit model: Model, granule: Granule, site: u64?) {
  if model.lowest_overlap(granule) is some(first) {
    expect hold(edit real, granule, site) fails :double_free(first)
  } else if model.bytes() + granule.size > Int.max_value() or last_byte(granule) > u64.max_value() {
    expect hold(edit real, granule, site) fails :impossible_size
  } else {
    hold(edit real, granule, site)
    model.held.push(Freed {
      granule,
      site: site else 0,
      freed_at: Ticks.count,
      serial: model.free_count,
    })

    model.free_count += 1
  }
}

fn renew_in_both(edit real: Quarantine, edit model: Model, address: u64) {
  expect real.renew(address) == model.renew(address, Ticks.count)
}

fn expect_same(real: Quarantine, model: Model) {
  expect real.bytes_held() == model.bytes() and real.count() == model.held.size
  expect model.held.all(freed => real.find(freed.granule.address) == freed.granule)
  expect real.remembered_count() == model.remembered.size
}

fn expect_same_explanation(real: Quarantine, model: Model, address: u64, tag: u64) {
  expect real.explain(address, tag) == model.explain(address, tag)
}

// The numbers are small so that granules overlap, and sizes and ages often land on their limits.
type Small = u64 where it < 6
type Address = u64 where it < 16

type Step =
  | free(Address, Small, u64, u64?)
  | renew(Address)
  | release
  | wait(Small)
  | set_budget(Small)
  | set_history_limit(Small)

test "any steps agree with the model" (budget: Small, min_age: Small, steps: List<Step>) {
  var real = Quarantine.new(budget, min_age), model = Model { budget, min_age }
  for step in steps {
    match step {
      :free(address, size, tag, site) =>
        free_in_both(edit real, edit model, Granule { address, size, tag }, site)
      :renew(address) => renew_in_both(edit real, edit model, address)
      :release => expect real.release() == model.release(Ticks.count)
      :wait(ticks) => Ticks.count += ticks
      :set_budget(bytes) => {
        real.set_budget(bytes)
        model.budget = bytes
      }
      :set_history_limit(limit) =>
        expect real.set_history_limit(limit) == model.set_history_limit(limit)
    }

    expect_same(real, model)
    for freed in model.held + model.remembered {
      expect_same_explanation(real, model, freed.granule.address, freed.granule.tag)
    }
  }

  for address in u64(0)..22 { expect_same_explanation(real, model, address, 0) }
}

// Sums and differences of these are near the limits of an Int and a u64, on both sides.
table Extreme  | value: u64 {
  zero         | 0
  one          | 1
  half_of_int  | 1 << 62
  largest_int  | (1 << 63) - 1
  past_int     | 1 << 63
  next_to_last | u64.max_value() - 1
  largest      | u64.max_value()
}

type ExtremeStep =
  | free(Extreme, Extreme, Extreme, Extreme?)
  | renew(Extreme)
  | release
  | wait_until(Extreme)
  | set_budget(Extreme)
  | set_history_limit(Extreme)

test "extreme numbers agree with the model" (min_age: Extreme, steps: List<ExtremeStep>) {
  var real = Quarantine.new(0, min_age.value), model = Model { budget: 0, min_age: min_age.value }
  for step in steps {
    match step {
      :free(address, size, tag, site) => {
        granule = Granule { address: address.value, size: size.value, tag: tag.value }
        free_in_both(edit real, edit model, granule, site?.value)
      }
      :renew(address) => renew_in_both(edit real, edit model, address.value)
      :release => expect real.release() == model.release(Ticks.count)
      :wait_until(tick) => Ticks.count = max(Ticks.count, tick.value)
      :set_budget(bytes) => {
        real.set_budget(bytes.value)
        model.budget = bytes.value
      }
      :set_history_limit(limit) =>
        expect real.set_history_limit(limit.value) == model.set_history_limit(limit.value)
    }

    expect_same(real, model)
    expect Extreme.all.all(address => real.find(address.value) == model.find(address.value))
    for address in Extreme.all {
      for tag in Extreme.all {
        expect_same_explanation(real, model, address.value, tag.value)
      }
    }
  }
}

// Generated lists are short, so the tests below make many rounds of random calls.
data Workload {
  budget: u64,
  min_age: u64,
  rounds: Int,
  // How many of each of these there are in a round is drawn below the number given.
  frees: Int,
  ticks: Int,
  renewals: Int = 1,
  releases: Int,
  // Each call draws its arguments below these.
  addresses: Int,
  tags: Int,
  history_limit: Int,
  // The history limit is set in the first round, and again after every this many.
  rounds_per_limit: Int,
}

fn draw(edit rng: random.Rng, bound: Int) -> u64 { u64(rng.below(bound)) }

fn expect_same_under(work: Workload, seed: u64) {
  var real = Quarantine.new(work.budget, work.min_age), rng = random.new(seed)
  var model = Model { budget: work.budget, min_age: work.min_age }
  for round in 0..work.rounds {
    if round % work.rounds_per_limit == 0 {
      limit = draw(edit rng, work.history_limit)
      expect real.set_history_limit(limit) == model.set_history_limit(limit)
    }

    for _ in 0..rng.below(work.frees) {
      granule = at(draw(edit rng, work.addresses), draw(edit rng, 6), draw(edit rng, work.tags))
      free_in_both(edit real, edit model, granule, draw(edit rng, 1 << 40))
    }

    Ticks.count += draw(edit rng, work.ticks)
    for _ in 0..rng.below(work.renewals) {
      address = draw(edit rng, work.addresses)
      renew_in_both(edit real, edit model, address)
      expect_same_explanation(real, model, address, draw(edit rng, work.tags))
    }

    for _ in 0..rng.below(work.releases) { expect real.release() == model.release(Ticks.count) }
    expect_same(real, model)

    // These also try addresses past the last granule, and a tag that none has.
    for _ in 0..4 {
      address = draw(edit rng, work.addresses + 6)
      expect_same_explanation(real, model, address, draw(edit rng, work.tags + 1))
    }
  }
}

// The queue and the history keep growing, shrinking and wrapping around.
const bursts = Workload {
  budget: 100,
  min_age: 3,
  rounds: 20,
  frees: 40,
  ticks: 3,
  releases: 40,
  addresses: 600,
  tags: 20,
  history_limit: 80,
  rounds_per_limit: 3,
}

// A few bytes are freed over and over, with a few tags, so most addresses have several candidates.
const reuse = Workload {
  budget: 6,
  min_age: 1,
  rounds: 100,
  frees: 3,
  ticks: 2,
  releases: 3,
  addresses: 12,
  tags: 3,
  history_limit: 12,
  rounds_per_limit: 16,
}

// The queue grows and wraps around, and granules are renewed at every place in it.
const renewals = Workload {
  budget: 20,
  min_age: 3,
  rounds: 40,
  frees: 12,
  ticks: 3,
  renewals: 8,
  releases: 16,
  addresses: 200,
  tags: 3,
  history_limit: 17,
  rounds_per_limit: 10,
}

test "bursts of frees and releases agree with the model" (seed: u64) {
  expect_same_under(bursts, seed)
}

test "explanations of reused bytes and tags agree with the model" (seed: u64) {
  expect_same_under(reuse, seed)
}

test "renewals among bursts of frees and releases agree with the model" (seed: u64) {
  expect_same_under(renewals, seed)
}
