// Holds an allocator's freed granules back from reuse, so that a dangling pointer is caught instead
// of aliasing a new allocation.

import ./address_map { AddressMap, Entry }
import ./history { History, HistoryLimit, Release }
import ./ledger { Ledger, Renewal, covers, is_best, is_better, is_match, share_a_byte }

// A panic would abort the allocator's process.
must not panic

// The ledger only records what C has asked for or answered. package.stet keeps other functions from
// going through these exports.
claim never uses Ledger.new except [Quarantine.new]
claim never uses Ledger.note_budget except [Quarantine.set_budget]
claim never uses Ledger.note_history_limit except [Quarantine.set_history_limit]
claim never uses Ledger.note_free except [Quarantine.take_in]
claim never uses Quarantine.take_in except [Quarantine.hold, Quarantine.hold_with_site]
claim never uses Ledger.note_renewal except [Quarantine.renew]
claim never uses Ledger.note_release except [Quarantine.release]
claim never uses Ledger.note_reading except [Quarantine.read_ticks]

// Every reading is remembered, and only a free, a renewal or a release takes one.
claim never uses Ticks.now except [Quarantine.read_ticks]

claim never uses Quarantine.read_ticks except [
  Quarantine.take_in,
  Quarantine.renew,
  Quarantine.release,
]

// The host defines this. It mustn't call the quarantine, or an allocator that does.
pub port Ticks {
  // Returns the host's tick counter. `previous` is this quarantine's last reading, or 0 at first.
  // The host can ignore it, but a reading below it stops the call.
  now(previous: u64) readonly -> u64
    guarded claim result >= previous
}

// A granule covers `size` bytes from its address, which mustn't include tag bits. One of size 0
// covers the byte at its address. The tag is only stored.
pub data Granule { address: u64, size: u64, tag: u64 }

// A free that was accepted, with the site that it carried and the tick that it read.
pub data Free { granule: Granule, site: u64, freed_at: u64 }

pub type Rejection =
  // It covers a byte of a held granule. This is the lowest such granule, as it was first freed.
  | double_free(Granule)
  // It would run past the last address, or the bytes held would be more than `max_bytes`.
  | impossible_size

// Says which granule an address belonged to, and where and when that was freed.
pub data Explanation {
  granule: Granule,
  // How far the address is from the granule's start.
  offset: u64,
  site: u64,
  freed_at: u64,
  // The tick that its release read, or none if it's still held.
  released_at: u64?,
  // How many of the granules that cover the address have the tag. 0 warns that this answer is a
  // guess, and 2 or more that the tag has been reused.
  matches: Int,
}

spec fn Explanation.free(self) -> Free {
  Free { granule: @granule, site: @site, freed_at: @freed_at }
}

// The most bytes that can be held, which is C's PTRDIFF_MAX.
export const max_bytes: u64 = (1 << 63) - 1

// The most released granules that can be remembered.
export const max_history_limit = 1 << 20

// The other claims name the constants, so these tie them to the numbers in README.md.
claim max_bytes == 9_223_372_036_854_775_807
claim max_history_limit == 1_048_576

type ByteCount = u64 where it <= max_bytes

// A held granule's place in line. Its age counts from its latest renewal, or else from its free.
data Arrival { address: u64, freed_at: u64, aged_from: u64 }

// The granules that are being held back. Calls on one quarantine mustn't overlap.
// Its claims say that it matches its ledger, which has the rules about order, age and overlap.
pub type Quarantine {
  budget: u64,
  min_age: u64,
  granules: AddressMap = AddressMap.new(),
  // The earliest freed is first, even if it has been renewed.
  queue: Deque<Arrival> = Deque(),
  // The serial number of the first in the queue. The rest count up from it, and wrap round.
  first_serial: u64 = 0,
  total: ByteCount = 0,
  last_reading: u64 = 0,
  history: History = History.new(),
  ledger: Ledger,
}
  // The limits are the ones that the caller gave, and the time is the one that the host gave.
  claim @budget == @ledger.budget and @min_age == @ledger.min_age and @last_reading == @ledger.now
  // What's held is just what was freed and hasn't been released. It's in the order of the frees,
  // and each granule has the address, size, tag, site and tick of its free, and the right age.
  claim @queue.size == @ledger.held.size
  claim every i, free in @ledger.held {
    aged_from = @ledger.aged_from[i]
    @queue[i] == Arrival { address: free.granule.address, freed_at: free.freed_at, aged_from }
      and @granules.has(Entry {
        granule: free.granule,
        site: free.site,
        serial: @first_serial +% u64(i),
      })
  }
  // The map has nothing else.
  claim every entry: Entry {
    if @granules.has(entry) {
      @ledger.held.get(place(entry, @first_serial)) is some(free)
        and free.granule == entry.granule
        and free.site == entry.site
    }
  }
  // The bytes held are the sum of the held granules' sizes.
  claim @total == @ledger.bytes()
  // What's remembered is the latest releases, each with its own free, up to the caller's limit.
  claim @history.limit == @ledger.history_limit
  claim @history.releases() == @ledger.remembered()
  // No method puts another quarantine, with its own ledger, in this one's place. Only a free, a
  // renewal and a release may read the ticks, and they claim just what they do to the granules and
  // the time.
  claim every method except [set_budget, set_history_limit] {
    @budget == old @budget
      and @min_age == old @min_age
      and @history.limit == old @history.limit
      and if Ticks.now never called { identical(@ledger, old @ledger) }
  }

// Makes an empty quarantine. It releases nothing until it holds more than `budget` bytes, and no
// granule until that has been held for `min_age` ticks. Its history limit is 0.
export fn Quarantine.new(budget: u64, min_age: u64) -> Quarantine {
  claim result.budget == budget and result.min_age == min_age
  claim result.count() == 0 and result.bytes_held() == 0
  claim result.history.limit == 0

  Quarantine { budget, min_age, ledger: Ledger.new(budget, min_age) }
}

// Returns the sum of the held granules' sizes.
export fn Quarantine.bytes_held(self) -> u64 {
  claim result == @ledger.bytes()

  @total
}

// Returns how many granules are held.
export fn Quarantine.count(self) -> Int {
  claim result == @ledger.held.size

  @queue.size
}

// Returns how many released granules are remembered.
export fn Quarantine.remembered_count(self) -> Int {
  claim result == @ledger.remembered_count and result <= @ledger.history_limit

  @history.size
}

// Returns the held granule that starts at this address, if there is one.
export fn Quarantine.find(self, address: u64) -> Granule? {
  claim if result is some(granule) { @ledger.has(granule) and granule.address == address }
  claim every free in @ledger.held {
    if free.granule.address == address { result == free.granule }
  }

  @granules.get(address)?.granule
}

// Explains an address by the held and remembered granules that cover it. It chooses the most
// recently freed of those that have the tag, or failing that, of them all. A fault handler may call
// it, as long as no call is changing the quarantine.
export fn Quarantine.explain(self, address: u64, tag: u64) -> Explanation? uses nothing {
  spec held = @ledger.held
  spec remembered = @ledger.remembered()

  // It's unknown only when nothing covers the address.
  claim (result is not none)
    == (held.any(free => covers(free.granule, address))
      or remembered.any(release => covers(release.free.granule, address)))

  claim if result is some(found) {
    covers(found.granule, address) and found.granule.address + found.offset == address
  }

  // It's a real free, with its own release, and no later one is better. Each held granule was freed
  // after all the remembered ones.
  claim if result is some(found) {
    if found.released_at is some(released_at) {
      is_best(remembered, Release { free: found.free(), released_at }, address, tag)
        and every free in held { not is_better(free, found.free(), address, tag) }
    } else {
      held.has(found.free())
    }
  }

  // It has the tag if any candidate does, and counts those.
  claim if result is some(found) {
    (found.granule.tag == tag) == (found.matches > 0)
      and found.matches
        == held.count(free => is_match(free, address, tag))
          + remembered.count(release => is_match(release.free, address, tag))
  }

  claim never allocates
  claim never frees
  claim terminates

  // Granules are released in the order of their frees, so this goes from the earliest free to the
  // latest.
  var best: Explanation? = none
  for i in 0..@history.size {
    invariant (best is not none) == remembered[..i].any(done => covers(done.free.granule, address))
    invariant (best?.matches else 0)
      == remembered[..i].count(done => is_match(done.free, address, tag))
    invariant if best is some(found) {
      covers(found.granule, address)
        and found.granule.address + found.offset == address
        and (found.granule.tag == tag) == (found.matches > 0)
        and found.released_at is some(released_at)
        and is_best(remembered[..i], Release { free: found.free(), released_at }, address, tag)
    }

    // There's always one. A plain index would keep a guard, and quarantine.h would then warn that
    // this call may stop.
    if @history.get(i) is some(release) and release.free.granule.contains(address) {
      consider(edit best, release.free, release.released_at, address, tag)
    }
  }

  // A held granule is always in the queue. As above, `get` is only to avoid a guard.
  if @covering(address) is some(entry)
      and @queue.get(place(entry, @first_serial)) is some(arrival) {
    consider(edit best, free_of(entry, arrival), none, address, tag)
  }

  best
}

// Updates an explanation with a candidate that was freed later than any that it has considered.
fn consider(edit best: Explanation?, free: Free, released_at: u64?, address: u64, tag: u64) {
  proved require covers(free.granule, address)
  proved require (best?.matches else 0) <= max_history_limit

  granule = free.granule
  matches = (best?.matches else 0) + Int(granule.tag == tag)
  if granule.tag != tag and matches > 0 { return }

  offset = address - granule.address
  best = Explanation {
    granule,
    offset,
    site: free.site,
    freed_at: free.freed_at,
    released_at,
    matches,
  }
}

// Changes the budget. This releases nothing by itself, and a lower budget doesn't shorten the
// minimum age.
export fn Quarantine.set_budget(edit self, budget: u64) {
  claim identical(self, Quarantine { ..old self, budget, ledger: @ledger })

  @budget = budget
  @ledger.note_budget(budget)
}

// Sets how many released granules are remembered. A higher limit takes the memory for them. A lower
// one forgets the earliest released, gives memory back and asks for none. Returns false, and
// changes nothing, if it's above `max_history_limit`.
export fn Quarantine.set_history_limit(edit self, limit: u64) -> Bool {
  claim result == (limit <= max_history_limit)
  claim if result {
    @history.limit == limit
      and @remembered_count() == min((old self).remembered_count(), limit)
      and identical(self, Quarantine { ..old self, history: @history, ledger: @ledger })
      and @ledger.held == old @ledger.held
      and @ledger.released == old @ledger.released
  } else {
    identical(self, old self)
  }

  new_limit = HistoryLimit.of(limit) else return false
  @history.set_limit(new_limit)
  @ledger.note_history_limit(new_limit)
  true
}

// Takes in a granule that has just been freed. Call it, or `hold_with_site`, on every free.
// It's a double free if the granule shares a byte with a held one, and the rejection has the lowest
// of those. Otherwise its size is impossible if it runs past the last address, or takes the bytes
// held past `max_bytes`. Any other free is accepted, with site 0.
export fn Quarantine.hold(edit self, granule: Granule) fails Rejection uses Ticks {
  // A rejection gives the right reason, reads no tick and changes nothing.
  claim if fails Rejection(reason) { was_rejected(old self, self, granule, reason) }

  // An accepted granule goes to the back of the line, with the tick that it read. The other held
  // granules and the history stay as they were.
  claim if succeeds { was_accepted(old self, self, granule, 0) }
  claim Ticks.now.calls.size <= 1
  claim terminates

  @take_in(granule, 0)
}

// Does what `hold` does, and stores a site with the granule. That can be any number, such as a
// return address.
export fn Quarantine.hold_with_site(edit self, granule: Granule, site: u64) fails Rejection
    uses Ticks {
  // These are the claims of `hold`, so a site makes no difference to anything else. They're on each
  // export so that they cover the whole call, and so that quarantine.h lists them.
  claim if fails Rejection(reason) { was_rejected(old self, self, granule, reason) }
  claim if succeeds { was_accepted(old self, self, granule, site) }
  claim Ticks.now.calls.size <= 1
  claim terminates

  @take_in(granule, site)
}

// The next four say what a free promises, for both of those calls.
spec fn Quarantine.is_double_free(self, granule: Granule) -> Bool {
  any free in @ledger.held { share_a_byte(free.granule, granule) }
}

spec fn Quarantine.is_impossible_size(self, granule: Granule) -> Bool {
  @total + granule.size > max_bytes or granule.address + granule.size > 1 << 64
}

spec fn was_rejected(
  before: Quarantine,
  after: Quarantine,
  granule: Granule,
  reason: Rejection,
) -> Bool {
  is_right_reason = match reason {
    :double_free(first) => before.ledger.has(first)
      and share_a_byte(first, granule)
      and every free in before.ledger.held {
        if share_a_byte(free.granule, granule) { first.address <= free.granule.address }
      }
    :impossible_size => before.is_impossible_size(granule) and not before.is_double_free(granule)
  }

  is_right_reason and identical(after, before) and Ticks.now never called
}

spec fn was_accepted(before: Quarantine, after: Quarantine, granule: Granule, site: u64) -> Bool {
  not before.is_double_free(granule)
    and not before.is_impossible_size(granule)
    and last Ticks.now returned now
    and after.last_reading == now
    and after.ledger.held == before.ledger.held + [Free { granule, site, freed_at: now }]
    and after.queue.items()
      == before.queue.items()
        + [Arrival { address: granule.address, freed_at: now, aged_from: now }]
    and identical(after.history, before.history)
    and every address: u64 {
      after.find(address) == if address == granule.address { granule } else { before.find(address) }
    }
}

// `hold` can't just call `hold_with_site`, since package.stet leaves that to C.
fn Quarantine.take_in(edit self, granule: Granule, site: u64) fails Rejection {
  if @lowest_overlap(granule) is some(first) { fail :double_free(first.granule) }
  if granule.size > max_bytes - @total { fail :impossible_size }
  if granule.extent() - 1 > u64.max_value() - granule.address { fail :impossible_size }

  freed_at = @read_ticks()
  @granules.add(Entry { granule, site, serial: @first_serial +% u64(@queue.size) })
  @queue.push_back(Arrival { address: granule.address, freed_at, aged_from: freed_at })
  @total += granule.size
  @ledger.note_free(granule, site)
}

// Starts the age of the held granule that covers an address again, and returns that granule. It
// keeps its place in line, so those that were freed after it wait for it. This asks for no memory,
// so a fault handler may call it, as long as no other call is using the quarantine.
export fn Quarantine.renew(edit self, address: u64) -> Granule? uses Ticks {
  claim (result is not none) == (old @ledger.held).any(free => covers(free.granule, address))
  claim if result is some(granule) {
    @ledger.has(granule)
      and covers(granule, address)
      and last Ticks.now returned now
      and @last_reading == now
      and @ledger.renewals == old @ledger.renewals + [Renewal { address, renewed_at: now }]
  } else {
    identical(self, old self) and Ticks.now never called
  }

  // That granule's age starts from the time that the host gave, and no other's changes.
  claim every i, free in @ledger.held {
    @queue[i].aged_from
      == if covers(free.granule, address) { @last_reading } else { old @queue[i].aged_from }
  }

  // The same granules are held, in the same order, and the same ones are remembered.
  claim @ledger.held == old @ledger.held and @ledger.released == old @ledger.released
  claim identical(self, Quarantine {
    ..old self,
    queue: @queue,
    last_reading: @last_reading,
    ledger: @ledger,
  })

  claim every other: u64, tag: u64 { @explain(other, tag) == (old self).explain(other, tag) }

  claim Ticks.now.calls.size <= 1
  claim terminates

  entry = try @covering(address)
  index = place(entry, @first_serial)
  now = @read_ticks()
  @queue[index].aged_from = now
  @ledger.note_renewal(index, address)
  entry.granule
}

// Releases the earliest freed granule if the bytes held exceed the budget and it has reached the
// minimum age. On every allocation, call this until it returns none, and put each granule on a free
// list.
export fn Quarantine.release(edit self) -> Granule? uses Ticks {
  // Within the budget, nothing happens. Over it, the answer depends on the first granule's age.
  claim if old @total <= @budget {
    result is none and identical(self, old self) and Ticks.now never called
  } else {
    last Ticks.now returned now
      and @last_reading == now
      and (result is not none) == (old @queue[0].aged_from + @min_age <= now)
  }

  // What's released is the first in the queue, as it was freed, and everything else stays.
  claim if result is some(granule) {
    granule.address == old @queue[0].address
      and @queue.items() == (old @queue.items())[1..]
      and (old self).find(granule.address) == granule
      and @find(granule.address) is none
  } else {
    @queue.items() == old @queue.items()
  }

  // It's remembered with its free and that time, in place of the earliest if the history is full.
  claim if result is not none {
    @ledger.released
        == old @ledger.released
          + [Release { free: old @ledger.held[0], released_at: @last_reading }]
      and @remembered_count() == min((old self).remembered_count() + 1, @history.limit)
  } else {
    identical(@history, old @history)
  }

  claim every other: u64 {
    result?.address == other or @find(other) == (old self).find(other)
  }

  claim Ticks.now.calls.size <= 1
  claim terminates

  if @total <= @budget { return none }

  now = @read_ticks()
  oldest = @queue[0]
  if now - oldest.aged_from < @min_age { return none }

  @queue.pop_front()
  @first_serial = @first_serial +% 1

  free = free_of(@granules.remove(oldest.address), oldest)
  @total -= free.granule.size
  @history.add(Release { free, released_at: now })
  @ledger.note_release(free.granule)
  free.granule
}

// Returns the lowest held granule that shares a byte with this one. Held granules don't overlap
// each other, so it can only be the nearest on one side of the address.
fn Quarantine.lowest_overlap(self, granule: Granule) -> Entry? {
  claim if result is some(first) {
    @granules.has(first) and share_a_byte(first.granule, granule)
  }

  claim every free in @ledger.held {
    if share_a_byte(free.granule, granule) {
      result is some(first) and first.granule.address <= free.granule.address
    }
  }

  (below, next) = @granules.neighbors(granule.address)
  if below?.granule is some(held) and held.contains(granule.address) { return below }
  if next?.granule is some(held) and granule.contains(held.address) { return next }
  none
}

// Returns the held granule that covers an address. As above, only the nearest two can.
fn Quarantine.covering(self, address: u64) -> Entry? {
  claim if result is some(entry) { @granules.has(entry) and covers(entry.granule, address) }
  claim every free in @ledger.held {
    if covers(free.granule, address) { result?.granule == free.granule }
  }

  (below, next) = @granules.neighbors(address)
  if below?.granule is some(held) and held.contains(address) { return below }
  if next?.granule.address == address { next } else { none }
}

// A held granule's free is stored in two parts, one in the map and one in the queue.
fn free_of(entry: Entry, arrival: Arrival) -> Free {
  Free { granule: entry.granule, site: entry.site, freed_at: arrival.freed_at }
}

// Returns a held granule's index in the queue.
fn place(entry: Entry, first_serial: u64) -> Int { Int.wrap(entry.serial -% first_serial) }

// Returns how many bytes the granule covers.
fn Granule.extent(self) -> u64 { max(@size, 1) }

// The claims use the ledger's `covers`, which is written apart from this so that it can check it.
fn Granule.contains(self, byte: u64) -> Bool { byte >= @address and byte - @address < @extent() }

fn Quarantine.read_ticks(edit self) -> u64 {
  // The time comes from the host, and never goes backwards.
  claim Ticks.now.calls.size == 1
  claim last Ticks.now returned now and result == now and @last_reading == now
  claim result >= old @last_reading

  @last_reading = Ticks.now(@last_reading)
  @ledger.note_reading(@last_reading)
  @last_reading
}
