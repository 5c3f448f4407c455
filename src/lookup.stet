// Finds the strings that agree with a stretch of text, by a hash of its first bytes and then a
// binary search. The hash only narrows the search, so a collision costs time and changes no answer.

import parallel
import ./sorting { begin_alike }
import ./strings { Extent, Strings, agree }

// A *window* is a stretch of 1, 2, 4 or more bytes, and its *level* is that power of two.
pub type Level = Int where 0 <= it < level_count
pub const level_count = 9
pub const max_width = 1 << (level_count - 1)

pub inline fn width_of(level: Level) -> Int { 1 << level }

// Returns the level of the widest window that fits in so many bytes.
pub inline fn level_of(size: u32) -> Level {
  require size > 0

  min(size.bit_width() - 1, level_count - 1)
}

// A hash is the sum of each byte times its own power of one odd number. So the hash of a window
// follows from those of its halves, as `left + powers[half - 1] * right`.
pub const powers: List<u32> = powers_of(0x9e37_79b3)

fn powers_of(base: u32) -> List<u32> {
  var all: List<u32> = [base]
  for i in 1..max_width { all.push(all[i - 1] *% base) }
  all
}

pub inline fn hash_of(window: [u8]) -> u32 {
  if window.size < 16 { sum_of_products(window) } else { hash_by_vectors(window) }
}

simd fn hash_by_vectors(window: [u8]) -> u32 { sum_of_products(window) }

inline fn sum_of_products(window: [u8]) -> u32 {
  factors = powers[..window.size]
  var hash = u32(0)
  for i, byte in window { hash = hash +% u32(byte) *% factors[i] }
  hash
}

// How much more a search may do, in about nanoseconds.
pub data Budget { left: Int }

// The bytes repeat so much that comparing them could take quadratic time.
pub data OverBudget {}

pub inline fn Budget.spend(edit self, cost: Int) fails OverBudget {
  @left -= cost
  if @left < 0 { fail OverBudget {} }
}

// Returns a budget for one of several parts that run at once, some of which need more than others.
pub fn Budget.share(self, parts: Int) -> Budget { Budget { left: 4 * @left / max(parts, 4) } }

pub data Member { string: u32, extent: Extent }

// The members at `first..end` have one first window, and no other has its hash. If others do, the
// range is all the members. A free slot ends at 0.
type Slot { hash: u32 = 0, first: u32 = 0, end: u32 = 0 }

// A hash that finds so many slots taken isn't stored, and is searched for among all the members.
const max_probes = 32

// Strings lie all over the text, so a loop asks for the one that it'll need this many passes later.
pub const prefetch_distance = 12

pub inline fn prefetch_window(text: [u8], start: Int, width: Int) {
  for at in start..start + width by 64 { text.prefetch(at) }
  text.prefetch(start + width - 1)
}

pub type Lookup {
  text: [u8],
  width: Int,
  pub readonly members: List<Member>,
  slots: List<Slot>,
  pub readonly all: ProofOnly<List<List<u8>>>,  // The bytes of all the strings, wanted or not.
}
  claim every member in @members {
    member.string < @all.size and member.extent.holds(@text, @all[member.string])
  }
  claim every slot in @slots {
    slot.end - slot.first == @members.size
      or are_alike(@all, @members, slot.first, slot.end, @width)
  }

// The members at `first..end` all begin with the same `size` bytes.
spec fn are_alike(all: [List<u8>], members: [Member], first: Int, end: Int, size: Int) -> Bool {
  require every member in members { member.string < all.size }

  0 <= first and end <= members.size and every at in first + 1..end {
    begin_alike(all[members[first].string], all[members[at].string], size)
  }
}

pub spec fn Lookup.agrees(self, member: Int, query: [u8]) -> Bool {
  0 <= member < @members.size and agree(@all[@members[member].string], query)
}

// Holds the strings that are wanted, all of which have to be as long as the level's window.
pub fn Lookup.new(strings: Strings, level: Level, is_wanted: fn(Int) -> Bool) -> Lookup {
  from strings

  claim result.all == strings.all

  width = width_of(level)
  spec all = strings.all
  var members = List<Member>(), firsts = List<u32>(), shared = u32(0)
  for string, extent in strings.extents {
    invariant every member in members {
      member.string < string and member.extent == strings.extents[member.string]
    }

    invariant shared == 0
      or (members.size > 0
        and firsts.size > 0
        and begin_alike(all[members[members.size - 1].string], all[string - 1], shared))
    invariant every i, first in firsts {
      end = if i + 1 < firsts.size { Int(firsts[i + 1]) } else { members.size }
      are_alike(all, members, first, end, width)
    }

    shared = min(shared, strings.shared[string])
    if not is_wanted(string) { continue }
    if shared < width { firsts.push(u32(members.size)) }
    members.push(Member { string: u32(string), extent })
    shared = extent.size
  }

  text = strings.assets.bytes[..]
  hashes = parallel.filled_by(firsts.size, i => {
    if firsts.get(i + prefetch_distance) is some(ahead) {
      prefetch_window(text, members[ahead].extent.start, width)
    }

    hash_of(members[firsts[i]].extent.of(text)[..width])
  })

  var lookup = Lookup {
    text,
    width,
    members,
    slots: List.filled(2 * firsts.size + max_probes, Slot {}),
    all: strings.all,
  }

  for i, hash in hashes {
    if hashes.get(i + prefetch_distance) is some(ahead) { lookup.prefetch(ahead) }
    at = lookup.find_slot(hash) else continue
    count = u32(lookup.members.size)
    lookup.slots[at] = if lookup.slots[at].end == 0 {
      Slot { hash, first: firsts[i], end: firsts.get(i + 1) else count }
    } else {
      Slot { hash, first: 0, end: count }
    }
  }

  lookup
}

inline fn Lookup.home(self, hash: u32) -> Int {
  Int((u64(hash) * u64(@slots.size - max_probes)) >> 32)
}

pub inline fn Lookup.prefetch(self, hash: u32) { @slots.prefetch(@home(hash)) }

// Returns the hash's slot, or the free one where it belongs.
inline fn Lookup.find_slot(self, hash: u32) -> Int? {
  home = @home(hash)
  for at in home..home + max_probes {
    if @slots[at].end == 0 or @slots[at].hash == hash { return at }
  }

  none
}

// The members at `first..end` all begin with the same `known` bytes, which a search passes over.
type Range { first: Int, end: Int, known: Int }

// Returns a range that has every member whose first window has this hash.
inline fn Lookup.candidates(self, hash: u32) -> Range {
  claim result.known == 0 or are_alike(@all, @members, result.first, result.end, result.known)

  at = @find_slot(hash) else return Range { first: 0, end: @members.size, known: 0 }
  slot = @slots[at]
  known = if slot.end - slot.first == @members.size { 0 } else { @width }
  Range { first: slot.first, end: slot.end, known }
}

type Comparison = before | agrees | after

inline fn Lookup.compare(
  self,
  member: Int,
  query: [u8],
  from: Int,
  edit budget: Budget,
) -> Comparison {
  claim if succeeds and result is :agrees {
    0 <= member < @members.size
      and if begin_alike(@all[@members[member].string], query, from) { @agrees(member, query) }
  }

  (bytes, wanted) = (@members[member].extent.of(@text)[from..], query[from..])
  common = bytes.common_prefix(wanted).size
  budget.spend(8 + common / 16)
  if common == bytes.size or common == wanted.size { return :agrees }
  if bytes[common] < wanted[common] { :before } else { :after }
}

// Returns a member that agrees with the query, whose first window has this hash.
pub inline fn Lookup.find(self, hash: u32, query: [u8], edit budget: Budget) -> Int? {
  claim if succeeds and result is some(found) { @agrees(found, query) }

  @find_in(@candidates(hash), query, edit budget)
}

inline fn Lookup.find_in(self, range: Range, query: [u8], edit budget: Budget) -> Int? {
  proved require range.first >= 0

  claim if succeeds and result is some(found) {
    range.first <= found < range.end
      and @agrees(found, query)
      and begin_alike(@all[@members[found].string], query, range.known)
  }

  var low = range.first, high = range.end
  while low < high {
    invariant range.first <= low and high <= range.end

    middle = (low + high) / 2
    match @compare(middle, query, range.known, edit budget) {
      :before => low = middle + 1
      :after => high = middle

      // So far only the hash says that the query begins as they do.
      :agrees => {
        budget.spend(range.known / 16)
        is_same = @members[middle].extent.of(@text).starts_with(query[..range.known])
        return if is_same { middle } else { none }
      }
    }
  }

  none
}

// Like `find`, but returns the first and the last of the members that agree.
pub fn Lookup.find_all(self, hash: u32, query: [u8], edit budget: Budget) -> (Int, Int)? {
  claim if succeeds and result is some((first, last)) {
    @agrees(first, query) and @agrees(last, query)
  }

  range = @candidates(hash)
  found = try @find_in(range, query, edit budget)
  first = @furthest(found, range.first, query, range.known, edit budget)
  last = @furthest(found, range.end - 1, query, range.known, edit budget)
  (first, last)
}

// Starts from a member that agrees, and returns the one nearest to `limit` that does too.
inline fn Lookup.furthest(
  self,
  found: Int,
  limit: Int,
  query: [u8],
  known: Int,
  edit budget: Budget,
) -> Int {
  proved require @agrees(found, query)
  proved require known == 0 or every at in min(found, limit)..max(found, limit) + 1 {
    0 <= at < @members.size and begin_alike(@all[@members[at].string], query, known)
  }

  claim if succeeds { @agrees(result, query) }

  if found == limit or @compare(limit, query, known, edit budget) is :agrees { return limit }
  var inside = found, outside = limit
  while (outside - inside).abs() > 1 {
    invariant found <= inside <= outside <= limit or limit <= outside <= inside <= found

    middle = (inside + outside) / 2
    if @compare(middle, query, known, edit budget) is :agrees {
      inside = middle
    } else {
      outside = middle
    }
  }

  inside
}
