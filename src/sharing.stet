// Works out, from the directory alone, which assets share bytes.

part proofs/sharing

import sorted/numbers
import ./cartridge { Directory, Entry }

// A stretch of the packed data.
pub data Span { start: Int, end: Int }

pub fn Span.size(self) -> Int { @end - @start }

// The fewest shared bytes that are worth reporting.
pub type Threshold = Int where it >= 1

spec fn covers(entry: Entry, position: Int) -> Bool {
  entry.start <= position < Int(entry.start) + entry.size
}

pub inline fn shared_span(a: Entry, b: Entry) -> Span? {
  // The span is exactly the bytes that belong to both assets, and it's never empty.
  claim every position: Int {
    (covers(a, position) and covers(b, position))
      == (result is some(span) and span.start <= position < span.end)
  }

  claim if result is some(span) { span.start < span.end }

  start = Int(max(a.start, b.start))
  end = min(a.end(), b.end())
  if start < end { Span { start, end } } else { none }
}

// Whether two assets have a stretch of at least so many bytes in common.
pub spec fn share_enough(directory: Directory, a: Int, b: Int, at_least: Int) -> Bool {
  (a_start, b_start) = (directory.start_of(a), directory.start_of(b))
  min(a_start + directory.size_of(a), b_start + directory.size_of(b)) - max(a_start, b_start)
    >= at_least
}

// The assets that are the very same slice are *twins*, and make one group, so that a thousand blank
// tiles needn't be reported as half a million pairs. The groups are in order of their starts,
// longest first, and leave out assets that are too small to share enough.
pub type Groups {
  pub readonly directory: Directory,
  at_least: Threshold,
  members: List<u32>,  // Positions in the directory, a group at a time.
  bounds: List<u32>,  // Where each group begins in `members`, and where the last one ends.
  pub readonly starts: List<u32>,  // Where each group lies in the data.
  sizes: List<u32>,
}
  claim @sizes.size == @starts.size and @bounds.size == @starts.size + 1
  claim @bounds[0] == 0 and @bounds[@starts.size] == @members.size
  claim every g in 0..@starts.size {
    @bounds[g] < @bounds[g + 1] <= @members.size and @sizes[g] >= @at_least
  }
  claim every g in 0..@starts.size {
    every m in @bounds[g]..@bounds[g + 1] {
      lies_at(@directory, @members[m], @starts[g], @sizes[g])
    }
  }
  claim every h in 0..@starts.size {
    every g in 0..h {
      @starts[g] < @starts[h] or (@starts[g] == @starts[h] and @sizes[g] > @sizes[h])
    }
  }
  // No asset is there twice.
  claim every n in 0..@members.size {
    every m in 0..n { precedes(@directory, @members[m], @members[n]) }
  }

spec fn lies_at(directory: Directory, asset: Int, start: Int, size: Int) -> Bool {
  0 <= asset < directory.count
    and directory.start_of(asset) == start
    and directory.size_of(asset) == size
}

spec fn precedes(directory: Directory, a: Int, b: Int) -> Bool {
  (a_size, b_size) = (directory.size_of(a), directory.size_of(b))
  directory.start_of(a) < directory.start_of(b)
    or (directory.start_of(a) == directory.start_of(b)
      and (a_size > b_size or (a_size == b_size and a < b)))
}

pub fn Groups.new(directory: Directory, at_least: Threshold) -> Groups {
  claim result.directory == directory and result.at_least == at_least

  // An asset that's large enough to share is in a group.
  claim every i in 0..directory.count {
    if directory.size_of(i) >= at_least {
      any g in 0..result.count() { result.twins(g).has(i) }
    }
  } by {
    member_has_group(result, i)
  }

  var keys = keys_by_start(directory, at_least)
  spec sorted = keys
  var groups = Groups { directory, at_least, members: [], bounds: [0], starts: [], sizes: [] }
  var from = 0
  while from < keys.size {
    invariant every k in 0..from { groups.members.has(asset_in(sorted[k])) }

    start = rank_in(keys[from])
    var to = from + 1
    while to < keys.size and rank_in(keys[to]) == start {
      invariant from < to <= keys.size and every k in from..to { rank_in(sorted[k]) == start }

      to += 1
    }

    groups.add_all(start, edit keys[from..to])
    from = to
  }

  groups
}

// A key has a rank to sort by, and then an asset's position in the directory.
inline fn key_of(rank: u32, asset: u32) -> u64 {
  claim rank_in(result) == rank and asset_in(result) == asset

  (u64(rank) << 32) | asset
}

inline fn rank_in(key: u64) -> u32 { u32(key >> 32) }

inline fn asset_in(key: u64) -> u32 { u32.wrap(key) }

inline fn keys_by_start(directory: Directory, at_least: Threshold) -> List<u64> {
  claim are_rising(result) and every key in result { is_start_key(directory, key, at_least) }
  claim every i in 0..directory.count {
    if directory.size_of(i) >= at_least { result.has(key_of(u32(directory.start_of(i)), i)) }
  }

  var keys = List<u64>()
  keys.reserve_exact(directory.count)
  for index in 0..directory.count {
    invariant every key in keys {
      is_start_key(directory, key, at_least) and asset_in(key) < index
    }

    invariant are_distinct(keys)

    entry = directory.entry(index)
    if entry.size >= at_least { keys.push(key_of(entry.start, index)) }
  }

  sort_keys(edit keys)
  keys
}

inline fn sort_keys(edit keys: [u64]) {
  proved require are_distinct(keys)

  claim are_rising(keys) and every key: u64 { keys.has(key) == (old keys).has(key) }

  if keys.size > 1 { numbers.sort_u64s(edit keys) }
}

// Adds the groups that have one start. Their keys get flipped sizes in its place.
inline fn Groups.add_all(edit self, start: u32, edit keys: [u64]) {
  proved require are_rising(keys)
  proved require every key in keys {
    is_start_key(@directory, key, @at_least) and rank_in(key) == start
  }

  proved require every member in @members { @directory.start_of(member) < start }

  claim identical(@directory, old @directory) and @at_least == old @at_least
  claim every member in @members { @directory.start_of(member) <= start }
  claim every member in old @members { @members.has(member) }
  claim every key in old keys { @members.has(asset_in(key)) }

  spec directory = @directory
  for i in 0..keys.size {
    asset = asset_in(keys[i])
    keys[i] = key_of(~@directory.entry(asset).size, asset)
  }

  prove every k in 0..keys.size { asset_in(keys[k]) == asset_in((old keys)[k]) }
  prove every key in old keys { keys.has(size_key(directory, asset_in(key))) }
  prove every key in keys { is_size_key(directory, key, start, @at_least) }
  sort_keys(edit keys)
  prove every key in keys { is_size_key(directory, key, start, @at_least) }
  for i, key in keys {
    invariant @members == old @members + keys[..i].map(asset_in)

    @add(asset_in(key), start, ~rank_in(key))
  }
}

inline fn Groups.add(edit self, asset: u32, start: u32, size: u32) {
  proved require lies_at(@directory, asset, start, size) and size >= @at_least
  proved require every member in @members { precedes(@directory, member, asset) }

  claim identical(@directory, old @directory) and @at_least == old @at_least
  claim @members == old @members + [asset]

  prove if @starts.size > 0 {
    lies_at(
      @directory,
      @members[@members.size - 1],
      @starts[@starts.size - 1],
      @sizes[@starts.size - 1],
    )
  }

  @members.push(asset)
  if @starts.last() == start and @sizes.last() == size {
    @bounds[@starts.size] = u32(@members.size)
  } else {
    @bounds.push(u32(@members.size))
    @starts.push(start)
    @sizes.push(size)
  }
}

pub inline fn Groups.count(self) -> Int { @starts.size }

// Returns the positions in the directory of a group's assets.
pub inline fn Groups.twins(self, group: Int) -> [u32] {
  @members[@bounds[group]..@bounds[group + 1]]
}

// Returns the asset that stands for a group.
pub inline fn Groups.first(self, group: Int) -> Entry {
  claim result == @directory.entry(@twins(group)[0])

  @directory.entry(@members[@bounds[group]])
}

// Two groups, by their numbers.
pub data Pair { earlier: u32, later: u32 }

spec fn Pair.is_before(self, other: Pair) -> Bool {
  @earlier < other.earlier or (@earlier == other.earlier and @later < other.later)
}

// The pair has to be reported. `groups_stand_for_assets` says what that means for their assets.
spec fn Groups.is_shared(self, pair: Pair) -> Bool {
  pair.earlier < pair.later < @starts.size
    and min(
      Int(@starts[pair.earlier]) + @sizes[pair.earlier],
      Int(@starts[pair.later]) + @sizes[pair.later],
    ) - max(@starts[pair.earlier], @starts[pair.later]) >= @at_least
}

// Two assets share enough just if they're twins, or their groups are a pair that has to be
// reported.
pub proof fn groups_stand_for_assets(groups: Groups, pair: Pair, a: u32, b: u32) {
  require pair.earlier <= pair.later < groups.count()
  require groups.twins(pair.earlier).has(a), groups.twins(pair.later).has(b)

  claim share_enough(groups.directory, a, b, groups.at_least)
    == (pair.earlier == pair.later or groups.is_shared(pair))
  claim (pair.earlier == pair.later)
    == lies_at(groups.directory, b, groups.directory.start_of(a), groups.directory.size_of(a))
}

pub const first_pair = Pair { earlier: 0, later: 1 }

// Returns up to `limit` pairs that share enough, from `next` on, and moves that past them. It takes
// time only for the groups and the pairs that it finds.
pub fn Groups.pairs(self, edit next: Pair, limit: Int) -> List<Pair> {
  require next.earlier < next.later

  claim every pair: Pair {
    result.has(pair) == (@is_shared(pair) and not pair.is_before(old next) and pair.is_before(next))
  }

  claim every k in 1..result.size { result[k - 1].is_before(result[k]) }
  claim next.earlier < next.later and not next.is_before(old next)

  // It only stops short once no pair is left.
  claim result.size >= limit or every pair: Pair {
    if @is_shared(pair) { pair.is_before(next) }
  }

  var pairs = List<Pair>()
  while pairs.size < limit and next.earlier < @count() {
    invariant next.earlier < next.later and not next.is_before(old next)

    // The batch has just the pairs that have been passed and that share enough.
    invariant every pair: Pair {
      pairs.has(pair)
        == (@is_shared(pair) and not pair.is_before(old next) and pair.is_before(next))
    }

    // If the later one starts too late to share enough, so do all the rest.
    end = Int(@starts[next.earlier]) + @sizes[next.earlier]
    if next.later < @count() and end - @starts[next.later] >= @at_least {
      pairs.push(next)
      next.later += 1
    } else {
      next = Pair { earlier: next.earlier + 1, later: next.earlier + 2 }
    }
  }

  pairs
}

// Returns each other asset that shares enough with the chosen one, in the directory's order.
pub fn partners(directory: Directory, chosen: Int, at_least: Threshold) -> List<Int> {
  claim result == range_list(0, directory.count)
    .filter(other => other != chosen and share_enough(directory, chosen, other, at_least))

  var found = List<Int>()
  for other in 0..Int(directory.count) {
    if other != chosen
        and shared_span(directory.entry(chosen), directory.entry(other)) is some(span)
        and span.size() >= at_least {
      found.push(other)
    }
  }

  found
}
