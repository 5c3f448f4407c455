// Works out, from the directory alone, which assets share bytes.

import sorted/numbers
import ./cartridge { Directory, Entry }

// A stretch of the packed data.
pub data Span { start: Int, end: Int }

pub fn Span.size(self) -> Int { @end - @start }

// The fewest shared bytes that are worth reporting.
pub type Threshold = Int where it >= 1

spec fn covers(entry: Entry, position: Int) -> Bool {
  entry.start <= position < Int(entry.start) + entry.size
}

pub inline fn shared_span(a: Entry, b: Entry) -> Span? {
  // The span is exactly the bytes that belong to both assets, and it's never empty.
  claim every position: Int {
    (covers(a, position) and covers(b, position))
      == (result is some(span) and span.start <= position < span.end)
  }

  claim if result is some(span) { span.start < span.end }

  start = Int(max(a.start, b.start))
  end = min(a.end(), b.end())
  if start < end { Span { start, end } } else { none }
}

// The assets that are the very same slice are *twins*, and make one group, so that a thousand blank
// tiles needn't be reported as half a million pairs. The groups are in order of their starts,
// longest first, and leave out assets that are too small to share enough.
pub type Groups {
  pub readonly directory: Directory,
  at_least: Threshold,
  members: List<u32>,  // Positions in the directory, a group at a time.
  bounds: List<u32>,  // Where each group begins in `members`, and where the last one ends.
  pub readonly starts: List<u32>,  // Where each group lies in the data.
  sizes: List<u32>,
}

pub fn Groups.new(directory: Directory, at_least: Threshold) -> Groups {
  // A key has an asset's start, and then its position in the directory.
  var keys = List<u64>()
  keys.reserve_exact(directory.count)
  for index in 0..directory.count {
    entry = directory.entry(index)
    if entry.size >= at_least { keys.push((u64(entry.start) << 32) | index) }
  }

  numbers.sort_u64s(edit keys)
  var groups = Groups { directory, at_least, members: [], bounds: [], starts: [], sizes: [] }
  var from = 0
  while from < keys.size {
    start = u32(keys[from] >> 32)
    var to = from + 1
    while to < keys.size and keys[to] >> 32 == start { to += 1 }
    groups.add(start, edit keys[from..to])
    from = to
  }

  groups.bounds.push(u32(keys.size))
  groups
}

// Adds the groups that have one start. Their keys get flipped sizes in its place.
inline fn Groups.add(edit self, start: u32, edit keys: [u64]) {
  for edit key in keys {
    index = u32.wrap(key)
    key = (u64(~@directory.entry(index).size) << 32) | index
  }

  if keys.size > 1 { numbers.sort_u64s(edit keys) }
  for i, key in keys {
    if i == 0 or key >> 32 != keys[i - 1] >> 32 {
      @bounds.push(u32(@members.size))
      @starts.push(start)
      @sizes.push(~u32(key >> 32))
    }

    @members.push(u32.wrap(key))
  }
}

pub inline fn Groups.count(self) -> Int { @starts.size }

// Returns the positions in the directory of a group's assets.
pub inline fn Groups.twins(self, group: Int) -> [u32] {
  @members[@bounds[group]..@bounds[group + 1]]
}

// Returns the asset that stands for a group.
pub inline fn Groups.first(self, group: Int) -> Entry { @directory.entry(@members[@bounds[group]]) }

// Two groups, by their numbers.
pub data Pair { earlier: u32, later: u32 }

pub const first_pair = Pair { earlier: 0, later: 1 }

// Returns up to `limit` pairs that share enough, from `next` on, and moves that past them. It takes
// time only for the groups and the pairs that it finds.
pub fn Groups.pairs(self, edit next: Pair, limit: Int) -> List<Pair> {
  var pairs = List<Pair>()
  while pairs.size < limit and next.earlier < @count() {
    // If the later one starts too late to share enough, so do all the rest.
    end = Int(@starts[next.earlier]) + @sizes[next.earlier]
    if next.later < @count() and end - @starts[next.later] >= @at_least {
      pairs.push(next)
      next.later += 1
    } else {
      next = Pair { earlier: next.earlier + 1, later: next.earlier + 2 }
    }
  }

  pairs
}

// Visits each other asset that shares enough with the chosen one.
pub fn each_partner(
  directory: Directory,
  chosen: Int,
  at_least: Threshold,
  visit: fn(Entry, Span),
) {
  for index in 0..directory.count {
    other = directory.entry(index)
    if index != chosen
        and shared_span(directory.entry(chosen), other) is some(span)
        and span.size() >= at_least {
      visit(other, span)
    }
  }
}
