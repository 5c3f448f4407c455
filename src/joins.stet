// The greedy step: joins strings into chains, longest overlap first.
//
// No string is inside another, so two chains overlap just as much as the last string of one does
// with the first of the other. Only those ends need to be tracked, and no bytes are moved.

import ./index { Index, NodeId, root }

// The string that comes next in a chain, and how many of its bytes are already there.
pub data Join { next: u32, overlap: u32 }

pub data Chains {
  firsts: List<u32>,   // The first string of each chain, in rising order.
  joins: List<Join?>,  // What follows each string.
}

// The chains so far.
pub type Joiner {
  // The strings that still begin a chain, as a union-find. A string that doesn't points further on.
  skip_to: List<u32>,
  other_end: List<u32>,  // For the string at either end of a chain, the one at the other end.
  joins: List<Join?>,
}

// Makes a chain of each string that's included. None of those may be inside another.
pub fn Joiner.new(is_included: [Bool]) -> Joiner {
  count = is_included.size
  Joiner {
    skip_to: List.filled_by(count + 1, at => u32(at + Int(at < count and not is_included[at]))),
    other_end: List.filled_by(count, string => u32(string)),
    joins: List.filled(count, none),
  }
}

pub inline fn Joiner.begins_chain(self, string: Int) -> Bool { @skip_to[string] == string }

// Returns the first beginning at or after `from`, or the number of strings if there's none.
inline fn Joiner.first_from(edit self, from: u32) -> u32 {
  var at = from
  while @skip_to[at] != at {
    @skip_to[at] = @skip_to[@skip_to[at]]
    at = @skip_to[at]
  }

  at
}

// Joins the chain that ends with `string` to the first other chain that begins with one of the
// strings in `from..end`. Returns false if there's none.
pub inline fn Joiner.try_join(
  edit self,
  string: u32,
  from: u32,
  end: u32,
  overlap: fn() -> u32,
) -> Bool {
  var next = @first_from(from)
  if next >= end { return false }
  own_first = @other_end[string]
  if next == own_first { next = @first_from(next + 1) }  // That would close a ring.
  if next >= end { return false }

  @joins[string] = Join { next, overlap: overlap() }
  @skip_to[next] = next + 1
  last = @other_end[next]
  @other_end[own_first] = last
  @other_end[last] = own_first
  true
}

pub fn Joiner.into_chains(take self) -> Chains {
  var firsts = List<u32>()
  for string in 0..@joins.size {
    if @begins_chain(string) { firsts.push(u32(string)) }
  }

  Chains { firsts, joins: take @joins }
}

// The last string of a chain, and the longest of its overlaps that hasn't been tried.
type OpenEnd { string: u32, overlap: NodeId }

// A higher node is longer, or as long and later in byte order.
fn is_tried_first(a: OpenEnd, b: OpenEnd) -> Bool {
  a.overlap > b.overlap or (a.overlap == b.overlap and a.string < b.string)
}

// Joins the given strings of the index, none of which may be inside another.
pub fn join_greedily(index: Index, is_included: [Bool]) -> Chains {
  var joiner = Joiner(is_included), open_ends = Heap<OpenEnd>()
  for string, leaf in index.leaves {
    if not is_included[string] { continue }
    open_ends.push(OpenEnd { string: u32(string), overlap: index.link(leaf) }, is_tried_first)
  }

  while open_ends.pop(is_tried_first) is some(open) and open.overlap != root {
    (from, end) = index.strings_from(open.overlap)
    if not joiner.try_join(
      open.string,
      u32(from),
      u32(end),
      () => u32(index.length(open.overlap)),
    ) {
      open_ends.push(OpenEnd { ..open, overlap: index.link(open.overlap) }, is_tried_first)
    }
  }

  joiner.into_chains()
}
