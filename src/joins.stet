// The greedy step: joins strings into chains, longest overlap first.
//
// No string is inside another, so two chains overlap just as much as the last string of one does
// with the first of the other. Only those ends need to be tracked, and no bytes are moved.

import ./index { Index, NodeId, root }

// The string that comes next in a chain, and how many of its bytes are already there.
pub data Join { next: Int, overlap: Int }

pub data Chains {
  firsts: List<Int>,   // The first string of each chain, in rising order.
  joins: List<Join?>,  // What follows each string.
}

// The last string of a chain, and the longest of its overlaps that hasn't been tried.
type OpenEnd { string: u32, overlap: NodeId }

// A higher node is longer, or as long and later in byte order.
fn is_tried_first(a: OpenEnd, b: OpenEnd) -> Bool {
  a.overlap > b.overlap or (a.overlap == b.overlap and a.string < b.string)
}

// The strings that still begin a chain, as a union-find. A string that doesn't points further on.
type Beginnings { skip_to: List<Int> }

// Returns the first at or after `from`, or the number of strings if there's none.
fn Beginnings.first_from(edit self, from: Int) -> Int {
  var at = from
  while @skip_to[at] != at {
    @skip_to[at] = @skip_to[@skip_to[at]]
    at = @skip_to[at]
  }

  at
}

fn Beginnings.remove(edit self, string: Int) { @skip_to[string] = string + 1 }

// Joins the given strings of the index, none of which may be inside another.
pub fn join_greedily(index: Index, is_included: [Bool]) -> Chains {
  count = is_included.size
  var beginnings = Beginnings { skip_to: List.filled_by(count + 1, string => string) }
  var open_ends = Heap<OpenEnd>()
  for string, leaf in index.leaves {
    if is_included[string] {
      open_ends.push(OpenEnd { string: u32(string), overlap: index.link(leaf) }, is_tried_first)
    } else {
      beginnings.remove(string)
    }
  }

  // For the string at either end of a chain, this has the one at the other end.
  var other_end = List.filled_by(count, string => string)
  var joins = List<Join?>.filled(count, none)
  while open_ends.pop(is_tried_first) is some(open) and open.overlap != root {
    own_first = other_end[open.string]
    (from, end) = index.strings_from(open.overlap)
    var next = beginnings.first_from(from)
    if next == own_first { next = beginnings.first_from(next + 1) }  // That would close a ring.
    if next >= end {
      open_ends.push(OpenEnd { ..open, overlap: index.link(open.overlap) }, is_tried_first)
      continue
    }

    joins[open.string] = Join { next, overlap: index.length(open.overlap) }
    beginnings.remove(next)
    last = other_end[next]
    other_end[own_first] = last
    other_end[last] = own_first
  }

  var firsts = List<Int>()
  for string in 0..count {
    if beginnings.first_from(string) == string { firsts.push(string) }
  }

  Chains { firsts, joins }
}
