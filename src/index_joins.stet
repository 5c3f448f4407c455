// The index's way to join strings into chains, longest overlap first.
//
// The last string of each chain follows its suffix links, which visit its overlaps from the longest
// down. A heap says whose turn it is.

import ./index { Index, NodeId, is_ending, root }
import ./joins { Chains, Joiner, are_true_joins }

// The last string of a chain, and the longest of its overlaps that hasn't been tried.
type OpenEnd { string: u32, overlap: NodeId }

spec fn OpenEnd.is_good(self, index: Index, is_included: [Bool]) -> Bool {
  @string < is_included.size
    and is_included[@string]
    and @string < index.all.size
    and @overlap < index.spelled.size
    and is_ending(index.spelled[@overlap], index.all[@string])
}

// A higher node is longer, or as long and later in byte order.
fn is_tried_first(a: OpenEnd, b: OpenEnd) -> Bool {
  a.overlap > b.overlap or (a.overlap == b.overlap and a.string < b.string)
}

// Joins the given strings of the index, none of which may be inside another.
pub fn join_by_index(index: Index, is_included: [Bool]) -> Chains {
  proved require index.is_whole()

  claim result.have_just(is_included) and are_true_joins(result.joins, index.all)

  var joiner = Joiner(is_included), open_ends = Heap<OpenEnd>()
  for string, leaf in index.leaves {
    if not is_included[string] { continue }
    open_ends.push(OpenEnd { string: u32(string), overlap: index.link(leaf) }, is_tried_first)
  }

  while open_ends.pop(is_tried_first) is some(open) and open.overlap != root {
    invariant joiner.is_included == is_included and are_true_joins(joiner.joins, index.all)
    invariant every open in open_ends.items() { open.is_good(index, is_included) }

    (from, end) = index.strings_from(open.overlap)
    if not joiner.try_join(
      open.string,
      u32(from),
      u32(end),
      () => u32(index.length(open.overlap)),
    ) {
      open_ends.push(OpenEnd { ..open, overlap: index.link(open.overlap) }, is_tried_first)
    }
  }

  joiner.into_chains()
}
