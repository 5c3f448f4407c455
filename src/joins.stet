// Keeps track of the chains that strings are joined into. Which join comes next is decided by
// sieve_joins.stet or index_joins.stet, which both use this.
//
// No string is inside another, so two chains overlap just as much as the last string of one does
// with the first of the other. Only those ends need to be tracked, and no bytes are moved.

part proofs/joins

import ./strings { agree }

// The string that comes next in a chain, and how many of its bytes are already there.
pub data Join { next: u32, overlap: u32 }

// The left string's last bytes agree with the next string.
pub spec fn overlaps_by(size: Int, left: Int, next: Int, strings: [List<u8>]) -> Bool {
  0 <= left < strings.size
    and 0 <= next < strings.size
    and 0 <= size <= strings[left].size
    and agree(strings[next], strings[left][strings[left].size - size..])
}

pub spec fn are_true_joins(joins: [Join?], strings: [List<u8>]) -> Bool {
  every string, step in joins {
    if step is some(join) { overlaps_by(join.overlap, string, join.next, strings) }
  }
}

pub data Chains {
  firsts: List<u32>,   // The first string of each chain, in rising order.
  joins: List<Join?>,  // What follows each string.
  spots: ProofOnly<List<Spot>>,
}

// Following the joins from the firsts comes to each included string just once, and to no other.
pub spec fn Chains.have_just(self, is_included: [Bool]) -> Bool {
  are_chained(@joins, @spots, is_included)
    and (every j in 0..@firsts.size {
      every i in 0..j { @firsts[i] < @firsts[j] }
    })
    and (every first in @firsts { first < @spots.size and is_first(first, @spots, is_included) })
    and every string in 0..@spots.size {
      if is_first(string, @spots, is_included) {
        any first in @firsts { first == string }
      }
    }
}

// The chains so far.
pub type Joiner {
  // The strings that still begin a chain, as a union-find. A string that doesn't points further on.
  skip_to: List<u32>,
  other_end: List<u32>,  // For the string at either end of a chain, the one at the other end.
  pub readonly joins: List<Join?>,
  pub readonly is_included: ProofOnly<List<Bool>>,
  spots: ProofOnly<List<Spot>>,
}
  claim are_chained(@joins, @spots, @is_included)
  claim @skip_to.size == @joins.size + 1 and @other_end.size == @joins.size
  claim every string, next in @skip_to { next >= string }
  claim every string in 0..@joins.size {
    (@skip_to[string] == string) == is_first(string, @spots, @is_included)
  }
  claim every string, spot in @spots {
    if @joins[string] is none { @other_end[string] == spot.first }
  }
  claim every string, spot in @spots {
    last = @other_end[string]
    if spot.rank == 0 {
      last < @joins.size and @joins[last] is none and @spots[last].first == string
    }
  }

// Makes a chain of each string that's included. None of those may be inside another.
pub fn Joiner.new(is_included: [Bool]) -> Joiner {
  claim result.is_included == is_included and every join in result.joins { join is none }

  count = is_included.size
  Joiner {
    skip_to: List.filled_by(count + 1, at => u32(at + Int(at < count and not is_included[at]))),
    other_end: List.filled_by(count, string => u32(string)),
    joins: List.filled(count, none),
    is_included: proof_only(is_included),
    spots: proof_only(range_list(0, count).map(string => Spot { first: string, rank: 0 })),
  }
}

pub inline fn Joiner.begins_chain(self, string: Int) -> Bool { @skip_to[string] == string }

// Returns the first beginning at or after `from`, or the number of strings if there's none.
inline fn first_from(edit skip_to: [u32], from: u32) -> u32 {
  proved require every string, next in skip_to { next >= string }

  claim skip_to.size == old skip_to.size and from <= result < skip_to.size
  claim skip_to[result] == result
  claim every string, next in skip_to {
    next >= string and (next == string) == ((old skip_to)[string] == string)
  }

  var at = from
  while skip_to[at] != at {
    skip_to[at] = skip_to[skip_to[at]]
    at = skip_to[at]
  }

  at
}

// Joins the chain that ends with `string` to the first other chain that begins with one of the
// strings in `from..end`. Returns false if there's none.
pub inline fn Joiner.try_join(
  edit self,
  string: u32,
  from: u32,
  end: u32,
  overlap: fn() -> u32,
) -> Bool {
  require @joins[string] is none
  proved require @is_included[string]

  claim @is_included == old @is_included
  claim every other, join in @joins {
    if result and other == string {
      join is some(made) and from <= made.next < end and made.overlap == overlap()
    } else {
      join == (old @joins)[other]
    }
  }

  var next = first_from(edit @skip_to, from)
  if next >= end { return false }
  own_first = @other_end[string]
  if next == own_first { next = first_from(edit @skip_to, next + 1) }  // That would close a ring.
  if next >= end { return false }

  @joins[string] = Join { next, overlap: overlap() }
  @skip_to[next] = next + 1
  last = @other_end[next]
  @other_end[own_first] = last
  @other_end[last] = own_first
  @spots = proof_only(moved_behind(@spots, next, @spots[string]))
  true
}

pub fn Joiner.into_chains(take self) -> Chains {
  claim result.have_just(old @is_included) and result.joins == old @joins

  var firsts = List<u32>()
  for string in 0..@joins.size {
    invariant every first in firsts { first < string and @begins_chain(first) }

    if @begins_chain(string) { firsts.push(u32(string)) }
  }

  Chains { firsts, spots: @spots, joins: take @joins }
}
