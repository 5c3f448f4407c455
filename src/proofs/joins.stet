part of joins

// A string's chain, which is known by its first string, and how many strings are before it there.
pub spec data Spot { first: Int, rank: Int }

spec fn is_first(string: Int, spots: [Spot], is_included: [Bool]) -> Bool {
  require 0 <= string < spots.size == is_included.size

  is_included[string] and spots[string].first == string
}

// A string that isn't included counts as a chain by itself.
spec fn are_chained(joins: [Join?], spots: [Spot], is_included: [Bool]) -> Bool {
  joins.size == spots.size == is_included.size
    and (every string, spot in spots {
      0 <= spot.first < spots.size
        and spot.rank >= 0
        and spots[spot.first].first == spot.first
        and spots[spot.first].rank == 0
        and is_included[spot.first] == is_included[string]
    })
    and (every string, spot in spots {
      if joins[string] is some(join) {
        join.next < spots.size
          and spots[join.next].first == spot.first
          and spots[join.next].rank == spot.rank + 1
      }
    })
    and every a in 0..spots.size {
      every b in 0..spots.size {
        if a != b and spots[a].first == spots[b].first {
          spots[a].rank != spots[b].rank and if joins[a] is none { spots[b].rank < spots[a].rank }
        }
      }
    }
}

// The spots once the chain that begins with `first` follows the one that ends at `end`.
spec fn moved_behind(spots: [Spot], first: Int, end: Spot) -> [Spot] {
  spots.map(spot => {
    if spot.first == first {
      Spot { first: end.first, rank: end.rank + 1 + spot.rank }
    } else {
      spot
    }
  })
}
