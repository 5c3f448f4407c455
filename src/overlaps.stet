// The greedy step, from the sieve's marks: joins strings into chains, longest overlap first.
//
// It goes down a level at a time, and looks up only the beginnings that are still free. The last
// string of each chain *offers* its longest overlap with one of those. The offers of one size are
// settled in order, and the strings that lose look for their next offers together, on all cores.

import parallel
import ./joins { Chains, Joiner }
import ./lookup {
  Budget, Level, Lookup, OverBudget, hash_of, level_count, prefetch_distance, width_of,
}
import ./strings { Strings }

// The string ends with `size` bytes that the strings in `from..end` begin with.
type Offer { string: u32, size: u32, from: u32 = 0, end: u32 = 0 }

// What's needed to find the offers of one level.
type Search { strings: read Strings, marks: [u64], level: Level, beginnings: Lookup }

const strings_per_part = 128
const max_parts = 32
const cost_of_round = 200

// Joins the given strings, none of which may be inside another.
pub fn join_greedily(
  strings: Strings,
  marks: [u64],
  is_included: [Bool],
  edit budget: Budget,
) -> Chains fails OverBudget {
  var joiner = Joiner(is_included), is_open = copy is_included
  for level in reverse 0..level_count {
    width = width_of(level)
    too_long = if level == level_count - 1 { u32.max_value() } else { u32(2 * width) }
    var seeking = List<Offer>()
    for string, extent in strings.extents {
      if is_open[string] and extent.size > width {
        seeking.push(Offer { string: u32(string), size: min(extent.size, too_long) })
      }
    }

    if seeking.is_empty() { continue }
    beginnings = Lookup(strings, level, string => {
      joiner.begins_chain(string) and strings.extents[string].size > width
    })

    search = Search { strings, marks, level, beginnings }
    var waiting = Map<u32, List<Offer>>(), sizes = Heap<u32>()
    loop {
      search.renew(edit seeking, edit budget)
      for offer in seeking {
        if offer.size == 0 { continue }
        edit same_size = waiting.get_or_insert(offer.size, [])
        if same_size.is_empty() { sizes.push(offer.size, is_longer) }
        same_size.push(offer)
      }

      size = sizes.pop(is_longer) else break
      seeking = waiting.swap_remove(size) else panic("each size has its offers")

      // The overlap whose bytes sort last goes first, and then the string whose bytes sort first.
      seeking.sort_by_int(offer => offer.string - offer.from * strings.count())
      seeking.retain(offer => {
        is_open[offer.string] = not joiner.try_join(offer.string, offer.from, offer.end, () => size)
        is_open[offer.string]
      })
    }
  }

  joiner.into_chains()
}

fn is_longer(a: u32, b: u32) -> Bool { a > b }

// Replaces each offer by its string's next shorter one in this level, or else by one of size 0.
fn Search.renew(self, edit offers: [Offer], edit budget: Budget) fails OverBudget {
  parts = (offers.size / strings_per_part).clamp(1, max_parts)
  share = budget.share(parts)
  bounds = List.filled_by(parts + 1, part => part * offers.size / parts)
  costs = parallel.map_parts(edit offers, bounds, (_, edit part) => {
    var own = copy share
    for i in 0..part.size {
      if part.get(i + prefetch_distance) is some(ahead) { @prefetch(ahead) }
      part[i] = @next_offer(part[i], edit own) else Offer { ..part[i], size: 0 }
    }

    share.left - own.left
  })

  budget.spend(cost_of_round + costs.sum())
}

inline fn Search.prefetch(self, lost: Offer) {
  extent = @strings.extents[lost.string]
  end = Int(extent.start) + extent.size
  @marks.prefetch((end - lost.size) >> 6)
  if @level < 6 {
    lookup.prefetch_window(@strings.assets.bytes, end - lost.size, lost.size)
  }
}

inline fn Search.next_offer(self, lost: Offer, edit budget: Budget) -> Offer? {
  text = @strings.assets.bytes[..]
  extent = @strings.extents[lost.string]
  end = Int(extent.start) + extent.size
  width = width_of(@level)
  var at = end - lost.size + 1
  while at <= end - width {
    marked = @marks[at >> 6] >> (at & 63)
    at += if marked == 0 { 64 - (at & 63) } else { marked.trailing_zeros() }
    if marked == 0 or at > end - width { continue }

    ending = text[at..end]
    budget.spend(8 + width / 16)
    if @beginnings.find_all(hash_of(ending[..width]), ending, edit budget) is some((first, last)) {
      return Offer {
        string: lost.string,
        size: u32(ending.size),
        from: @beginnings.members[first].string,
        end: @beginnings.members[last].string + 1,
      }
    }

    at += 1
  }

  none
}
