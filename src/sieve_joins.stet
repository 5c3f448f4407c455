// The sieve's way to join strings into chains, longest overlap first. It works from the marks.
//
// It goes down a level at a time, and looks up only the beginnings that are still free. The last
// string of each chain *offers* its longest overlap with one of those. The offers of one size are
// settled in order, and the strings that lose look for their next offers together, on all cores.

import parallel
import ./joins { Chains, Joiner, are_true_joins, overlaps_by }
import ./lookup {
  Budget, Level, Lookup, OverBudget, hash_of, level_count, prefetch_distance, width_of,
}
import ./strings { Strings, agree_between }

// The string ends with `size` bytes that the strings in `from..end` begin with.
type Offer { string: u32, size: u32, from: u32 = 0, end: u32 = 0 }

spec fn Offer.is_true(self, strings: [List<u8>]) -> Bool {
  every next in Int(@from)..Int(@end) { overlaps_by(@size, @string, next, strings) }
}

spec fn are_good(offers: [Offer], strings: [List<u8>], is_included: [Bool]) -> Bool {
  every offer in offers {
    offer.string < is_included.size and is_included[offer.string] and offer.is_true(strings)
  }
}

// What's needed to find the offers of one level.
type Search { strings: read Strings, marks: [u64], level: Level, beginnings: Lookup }
  claim @beginnings.all == @strings.all

const strings_per_part = 128
const max_parts = 32
const cost_of_round = 200

// Joins the given strings, none of which may be inside another.
pub fn join_by_sieve(
  strings: Strings,
  marks: [u64],
  is_included: [Bool],
  edit budget: Budget,
) -> Chains fails OverBudget {
  claim if succeeds {
    result.have_just(is_included) and are_true_joins(result.joins, strings.all)
  }

  var joiner = Joiner(is_included), is_open = copy is_included
  for level in reverse 0..level_count {
    width = width_of(level)
    too_long = if level == level_count - 1 { u32.max_value() } else { u32(2 * width) }
    var seeking = List<Offer>()
    for string, extent in strings.extents {
      if is_open[string] and extent.size > width {
        seeking.push(Offer { string: u32(string), size: min(extent.size, too_long) })
      }
    }

    if seeking.is_empty() { continue }
    beginnings = Lookup(strings, level, string => {
      joiner.begins_chain(string) and strings.extents[string].size > width
    })

    search = Search { strings, marks, level, beginnings }
    var waiting = Map<u32, List<Offer>>(), sizes = Heap<u32>()
    loop {
      invariant every string in 0..is_open.size {
        if is_open[string] { is_included[string] }
      }

      invariant are_good(seeking, strings.all, is_included)
      invariant every _, offers in waiting { are_good(offers, strings.all, is_included) }

      search.renew(edit seeking, edit budget)
      for offer in seeking {
        if offer.size == 0 { continue }
        edit same_size = waiting.get_or_insert(offer.size, [])
        if same_size.is_empty() { sizes.push(offer.size, is_longer) }
        same_size.push(offer)
      }

      size = sizes.pop(is_longer) else break
      seeking = waiting.swap_remove(size) else panic("each size has its offers")
      settle(strings, edit seeking, edit joiner, edit is_open)
    }
  }

  joiner.into_chains()
}

// Makes what joins it can from offers of one size, and leaves the offers that lose.
fn settle(strings: Strings, edit offers: List<Offer>, edit joiner: Joiner, edit is_open: [Bool]) {
  spec all = strings.all
  proved require are_good(offers, all, joiner.is_included) and are_true_joins(joiner.joins, all)

  claim joiner.is_included == old joiner.is_included
  claim are_good(offers, all, joiner.is_included) and are_true_joins(joiner.joins, all)
  claim every string in 0..is_open.size {
    if is_open[string] and not (old is_open)[string] {
      string < joiner.is_included.size and joiner.is_included[string]
    }
  }

  // The overlap whose bytes sort last goes first, and then the string whose bytes sort first.
  offers.sort_by_int(offer => offer.string - offer.from * strings.count())
  offers.retain(offer => {
    is_joined = joiner.try_join(offer.string, offer.from, offer.end, () => offer.size)
    is_open[offer.string] = not is_joined
    not is_joined
  })
}

fn is_longer(a: u32, b: u32) -> Bool { a > b }

// Replaces each offer by its string's next shorter one in this level, or else by one of size 0.
fn Search.renew(self, edit offers: [Offer], edit budget: Budget) fails OverBudget {
  claim if succeeds { @are_renewed(offers, old offers) }

  parts = (offers.size / strings_per_part).clamp(1, max_parts)
  share = budget.share(parts)
  bounds = List.filled_by(parts + 1, part => part * offers.size / parts)
  costs = parallel.map_parts(edit offers, bounds, (_, edit part) => @renew_part(edit part, share))

  if costs.any(cost => cost > share.left) { fail OverBudget {} }
  budget.spend(cost_of_round + costs.sum())
}

spec fn Search.are_renewed(self, offers: [Offer], lost: [Offer]) -> Bool {
  offers.size == lost.size and every i, offer in offers {
    offer.string == lost[i].string and (offer == lost[i] or offer.is_true(@strings.all))
  }
}

// Returns what it cost. If that's more than the budget, it has stopped there, unfinished.
fn Search.renew_part(self, edit offers: [Offer], budget: Budget) -> Int {
  claim @are_renewed(offers, old offers)

  var own = copy budget
  for i in 0..offers.size {
    if offers.get(i + prefetch_distance) is some(ahead) { @prefetch(ahead) }
    next = @next_offer(offers[i], edit own) catch OverBudget(_) { break }
    offers[i] = next else Offer { string: offers[i].string, size: 0 }
  }

  budget.left - own.left
}

inline fn Search.prefetch(self, lost: Offer) {
  extent = @strings.extents[lost.string]
  end = Int(extent.start) + extent.size
  @marks.prefetch((end - lost.size) >> 6)
  if @level < 6 {
    lookup.prefetch_window(@strings.assets.bytes, end - lost.size, lost.size)
  }
}

inline fn Search.next_offer(self, lost: Offer, edit budget: Budget) -> Offer? {
  claim if succeeds and result is some(offer) {
    offer.string == lost.string and offer.is_true(@strings.all)
  }

  text = @strings.assets.bytes[..]
  extent = @strings.extents[lost.string]
  end = Int(extent.start) + extent.size
  width = width_of(@level)
  var at = end - min(lost.size, extent.size) + 1
  while at <= end - width {
    invariant at > extent.start

    marked = @marks[at >> 6] >> (at & 63)
    at += if marked == 0 { 64 - (at & 63) } else { marked.trailing_zeros() }
    if marked == 0 or at > end - width { continue }

    ending = text[at..end]
    budget.spend(8 + width / 16)
    if @beginnings.find_all(hash_of(ending[..width]), ending, edit budget) is some((first, last)) {
      (from, to) = (@beginnings.members[first].string, @beginnings.members[last].string)
      proof agree_between(@strings, from, to, ending)
      return Offer { string: lost.string, size: u32(ending.size), from, end: to + 1 }
    }

    at += 1
  }

  none
}
