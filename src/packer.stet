// Packs byte strings into one, by the greedy approach to the shortest common superstring.

import ./byte_strings { ByteStrings }
import ./index { Index, Inside }
import ./joins { Chains, Join }
import ./lookup { Budget, OverBudget }
import ./overlaps
import ./packed_data { PackedData }
import ./sieve
import ./strings { Strings }

pub data Packing {
  data: PackedData,
  starts: List<u32>,  // Where each asset begins in the data.
}

pub fn pack(assets: ByteStrings) -> Packing {
  tested claim result.data.size() <= assets.bytes.size
  tested claim result.starts.size == assets.count()
  tested claim every i in 0..assets.count() { result.data.has_at(result.starts[i], assets.at(i)) }

  strings = Strings(assets)
  max_cost = max(assets.bytes.size * budget_per_byte, min_budget)
  lay_out(strings, arrange_by_sieve(strings, max_cost) catch OverBudget(_) {
    arrange_by_index(strings)
  })
}

// The sieve usually takes a small part of the index's time and memory, but long repeats can make it
// quadratic. So it gives way to the index once it has taken about as long as that would.
const budget_per_byte = 32
const min_budget = 1_000_000

// Each string is inside another, or else in a chain.
type Arrangement { hosts: List<Inside?>, chains: Chains }

fn arrange_by_sieve(strings: Strings, max_cost: Int) -> Arrangement fails OverBudget {
  var budget = Budget { left: max_cost }
  sieve.Sifted { hosts, marks } = take sieve.sift(strings, edit budget)
  chains = overlaps.join_greedily(strings, marks, hosts.map(host => host is none), edit budget)
  Arrangement { hosts, chains }
}

fn arrange_by_index(strings: Strings) -> Arrangement {
  index = Index(strings.slices())
  hosts = index.find_hosts()
  chains = joins.join_greedily(index, hosts.map(host => host is none))
  Arrangement { hosts, chains }
}

fn lay_out(strings: Strings, arrangement: Arrangement) -> Packing {
  from strings

  assets = strings.assets
  var data = PackedData(assets.bytes, strings.count())
  var starts = List.filled(strings.count(), u32(0))
  for first in arrangement.chains.firsts {
    var step: Join? = Join { next: first, overlap: 0 }
    while step is some(join) {
      extent = strings.extents[join.next]
      starts[join.next] = data.size() - join.overlap
      if extent.start + extent.size > assets.bytes.size { panic("a string is part of the assets") }
      data.add(extent.start + join.overlap, extent.size - join.overlap)
      step = arrangement.chains.joins[join.next]
    }
  }

  // A host may be inside another in turn. It's longer than its guest, so it's placed first.
  var guests = List<(Int, Inside)>()
  for guest, host in arrangement.hosts {
    if host is some(place) { guests.push((guest, place)) }
  }

  guests.sort_by_int(((guest, _)) => -Int(strings.extents[guest].size))
  for (guest, place) in guests { starts[guest] = starts[place.host] + place.offset }

  Packing {
    data,
    starts: List.filled_by(assets.count(), asset => {
      if assets.at(asset).is_empty() { u32(0) } else { starts[strings.string_of[asset]] }
    }),
  }
}
