// Packs byte strings into one, by the greedy approach to the shortest common superstring.
//
// There are two ways to arrange the strings, which give the same result. Each first finds the
// strings that are inside others (hosts.stet), and then joins the rest into chains (joins.stet).
// - The sieve goes by hashed windows, on all cores: sieve.stet, lookup.stet and sieve_joins.stet.
// - The index is a trie, which takes linear time on any bytes: index.stet and index_joins.stet.

part proofs/packer

import ./byte_strings { ByteStrings }
import ./hosts { Inside, are_true_hosts }
import ./index { Index }
import ./index_joins { join_by_index }
import ./joins { Chains, Join, are_true_joins }
import ./lookup { Budget, OverBudget }
import ./packed_data { PackedData }
import ./sieve
import ./sieve_joins { join_by_sieve }
import ./strings { Strings, agree }

pub data Packing {
  data: PackedData,
  starts: List<u32>,  // Where each asset begins in the data.
}

pub fn pack(assets: ByteStrings) -> Packing {
  claim result.data.size() <= assets.bytes.size
  claim result.starts.size == assets.count()
  claim every i in 0..assets.count() { result.data.has_at(result.starts[i], assets.at(i)) }

  strings = Strings(assets)
  max_cost = max(assets.bytes.size * budget_per_byte, min_budget)
  arrangement = arrange_by_sieve(strings, max_cost) catch OverBudget(_) {
    arrange_by_index(strings)
  }

  (data, starts) = lay_out(strings, arrangement)
  Packing {
    data,
    starts: List.filled_by(assets.count(), asset => {
      if assets.at(asset).is_empty() { u32(0) } else { starts[strings.string_of[asset]] }
    }),
  }
}

// The sieve usually takes a small part of the index's time and memory, but long repeats can make it
// quadratic. So it gives way to the index once it has taken about as long as that would.
const budget_per_byte = 32
const min_budget = 1_000_000

// Each string is inside another, or else in a chain.
type Arrangement { hosts: List<Inside?>, chains: Chains }

spec fn Arrangement.is_true(self, strings: [List<u8>]) -> Bool {
  are_true_hosts(@hosts, strings)
    and are_true_joins(@chains.joins, strings)
    and @chains.have_just(@hosts.map(host => host is none))
}

fn arrange_by_sieve(strings: Strings, max_cost: Int) -> Arrangement fails OverBudget {
  claim if succeeds { result.is_true(strings.all) }

  var budget = Budget { left: max_cost }
  sieve.Sifted { hosts, marks } = take sieve.sift(strings, edit budget)
  chains = join_by_sieve(strings, marks, hosts.map(host => host is none), edit budget)
  Arrangement { hosts, chains }
}

fn arrange_by_index(strings: Strings) -> Arrangement {
  claim result.is_true(strings.all)

  index = Index(strings.slices())
  hosts = index.find_hosts()
  chains = join_by_index(index, hosts.map(host => host is none))
  Arrangement { hosts, chains }
}

// Returns the data, and where each string begins in it.
fn lay_out(strings: Strings, arrangement: Arrangement) -> (PackedData, List<u32>) {
  from strings
  proved require arrangement.is_true(strings.all)

  claim result.0.joined.size <= strings.assets.bytes.size and result.1.size == strings.all.size
  claim every i, start in result.1 { appears_at(result.0.joined, strings.all[i], start) }

  var starts = List.filled(strings.count(), u32(0))
  data = lay_chains(strings, arrangement, edit starts)
  place_guests(strings, arrangement.hosts, data, edit starts)
  (data, starts)
}

fn lay_chains(strings: Strings, arrangement: Arrangement, edit starts: [u32]) -> PackedData {
  from strings
  spec all = strings.all
  proved require arrangement.is_true(all) and starts.size == all.size

  claim result.joined.size <= strings.assets.bytes.size
  claim every i, host in arrangement.hosts {
    if host is none { appears_at(result.joined, all[i], starts[i]) }
  }

  chains = arrangement.chains
  var data = PackedData(strings.assets.bytes, strings.count())
  spec var left = all.map(string => string.size)  // What each string may still add to the data.
  for number, first in chains.firsts {
    // No string adds more than its size, and none is added twice.
    invariant data.joined.size + left.sum() <= strings.assets.bytes.size

    // The chains before this one have been laid.
    invariant every i, spot in chains.spots {
      if arrangement.hosts[i] is none {
        (left[i] == 0) == (number == chains.firsts.size or spot.first < chains.firsts[number])
      }
    }

    var step: Join? = Join { next: first, overlap: 0 }
    while step is some(join) {
      invariant data.assets == strings.assets.bytes and are_laid(all, left, data.joined, starts)
      invariant data.joined.size + left.sum() <= strings.assets.bytes.size
      invariant if step is some(due) {
        due.next < all.size
          and arrangement.hosts[due.next] is none
          and chains.spots[due.next].first == first
          and due.overlap <= data.joined.size
          and agree(all[due.next], data.joined[data.joined.size - due.overlap..])
      }

      invariant every i, spot in chains.spots {
        if arrangement.hosts[i] is none {
          (left[i] == 0)
            == if spot.first == first and step is some(due) {
              spot.rank < chains.spots[due.next].rank
            } else {
              spot.first <= first
            }
        }
      }

      extent = strings.extents[join.next]
      starts[join.next] = data.size() - join.overlap
      data.add(extent.start + join.overlap, extent.size - join.overlap)

      // The data ended with the string's first bytes, so now it ends with all of it.
      prove appears_at(data.joined, all[join.next], data.joined.size - extent.size)
      spec left[join.next] = 0
      step = chains.joins[join.next]
    }
  }

  data
}

// A host may be inside another in turn. It's longer than its guest, so it's placed first.
fn place_guests(strings: Strings, hosts: [Inside?], data: PackedData, edit starts: [u32]) {
  spec all = strings.all
  proved require are_true_hosts(hosts, all) and starts.size == all.size
  proved require every i, host in hosts {
    if host is none { appears_at(data.joined, all[i], starts[i]) }
  }

  claim every i, start in starts { appears_at(data.joined, all[i], start) }

  var guests = List<(Int, Inside)>()
  for guest, host in hosts {
    invariant lists_guests(guests, hosts[..guest])

    if host is some(place) { guests.push((guest, place)) }
  }

  guests.sort_by_int(((guest, _)) => -Int(strings.extents[guest].size))
  for done, (guest, place) in guests {
    // Each string is placed, or still to come. None that's to come is longer than this guest.
    invariant every i, start in starts {
      appears_at(data.joined, all[i], start) or any k in done..guests.size { guests[k].0 == i }
    }

    starts[guest] = starts[place.host] + place.offset
  }
}
