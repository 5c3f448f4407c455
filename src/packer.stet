// Packs byte strings into one, by the greedy approach to the shortest common superstring.

import ./index { Index }
import ./joins

// The index numbers its nodes in 32 bits, and needs one for each byte and one more.
pub const max_total_size = 0xffff_fffe

pub data Packing {
  data: List<u8>,
  starts: List<Int>,  // Where each asset begins in the data.
}

pub fn pack(assets: [[u8]]) -> Packing {
  require assets.sum(asset => asset.size) <= max_total_size

  tested claim result.data.size <= assets.sum(asset => asset.size)
  tested claim result.starts.size == assets.size
  tested claim every i, asset in assets { result.data[result.starts[i]..].starts_with(asset) }

  (strings, string_of) = drop_prefixes(assets)
  Packing { data, starts } = take pack_strings(strings)
  Packing { data, starts: string_of.map(found => if found is some(i) { starts[i] } else { 0 }) }
}

// Sorts the assets, and drops each one that another begins with, which includes duplicates. Also
// returns which of the remaining strings begins with each asset, or none for an empty asset.
fn drop_prefixes(assets: [[u8]]) -> (List<[u8]>, List<Int?>) {
  order = assets.sorted_indexes((a, b) => a.less(b))
  var strings = List<[u8]>(), string_of = List<Int?>.filled(assets.size, none)
  for rank, i in order {
    if assets[i].is_empty() { continue }

    // If any asset begins with this one, the next in sorted order does.
    string_of[i] = strings.size
    is_prefix = order.get(rank + 1) is some(next) and assets[next].starts_with(assets[i])
    if not is_prefix { strings.push(assets[i]) }
  }

  (strings, string_of)
}

fn pack_strings(strings: [[u8]]) -> Packing {
  index = Index(strings)
  hosts = index.find_hosts()
  chains = joins.join_greedily(index, hosts.map(host => host is none))

  var data = List<u8>(), starts = List.filled(strings.size, 0)
  for first in chains.firsts {
    var step: joins.Join? = joins.Join { next: first, overlap: 0 }
    while step is some(join) {
      starts[join.next] = data.size - join.overlap
      data.extend(strings[join.next][join.overlap..])
      step = chains.joins[join.next]
    }
  }

  // A host may be inside another in turn. It's longer than its guest, so it's placed first.
  for guest in strings.sorted_indexes((a, b) => a.size > b.size) {
    if hosts[guest] is some(place) { starts[guest] = starts[place.host] + place.offset }
  }

  Packing { data, starts }
}
