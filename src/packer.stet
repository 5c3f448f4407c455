// Packs byte strings into one, by the greedy approach to the shortest common superstring.

import ./byte_strings { ByteStrings }
import ./index { Index }
import ./joins
import ./strings { Strings }

pub data Packing {
  data: List<u8>,
  starts: List<Int>,  // Where each asset begins in the data.
}

pub fn pack(assets: ByteStrings) -> Packing {
  tested claim result.data.size <= assets.bytes.size
  tested claim result.starts.size == assets.count()
  tested claim every i in 0..assets.count() {
    result.data[result.starts[i]..].starts_with(assets.at(i))
  }

  sorted = Strings(assets)
  Packing { data, starts } = take pack_strings(sorted.slices())
  Packing {
    data,
    starts: List.filled_by(assets.count(), i => {
      if assets.at(i).is_empty() { 0 } else { starts[sorted.string_of[i]] }
    }),
  }
}

fn pack_strings(strings: [[u8]]) -> Packing {
  index = Index(strings)
  hosts = index.find_hosts()
  chains = joins.join_greedily(index, hosts.map(host => host is none))

  var data = List<u8>(), starts = List.filled(strings.size, 0)
  for first in chains.firsts {
    var step: joins.Join? = joins.Join { next: first, overlap: 0 }
    while step is some(join) {
      starts[join.next] = data.size - join.overlap
      data.extend(strings[join.next][join.overlap..])
      step = chains.joins[join.next]
    }
  }

  // A host may be inside another in turn. It's longer than its guest, so it's placed first.
  for guest in strings.sorted_indexes((a, b) => a.size > b.size) {
    if hosts[guest] is some(place) { starts[guest] = starts[place.host] + place.offset }
  }

  Packing { data, starts }
}
