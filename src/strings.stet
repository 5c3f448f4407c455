// Sorts the assets by their bytes, and drops each one that another begins with, which includes
// duplicates and empty ones. The rest of the packer knows the remaining *strings* by their numbers.

part proofs/strings

import ./byte_strings { ByteStrings }
import ./sorting { begin_alike, parts_at }

// A stretch of the assets' bytes.
pub data Extent { start: u32, size: u32 }

pub inline fn Extent.of(self, text: [u8]) -> [u8] {
  from text

  text[@start..Int(@start) + @size]
}

pub spec fn Extent.holds(self, text: [u8], string: [u8]) -> Bool {
  @size == string.size and appears_at(text, string, @start)
}

// Two strings *agree* if one begins with the other.
pub spec fn agree(a: [u8], b: [u8]) -> Bool { begin_alike(a, b, min(a.size, b.size)) }

pub type Strings {
  pub readonly assets: read ByteStrings,
  pub readonly extents: List<Extent>,  // In rising order of their bytes.
  pub readonly shared: List<u32>,  // How many bytes each begins with, like the one before it.
  pub readonly string_of: List<u32>,  // The string that begins with each asset, unless it's empty.
  pub readonly all: ProofOnly<List<List<u8>>>,  // The bytes of each.
}
  claim @extents.size == @all.size == @shared.size and @string_of.size == @assets.count()
  claim every i in 0..@all.size {
    @all[i].size > 0 and @extents[i].holds(@assets.bytes, @all[i])
  }
  claim every i in 1..@all.size { parts_at(@all[i - 1], @all[i], @shared[i]) }
  claim @all.sum(string => string.size) <= @assets.bytes.size
  claim every asset in 0..@assets.count() { begins(@assets.at(asset), @all, @string_of[asset]) }

// The asset is empty, or else this string begins with it.
pub spec fn begins(asset: [u8], all: [List<u8>], string: Int) -> Bool {
  asset.size == 0 or (0 <= string < all.size and begin_alike(asset, all[string], asset.size))
}

pub inline fn Strings.count(self) -> Int { @extents.size }

pub inline fn Strings.at(self, string: Int) -> [u8] { @extents[string].of(@assets.bytes) }

pub fn Strings.slices(self) -> List<[u8]> {
  claim result.size == @all.size and every i in 0..@all.size { result[i] == @all[i] }

  List.filled_by(@count(), string => @at(string))
}

// Whether the asset is the one that its string was taken from.
pub inline fn Strings.is_source(self, asset: Int) -> Bool {
  start = @assets.start(asset)
  start < @assets.ends[asset] and @extents[@string_of[asset]].start == start
}

pub fn Strings.new(assets: ByteStrings) -> Strings {
  claim identical(result.assets, assets)

  sorted = sorting.sort(assets)
  proof sorting.has_each_once(sorted, assets)
  (order, shared_with_next) = (sorted.order, sorted.shared_with_next)

  var extents = List<Extent>(), shared = List<u32>(), string_of = List.filled(order.size, u32(0))
  extents.reserve_exact(order.size)
  shared.reserve_exact(order.size)
  var shared_with_last = u32(0)
  spec var all = List<List<u8>>()
  spec var room = sizes_of(assets, assets.count())  // What's left for the assets that aren't done.
  for rank, asset in order {
    invariant extents.size == all.size == shared.size
      and all.size <= rank
      and string_of.size == order.size
    invariant every i in 1..all.size { parts_at(all[i - 1], all[i], shared[i]) }
    invariant if rank < order.size and all.size > 0 {
      parts_at(all[all.size - 1], assets.at(order[rank]), shared_with_last)
    }

    invariant room.size == order.size and every size in room { size >= 0 }
    invariant every later in rank..order.size { room[order[later]] == assets.at(order[later]).size }
    invariant all.sum(string => string.size) + room.sum() <= assets.bytes.size

    // An asset whose string is still to come is waiting, and the next asset begins with it.
    invariant every done in 0..rank {
      bytes = assets.at(order[done])
      begins(bytes, all, string_of[order[done]])
        or (string_of[order[done]] == all.size
          and rank < order.size
          and begin_alike(bytes, assets.at(order[rank]), bytes.size))
    }

    string_of[asset] = u32(extents.size)

    // If any asset begins with this one, the next in sorted order does.
    size = u32(assets.at(asset).size)
    if shared_with_next[rank] < size {
      extents.push(Extent { start: assets.start(asset), size })
      shared.push(shared_with_last)
      shared_with_last = size
      spec all = all + [assets.at(asset)]
    }

    shared_with_last = min(shared_with_last, shared_with_next[rank])
    spec room[asset] = 0
  }

  Strings { assets, extents, shared, string_of, all: proof_only(all) }
}
