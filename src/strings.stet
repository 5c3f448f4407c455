// Sorts the assets by their bytes, and drops each one that another begins with, which includes
// duplicates and empty ones. The rest of the packer knows the remaining *strings* by their numbers.

import ./byte_strings { ByteStrings }
import ./sorting

// A stretch of the assets' bytes.
pub data Extent { start: u32, size: u32 }

pub inline fn Extent.of(self, text: [u8]) -> [u8] {
  from text

  text[@start..Int(@start) + @size]
}

pub type Strings {
  pub readonly assets: read ByteStrings,
  pub readonly extents: List<Extent>,  // In rising order of their bytes.
  pub readonly shared: List<u32>,      // How many bytes each begins with, like the one before it.
  pub readonly string_of: List<u32>,   // The string that begins with each asset, unless it's empty.
}

pub inline fn Strings.count(self) -> Int { @extents.size }

pub inline fn Strings.at(self, string: Int) -> [u8] { @extents[string].of(@assets.bytes) }

pub fn Strings.slices(self) -> List<[u8]> { List.filled_by(@count(), string => @at(string)) }

// Whether the asset is the one that its string was taken from.
pub inline fn Strings.is_source(self, asset: Int) -> Bool {
  start = @assets.start(asset)
  start < @assets.ends[asset] and @extents[@string_of[asset]].start == start
}

pub fn Strings.new(assets: ByteStrings) -> Strings {
  sorting.Sorted { order, shared_with_next } = take sorting.sort(assets)
  var extents = List<Extent>(), shared = List<u32>(), string_of = List.filled(order.size, u32(0))
  extents.reserve_exact(order.size)
  shared.reserve_exact(order.size)
  var shared_with_last = u32(0)
  for rank, asset in order {
    string_of[asset] = u32(extents.size)

    // If any asset begins with this one, the next in sorted order does.
    size = u32(assets.at(asset).size)
    if shared_with_next[rank] < size {
      extents.push(Extent { start: assets.start(asset), size })
      shared.push(shared_with_last)
      shared_with_last = size
    }

    shared_with_last = min(shared_with_last, shared_with_next[rank])
  }

  Strings { assets, extents, shared, string_of }
}
