// Sorts the assets by their bytes, and drops each one that another begins with, which includes
// duplicates and empty ones. The rest of the packer knows the remaining *strings* by their numbers.

import parallel
import sorted/numbers
import ./byte_strings { ByteStrings }

// A stretch of the assets' bytes.
pub data Extent { start: u32, size: u32 }

pub inline fn Extent.of(self, text: [u8]) -> [u8] {
  from text

  text[@start..Int(@start) + @size]
}

pub type Strings {
  pub readonly assets: read ByteStrings,
  pub readonly extents: List<Extent>,  // In rising order of their bytes.
  pub readonly shared: List<u32>,      // How many bytes each begins with, like the one before it.
  pub readonly string_of: List<u32>,   // The string that begins with each asset, unless it's empty.
}

pub inline fn Strings.count(self) -> Int { @extents.size }

pub inline fn Strings.at(self, string: Int) -> [u8] { @extents[string].of(@assets.bytes) }

pub fn Strings.slices(self) -> List<[u8]> { List.filled_by(@count(), string => @at(string)) }

// Whether the asset is the one that its string was taken from.
pub inline fn Strings.is_source(self, asset: Int) -> Bool {
  start = @assets.start(asset)
  start < @assets.ends[asset] and @extents[@string_of[asset]].start == start
}

pub fn Strings.new(assets: ByteStrings) -> Strings {
  order = sorted_order(assets)
  shared_with_next = parallel.filled_by(order.size, rank => {
    next = order.get(rank + 1) else return u32(0)
    u32(assets.at(order[rank]).common_prefix(assets.at(next)).size)
  })

  var extents = List<Extent>(), shared = List<u32>(), string_of = List.filled(order.size, u32(0))
  extents.reserve_exact(order.size)
  shared.reserve_exact(order.size)
  var shared_with_last = u32(0)
  for rank, asset in order {
    string_of[asset] = u32(extents.size)

    // If any asset begins with this one, the next in sorted order does.
    size = u32(assets.at(asset).size)
    if shared_with_next[rank] < size {
      extents.push(Extent { start: assets.start(asset), size })
      shared.push(shared_with_last)
      shared_with_last = size
    }

    shared_with_last = min(shared_with_last, shared_with_next[rank])
  }

  Strings { assets, extents, shared, string_of }
}

// The sort works on plain numbers, a few bytes at a time. From its highest bit down, a *key* has
// `width` bytes of an asset, three bits for how many of those there are, and the asset's number.
type Keys {
  assets: read ByteStrings,
  number_bits: Int where 0 <= it <= 32,
  width: Int where 3 <= it <= 7,
}

// Bytes that a whole group shares are passed over, but finding them may be wasted work.
const max_skip = 64

fn sorted_order(assets: ByteStrings) -> List<u32> {
  number_bits = u32(assets.count()).bit_width()
  keys = Keys { assets, number_bits, width: (61 - number_bits) / 8 }
  var items = parallel.filled_by(assets.count(), asset => keys.key(u32(asset), 0))
  numbers.sort_u64s(edit items)

  var bounds: List<Int> = [0]
  keys.each_tie(items, (from, to) => bounds.extend([from, to]))
  parallel.parts(edit items, bounds, (part, edit ties) => {
    if part % 2 == 1 { keys.break_ties(edit ties) }
  })

  items.map(item => keys.asset(item))
}

inline fn Keys.key(self, asset: u32, depth: Int) -> u64 {
  rest = @assets.at(asset)[depth..]
  bytes = rest.load_le64_padded().swap_bytes() >> (64 - 8 * @width)
  (((bytes << 3) | u64(min(rest.size, @width))) << @number_bits) | asset
}

inline fn Keys.asset(self, key: u64) -> u32 { u32(key & ((u64(1) << @number_bits) - 1)) }

// Visits each range of sorted keys that have the same bytes, and whose assets may have more.
inline fn Keys.each_tie(self, items: [u64], visit: fn(Int, Int)) {
  var from = 0
  while from < items.size {
    bytes = items[from] >> @number_bits
    var to = from + 1
    while to < items.size and items[to] >> @number_bits == bytes { to += 1 }
    if to - from > 1 and bytes & 7 == u64(@width) { visit(from, to) }
    from = to
  }
}

// Sorts assets whose first keys have the same bytes.
fn Keys.break_ties(self, edit items: [u64]) {
  var pending: List<(Int, Int, Int)> = [(0, items.size, @width)]
  while pending.pop() is some((from, to, known)) {
    edit group = items[from..to]
    var common = @assets.at(@asset(group[0]))[known..].first_items(max_skip)
    for item in group[1..] { @assets.at(@asset(item)).prefetch(known) }
    for item in group[1..] {
      common = common.common_prefix(@assets.at(@asset(item))[known..])
    }

    depth = known + common.size
    for edit item in group { item = @key(@asset(item), depth) }
    numbers.sort_u64s(edit group)
    @each_tie(group, (first, end) => pending.push((from + first, from + end, depth + @width)))
  }
}
