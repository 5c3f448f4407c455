// Sorts strings as plain numbers, a few bytes at a time, which vector instructions do quickly.

import parallel
import sorted/numbers
import ./byte_strings { ByteStrings }

// From its highest bit down, a *key* has
// `width` bytes of a string, three bits for how many of those there are, and the string's number.
type Keys {
  strings: read ByteStrings,
  number_bits: Int where 0 <= it <= 32,
  width: Int where 3 <= it <= 7,
}

// Bytes that a whole group shares are passed over, but finding them may be wasted work.
const max_skip = 64

// Returns the numbers of the strings, in rising order of their bytes.
pub fn sorted_order(strings: ByteStrings) -> List<u32> {
  number_bits = u32(strings.count()).bit_width()
  keys = Keys { strings, number_bits, width: (61 - number_bits) / 8 }
  var items = parallel.filled_by(strings.count(), string => keys.key(u32(string), 0))
  numbers.sort_u64s(edit items)

  var bounds: List<Int> = [0]
  keys.each_tie(items, (from, to) => bounds.extend([from, to]))
  parallel.parts(edit items, bounds, (part, edit ties) => {
    if part % 2 == 1 { keys.break_ties(edit ties) }
  })

  items.map(item => keys.string(item))
}

inline fn Keys.key(self, string: u32, depth: Int) -> u64 {
  rest = @strings.at(string)[depth..]
  bytes = rest.load_le64_padded().swap_bytes() >> (64 - 8 * @width)
  (((bytes << 3) | u64(min(rest.size, @width))) << @number_bits) | string
}

inline fn Keys.string(self, key: u64) -> u32 { u32(key & ((u64(1) << @number_bits) - 1)) }

// Visits each range of sorted keys that have the same bytes, and whose strings may have more.
inline fn Keys.each_tie(self, items: [u64], visit: fn(Int, Int)) {
  var from = 0
  while from < items.size {
    bytes = items[from] >> @number_bits
    var to = from + 1
    while to < items.size and items[to] >> @number_bits == bytes { to += 1 }
    if to - from > 1 and bytes & 7 == u64(@width) { visit(from, to) }
    from = to
  }
}

// Sorts strings whose first keys have the same bytes.
fn Keys.break_ties(self, edit items: [u64]) {
  var pending: List<(Int, Int, Int)> = [(0, items.size, @width)]
  while pending.pop() is some((from, to, known)) {
    edit group = items[from..to]
    var common = @strings.at(@string(group[0]))[known..].first_items(max_skip)
    for item in group[1..] { @strings.at(@string(item)).prefetch(known) }
    for item in group[1..] {
      common = common.common_prefix(@strings.at(@string(item))[known..])
    }

    depth = known + common.size
    for edit item in group { item = @key(@string(item), depth) }
    numbers.sort_u64s(edit group)
    @each_tie(group, (first, end) => pending.push((from + first, from + end, depth + @width)))
  }
}
