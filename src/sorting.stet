// Sorts strings as plain numbers, a few bytes at a time, which vector instructions do quickly.

part proofs/sorting

import parallel
import sorted/numbers
import ./byte_strings { ByteStrings }

pub data Sorted {
  order: List<u32>,             // The strings' numbers, in rising order of their bytes.
  shared_with_next: List<u32>,  // How many bytes each begins with, like the next.
}

// It has each of the strings once, and each is before the next.
pub spec fn Sorted.is_of(self, strings: ByteStrings) -> Bool {
  @order.size == strings.count() == @shared_with_next.size
    and (every string in @order { string < strings.count() })
    and (@shared_with_next.last() else 0) == 0
    and every rank in 1..@order.size {
      is_before(strings, @order[rank - 1], @order[rank], @shared_with_next[rank - 1])
    }
}

// The strings begin with just so many of the same bytes. Of equal ones, the lower number is first.
pub spec fn is_before(strings: ByteStrings, a: Int, b: Int, shared: Int) -> Bool {
  require 0 <= a < strings.count(), 0 <= b < strings.count()

  (x, y) = (strings.at(a), strings.at(b))
  begin_alike(x, y, shared)
    and if shared == x.size { shared < y.size or a < b } else { parts_at(x, y, shared) }
}

pub spec fn begin_alike(a: [u8], b: [u8], size: Int) -> Bool {
  0 <= size <= a.size and size <= b.size and every k in 0..size { a[k] == b[k] }
}

// The first byte that differs is at this index, and it's lower in `a`.
pub spec fn parts_at(a: [u8], b: [u8], at: Int) -> Bool {
  begin_alike(a, b, at) and at < a.size and at < b.size and a[at] < b[at]
}

pub fn sort(strings: ByteStrings) -> Sorted {
  claim result.is_of(strings)

  settle(strings, sorted_order(strings))
}

// The quick sort isn't proved. But finding what neighbors share compares them anyway, so its answer
// is confirmed for nothing, and a plain sort stands behind it.
fn settle(strings: ByteStrings, take guess: List<u32>) -> Sorted {
  claim result.is_of(strings)

  if guess.size == strings.count() and guess.all(string => string < strings.count()) {
    sorted = compare_neighbors(strings, guess)
    if not sorted.shared_with_next.has(out_of_order) { return sorted }
  }

  order = strings.slices().sorted_indexes((a, b) => a < b).map(string => u32(string))
  compare_neighbors(strings, order)
}

// No string is as long as this.
const out_of_order = u32.max_value()

fn compare_neighbors(strings: ByteStrings, take order: List<u32>) -> Sorted {
  proved require order.size == strings.count() and every string in order { string < order.size }

  claim result.order == old order
  claim result.shared_with_next.has(out_of_order) or result.is_of(strings)
  claim if is_rising(strings, old order) { result.is_of(strings) }

  shared_with_next = parallel.filled_by(order.size, rank => {
    next = order.get(rank + 1) else return u32(0)
    shared_if_before(strings, order[rank], next)
  })

  Sorted { order, shared_with_next }
}

inline fn shared_if_before(strings: ByteStrings, a: u32, b: u32) -> u32 {
  proved require a < strings.count() and b < strings.count()

  claim result == out_of_order or is_before(strings, a, b, result)
  claim if is_less(strings, a, b) { result != out_of_order }

  (x, y) = (strings.at(a), strings.at(b))
  shared = x.common_prefix(y).size
  proof less_past(x, y, shared)
  is_in_order = if shared == x.size {
    shared < y.size or a < b
  } else {
    shared < y.size and x[shared] < y[shared]
  }

  if is_in_order { u32(shared) } else { out_of_order }
}

// From its highest bit down, a *key* has
// `width` bytes of a string, three bits for how many of those there are, and the string's number.
type Keys {
  strings: read ByteStrings,
  number_bits: Int where 0 <= it <= 32,
  width: Int where 3 <= it <= 7,
}

// Bytes that a whole group shares are passed over, but finding them may be wasted work.
const max_skip = 64

// Returns the numbers of the strings, in rising order of their bytes.
pub fn sorted_order(strings: ByteStrings) -> List<u32> {
  number_bits = u32(strings.count()).bit_width()
  keys = Keys { strings, number_bits, width: (61 - number_bits) / 8 }
  var items = parallel.filled_by(strings.count(), string => keys.key(u32(string), 0))
  numbers.sort_u64s(edit items)

  var bounds: List<Int> = [0]
  keys.each_tie(items, (from, to) => bounds.extend([from, to]))
  parallel.parts(edit items, bounds, (part, edit ties) => {
    if part % 2 == 1 { keys.break_ties(edit ties) }
  })

  items.map(item => keys.string(item))
}

inline fn Keys.key(self, string: u32, depth: Int) -> u64 {
  rest = @strings.at(string)[depth..]
  bytes = rest.load_le64_padded().swap_bytes() >> (64 - 8 * @width)
  (((bytes << 3) | u64(min(rest.size, @width))) << @number_bits) | string
}

inline fn Keys.string(self, key: u64) -> u32 { u32(key & ((u64(1) << @number_bits) - 1)) }

// Visits each range of sorted keys that have the same bytes, and whose strings may have more.
inline fn Keys.each_tie(self, items: [u64], visit: fn(Int, Int)) {
  var from = 0
  while from < items.size {
    bytes = items[from] >> @number_bits
    var to = from + 1
    while to < items.size and items[to] >> @number_bits == bytes { to += 1 }
    if to - from > 1 and bytes & 7 == u64(@width) { visit(from, to) }
    from = to
  }
}

// Sorts strings whose first keys have the same bytes.
fn Keys.break_ties(self, edit items: [u64]) {
  var pending: List<(Int, Int, Int)> = [(0, items.size, @width)]
  while pending.pop() is some((from, to, known)) {
    edit group = items[from..to]
    var common = @strings.at(@string(group[0]))[known..].first_items(max_skip)
    for item in group[1..] { @strings.at(@string(item)).prefetch(known) }
    for item in group[1..] {
      common = common.common_prefix(@strings.at(@string(item))[known..])
    }

    depth = known + common.size
    for edit item in group { item = @key(@string(item), depth) }
    numbers.sort_u64s(edit group)
    @each_tie(group, (first, end) => pending.push((from + first, from + end, depth + @width)))
  }
}
