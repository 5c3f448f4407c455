part of sorting

spec fn is_less(strings: ByteStrings, a: Int, b: Int) -> Bool {
  require 0 <= a < strings.count(), 0 <= b < strings.count()

  strings.at(a) < strings.at(b) or (strings.at(a) == strings.at(b) and a < b)
}

spec fn is_rising(strings: ByteStrings, order: [u32]) -> Bool {
  require every string in order { string < strings.count() }

  every rank in 1..order.size { is_less(strings, order[rank - 1], order[rank]) }
}

// A string is never before itself, so none comes twice, and then there's no room to leave one out.
pub proof fn has_each_once(sorted: Sorted, strings: ByteStrings) {
  require sorted.is_of(strings)

  claim sorted.order.all_distinct(string => Int(string))
  claim every string in 0..strings.count() {
    any each in sorted.order { each == string }
  }

  prove every j in 0..sorted.order.size {
    every i in 0..j { sorted.order[i] != sorted.order[j] }
  } by {
    earlier_is_less(sorted, strings, j)
  }

  pigeonhole_in_range(sorted.order, string => Int(string), 0, strings.count())
}

proof fn earlier_is_less(sorted: Sorted, strings: ByteStrings, j: Int) {
  require sorted.is_of(strings), 0 <= j < sorted.order.size

  claim every i in 0..j { is_less(strings, sorted.order[i], sorted.order[j]) }

  if j > 0 {
    earlier_is_less(sorted, strings, j - 1)
    (a, b) = (sorted.order[j - 1], sorted.order[j])
    less_past(strings.at(a), strings.at(b), sorted.shared_with_next[j - 1])
  }
}
