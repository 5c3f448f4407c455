import ./index { Index }
import ./lookup { OverBudget }
import ./samples

fn expect_plain_sifting(assets: [List<u8>], words_per_block: Int) {
  all = samples.byte_strings_of(assets)
  strings = Strings(all)
  slices = strings.slices()
  var budget = Budget { left: 1 << 40 }
  sifted = sift(strings, edit budget, words_per_block)
  expect sifted.hosts == Index(slices).find_hosts()

  for string, bytes in slices {
    for offset in 1..bytes.size {
      place = strings.extents[string].start + offset
      if (sifted.marks[place / 64] >> (place % 64)) & 1 == 1 { continue }
      expect not slices.any(other => other.starts_with(bytes[offset..]))
    }
  }
}

test "the sieve finds the index's hosts, and marks every overlap" {
  expect_plain_sifting(samples.cuts(each(0..8), 30), each(1, block_words))
}

test "the same, on generated cuts" (seed: u16, count: u8, words: u8) {
  expect_plain_sifting(samples.cuts(seed, count % 40), 1 + words % 4)
}

test "a guest is found wherever in a run it begins" {
  zeros = List.filled(each(1, 3, 4, 5, 9, 70), u8(0))
  host = concat(["h", List.filled(80, u8(0)), "ab"])
  expect_plain_sifting([host, concat([zeros, "a"]), concat([zeros, "\0\0ab"]), zeros + [9]], 1)
  expect_plain_sifting([host, zeros], 1)
}

test "the sieve gives up when its budget is spent" {
  all = samples.byte_strings_of(["dragon".bytes.list(), "rag".bytes.list()])
  var budget = Budget { left: 0 }
  expect sift(Strings(all), edit budget) fails OverBudget {}
}

test "the sieve gives up when one part spends its share, though the whole budget isn't spent" {
  // Only the first part has places where the guest may be.
  host = concat(["h", "ab".bytes.repeat(100), List.filled(20_000, u8(0))])
  all = samples.byte_strings_of([host, "ab".bytes.list()])
  var plenty = Budget { left: 1 << 40 }
  expect sift(Strings(all), edit plenty, 1).hosts[0] is not none

  var budget = Budget { left: 2 * ((1 << 40) - plenty.left) }
  expect sift(Strings(all), edit budget, 1) fails OverBudget {}
}
