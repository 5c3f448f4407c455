import ./samples

fn plain_order(strings: [List<u8>]) -> List<u32> {
  strings.sorted_indexes((a, b) => a < b).map(string => u32(string))
}

// `sort` would hide a slip in the quick sort, and only be slower, so that's tested by itself.
fn expect_plain_order(strings: [List<u8>]) {
  all = samples.byte_strings_of(strings)
  expect sorted_order(all) == plain_order(strings)
  expect not compare_neighbors(all, plain_order(strings)).shared_with_next.has(out_of_order)
}

test "the quick sort matches a plain one on any bytes" (strings: List<List<u8>>) {
  expect_plain_order(strings)
}

test "the same, where strings begin alike or are equal, and zeros look like a key's padding" {
  expect_plain_order(samples.zero_runs(each(0..20)))
}

test "a wrong order is put right" {
  all = ByteStrings.of(["ab".bytes, "a".bytes, "ab".bytes, "b".bytes])
  guesses: List<List<u32>> = [
    [],
    [1, 0, 2],
    [1, 0, 2, 4],
    [1, 0, 0, 3],
    [1, 2, 0, 3],
    [0, 1, 2, 3],
    [1, 0, 3, 2],
  ]
  for guess in guesses {
    sorted = settle(all, copy guess)
    expect sorted.order == [1, 0, 2, 3] and sorted.shared_with_next == [1, 2, 0, 0]
  }
}
