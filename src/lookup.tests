import ./samples

fn expect_plain_ranges(assets: [List<u8>], level: Level, queries: [List<u8>]) {
  all = samples.byte_strings_of(assets)
  strings = Strings(all)
  width = width_of(level)
  lookup = Lookup(strings, level, string => string % 7 != 6 and strings.at(string).size >= width)
  members = lookup.members.map(member => strings.at(member.string))
  var budget = Budget { left: 1 << 40 }
  for query in queries.filter(query => query.size >= width) {
    agree = members.map(member => member.starts_with(query) or query.starts_with(member))
    match lookup.find_all(hash_of(query[..width]), query, edit budget) {
      some((first, last)) => expect agree.find(true) == first and agree.find_last(true) == last
      none => expect not agree.has(true)
    }
  }
}

test "a lookup finds all the members that agree, and no others" {
  assets = samples.cuts(each(0..4), 60)
  expect_plain_ranges(assets[..40], each(0..level_count), assets)
}

test "windows that have the same hash are told apart" {
  // The Thue-Morse sequence and its opposite have the same hash, whatever the base is.
  morse = List.filled_by(256, i => u8(u32(i).count_ones() % 2))
  opposite = morse.map(bit => 1 - bit)
  expect hash_of(morse) == hash_of(opposite)

  between = [u8(0), 2].repeat(128)
  expect_plain_ranges([morse, between, opposite], 8, [morse, between, opposite])
  expect_plain_ranges([morse], 8, [opposite])
  expect_plain_ranges([morse, between], 8, [opposite])
}

test "members that crowd into a few slots are still found" {
  pairs = List.filled_by(1 << 13, i => [u8(i >> 8), u8(i & 255)].list())
  crowded = pairs.filter(pair => hash_of(pair) >> 26 == 0)
  expect crowded.size > 2 * max_probes
  expect_plain_ranges(crowded, 1, crowded)
}
