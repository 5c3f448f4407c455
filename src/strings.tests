import ./samples

fn expect_plain_strings(assets: [List<u8>]) {
  all = samples.byte_strings_of(assets)
  strings = Strings(all)
  var expected = assets.sorted()
  expected.dedup()
  expected.retain(asset => assets.all(other => other == asset or not other.starts_with(asset)))
  expected.retain(asset => not asset.is_empty())
  expect strings.slices().map(string => copy string) == expected

  for i in 1..expected.size {
    expect strings.shared[i] == expected[i - 1].common_prefix(expected[i]).size
  }

  var sources = 0
  for i, asset in assets {
    if strings.is_source(i) { sources += 1 }
    if asset.is_empty() { continue }
    expect strings.string_of[i] == expected.find_where(string => string.starts_with(asset))
  }

  expect sources == expected.size
}

test "matches a plain sort on any bytes" (assets: List<List<u8>>) { expect_plain_strings(assets) }

test "matches a plain sort where assets begin alike, and zeros look like a key's padding" {
  expect_plain_strings(samples.zero_runs(each(0..20)))
}
