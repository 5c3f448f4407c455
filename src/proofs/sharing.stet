part of sharing

spec fn are_distinct(keys: [u64]) -> Bool {
  every j in 0..keys.size {
    every i in 0..j { keys[i] != keys[j] }
  }
}

spec fn are_rising(keys: [u64]) -> Bool {
  every j in 0..keys.size {
    every i in 0..j { keys[i] < keys[j] }
  }
}

spec fn is_start_key(directory: Directory, key: u64, at_least: Int) -> Bool {
  asset_in(key) < directory.count
    and rank_in(key) == directory.start_of(asset_in(key))
    and directory.size_of(asset_in(key)) >= at_least
}

spec fn size_key(directory: Directory, asset: u32) -> u64 {
  key_of(~u32(directory.size_of(asset)), asset)
}

spec fn is_size_key(directory: Directory, key: u64, start: u32, at_least: Int) -> Bool {
  lies_at(directory, asset_in(key), start, ~rank_in(key)) and ~rank_in(key) >= at_least
}

proof fn sorted_keys_rise(keys: [u64], sorted: [u64]) {
  require are_distinct(keys), is_permutation(sorted, keys)
  require every i in 1..sorted.size { sorted[i - 1] <= sorted[i] }

  claim are_rising(sorted)

  prove are_distinct(sorted)
}

proof fn member_has_group(groups: Groups, asset: u32) {
  claim if groups.members.has(asset) {
    any g in 0..groups.count() { groups.twins(g).has(asset) }
  }

  if groups.members.find(asset) is some(m) {
    after = groups.bounds.find_where(bound => bound > m) else 0
    prove after > 0 and groups.bounds[after - 1] <= m < groups.bounds[after]
    prove groups.twins(after - 1)[m - groups.bounds[after - 1]] == asset
  }
}
