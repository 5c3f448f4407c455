part of sharing

spec fn are_distinct(keys: [u64]) -> Bool {
  every j in 0..keys.size {
    every i in 0..j { keys[i] != keys[j] }
  }
}

spec fn are_rising(keys: [u64]) -> Bool {
  every j in 0..keys.size {
    every i in 0..j { keys[i] < keys[j] }
  }
}

spec fn is_start_key(directory: Directory, key: u64, at_least: Int) -> Bool {
  asset_in(key) < directory.count
    and rank_in(key) == directory.start_of(asset_in(key))
    and directory.size_of(asset_in(key)) >= at_least
}

spec fn size_key(directory: Directory, asset: u32) -> u64 {
  key_of(~u32(directory.size_of(asset)), asset)
}

spec fn is_size_key(directory: Directory, key: u64, start: u32, at_least: Int) -> Bool {
  lies_at(directory, asset_in(key), start, ~rank_in(key)) and ~rank_in(key) >= at_least
}

proof fn member_has_group(groups: Groups, asset: u32) {
  claim if groups.members.has(asset) {
    any g in 0..groups.count() { groups.twins(g).has(asset) }
  }
}
