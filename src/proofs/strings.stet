part of strings

// The sizes of the first so many assets.
spec fn sizes_of(assets: ByteStrings, count: Int) -> [Int] {
  require 0 <= count <= assets.count()

  claim result.size == count and result.sum() == assets.start(count)
  claim every i in 0..count { result[i] == assets.at(i).size }

  if count == 0 { [] } else { sizes_of(assets, count - 1) + [assets.at(count - 1).size] }
}

// Whatever agrees with two strings also agrees with those between them.
pub proof fn agree_between(strings: Strings, first: Int, last: Int, query: [u8]) {
  spec all = strings.all

  require 0 <= first < all.size, 0 <= last < all.size
  require agree(all[first], query), agree(all[last], query)

  claim every between in first..last + 1 { agree(all[between], query) }

  if first < last {
    common = common_size(strings, first, last)
    prove query.size <= common
  }
}

// How many bytes two strings begin alike with. Those between them have these bytes too.
spec fn common_size(strings: Strings, first: Int, last: Int) -> Int {
  require 0 <= first < last < strings.all.size

  claim parts_at(strings.all[first], strings.all[last], result)
  claim every between in first..last {
    begin_alike(strings.all[first], strings.all[between], result)
  }

  shared = Int(strings.shared[last])
  if first + 1 == last { shared } else { min(common_size(strings, first, last - 1), shared) }
}
