import random
import ./samples

// The plain version follows SPEC.md word for word: it compares every pair of whole pieces, and
// really joins them. `first` and `last` are the assets at a piece's ends, which break ties.
type Piece { bytes: List<u8>, first: List<u8>, last: List<u8> }

fn plain_overlap(left: [u8], right: [u8]) -> [u8] {
  for size in reverse 1..=min(left.size, right.size) {
    if left.ends_with(right[..size]) { return right[..size] }
  }

  right[..0]
}

// Returns the positions of the two pieces to join next, and the size of their overlap.
fn plain_best_pair(pieces: [Piece]) -> (Int, Int, Int)? {
  var best: (Int, Int, Int)? = none, best_overlap = List<u8>()
  for left in pieces.sorted_indexes((a, b) => a.last < b.last) {
    for right in pieces.sorted_indexes((a, b) => a.first < b.first) {
      if left == right { continue }
      overlap = plain_overlap(pieces[left].bytes, pieces[right].bytes)
      if (overlap.size, overlap) > (best_overlap.size, best_overlap[..]) {
        best = (left, right, overlap.size)
        best_overlap = copy overlap
      }
    }
  }

  best
}

fn plain_pack(assets: [List<u8>]) -> List<u8> {
  var pieces = List<Piece>()
  for asset in assets {
    if assets.any(other => other != asset and other.contains(asset)) { continue }
    pieces.push_unique(Piece { bytes: asset, first: asset, last: asset })
  }

  while plain_best_pair(pieces) is some((left, right, size)) {
    bytes = concat([pieces[left].bytes, pieces[right].bytes[size..]])
    pieces[left] = Piece { bytes, first: pieces[left].first, last: pieces[right].last }
    pieces.remove(right)
  }

  pieces.sorted_by(piece => piece.first).flat_map(piece => piece.bytes)
}

fn expect_plain_packing(assets: [List<u8>]) {
  all = samples.byte_strings_of(assets)
  packing = pack(all)
  data = packing.data.bytes(0, packing.data.size())
  expect data == plain_pack(assets)
  expect data.size <= assets.sum(asset => asset.size)
  for i, asset in assets {
    expect data[packing.starts[i]..packing.starts[i] + asset.size] == asset
  }
}

fn packed_bytes(assets: [[u8]]) -> List<u8> {
  all = ByteStrings.of(assets)
  data = pack(all).data
  data.bytes(0, data.size())
}

fn packed(words: [Str]) -> Text { packed_bytes(words.map(word => word.bytes)).utf8_lossy() }

test "examples worked by hand" {
  expect packed([]) == "" and packed(["", ""]) == ""
  expect packed(["tail", "", "tail"]) == "tail"
  expect packed(["rag", "dragon", "a", "gon", "dr"]) == "dragon"
  expect packed(["gong", "dragon", "ngoma"]) == "dragongoma"
  expect packed(["tune", "map"]) == "maptune"
}

test "greed may miss the shortest arrangement" {
  // "cabababac" would hold all three.
  expect packed(["cabab", "baba", "ababc"]) == "babacababc"
}

type Bit = Int where 0 <= it <= 1

test "matches the plain version on any bytes" (assets: List<List<u8>>) {
  expect_plain_packing(assets)
}

test "matches the plain version where ties are common" (words: List<List<Bit>>) {
  expect_plain_packing(words.map(word => word.map(bit => u8(255 * bit))))
}

test "matches the plain version on every three words of up to four bits" {
  // The highest set bit of a number marks where its word ends.
  words = List
    .filled_by(31, i => i + 1)
    .map(n => List.filled_by(u64(n).bit_width() - 1, bit => u8((n >> bit) & 1)))
  for a in 0..words.size {
    for b in 0..=a {
      for c in 0..=b { expect_plain_packing([words[a], words[b], words[c]]) }
    }
  }
}

// Generated lists are seldom long enough to make long chains, or to join one chain to another.
test "matches the plain version on many cuts from one source" {
  var rng = random.new(each(0..60))
  letters = 2 + rng.below(3)
  source = List.filled_by(150, _ => u8(rng.below(letters)))
  expect_plain_packing(List.filled_by(30, _ => {
    start = rng.below(138)
    copy source[start..start + 6 + rng.below(7)]
  }))
}

test "the order of the assets doesn't change the data" (words: List<List<Bit>>) {
  assets = words.map(word => word.map(bit => u8(bit)))
  slices = assets.map(asset => asset[..])
  expect packed_bytes(slices) == packed_bytes(slices.reversed())
}

fn expect_same_arrangement(assets: [List<u8>]) {
  all = samples.byte_strings_of(assets)
  strings = Strings(all)
  (sieved, indexed) = (arrange_by_sieve(strings, 1 << 40), arrange_by_index(strings))
  expect sieved.hosts == indexed.hosts
  expect sieved.chains.firsts == indexed.chains.firsts
  expect sieved.chains.joins == indexed.chains.joins
}

test "the sieve and the index arrange assets of every level alike" {
  expect_same_arrangement(samples.cuts(each(0..20), 60))
}

test "the same, on generated cuts" (seed: u16, count: u8) {
  expect_same_arrangement(samples.cuts(seed, count))
}

test "the same, with enough offers to be found in several parts" {
  var rng = random.new(1)
  expect_same_arrangement(List.filled_by(700, _ => List.filled_by(12, _ => u8(rng.below(2)))))
}

test "long repeats are left to the index" {
  long = List.filled(8000, u8(0))
  all = samples.byte_strings_of([long + [1] + long, long + [2]])
  expect arrange_by_sieve(Strings(all), min_budget) fails OverBudget {}
  expect pack(all).starts == [0, 8001]
}
