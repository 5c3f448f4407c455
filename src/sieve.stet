// One pass over all the assets, which finds the strings that are inside others, and marks the
// places where an overlap may begin.
//
// Both need a string to begin at a place, and at few places does one. So a block of text is sifted
// through a filter for each level, which says whether any string may begin with a window's hash.
// The places that are left get fewer as the windows get wider. A string is looked for, as
// a *guest*, at the widest level that it fills, and only where the filter says that one may begin.

import masks
import parallel
import cpu/simd
import cpu/simd512
import ./hosts { Inside, are_true_hosts }
import ./lookup {
  Budget, Level, Lookup, OverBudget, hash_of, level_count, level_of, max_width, powers,
  prefetch_distance, prefetch_window, width_of,
}
import ./strings { Strings }

pub data Sifted {
  // For each string, where it's inside another: at the lowest offset, and then in the first host.
  hosts: List<Inside?>,

  // A bit for each byte of the assets. It's set wherever the rest of a string, from its second byte
  // on, begins some string, and in a few other places.
  marks: List<u64>,
}

// A block's hashes have to fit in the fastest cache.
pub const block_words = 64
const max_parts = 64

// Nearly every narrower window begins some string, so those are only tested to find guests.
const first_selective_level = 2

// The filter has a cell of two bits for each set of hashes, and at least 16 cells for each window.
const begins_string = 1
const begins_guest = 2

type Filter { cells: List<u32>, guests: Lookup, runs: Runs } where cells.size.is_power_of_two()

inline fn word_of(hash: u32, words: Size) -> u32 {
  require words.is_power_of_two()

  (hash >> 4) & u32.wrap(words - 1)
}

inline fn shift_of(hash: u32) -> Int { Int(2 * (hash >> 28)) }

fn Filter.new(strings: Strings, level: Level) -> Filter {
  claim result.guests.all == strings.all

  width = width_of(level)
  guests = Lookup(strings, level, string => level_of(strings.extents[string].size) == level)

  // Strings with the same first window are neighbors, and one of them stands for them all.
  var windows = List<(u32, u32)>()
  for string, extent in strings.extents {
    if extent.size < width { continue }
    if strings.shared[string] < width { windows.push((extent.start, begins_string)) }
    if level_of(extent.size) == level { windows[windows.size - 1].1 |= begins_guest }
  }

  var cells = List.filled(1 << u32(windows.size).bit_width(), u32(0))
  text = strings.assets.bytes[..]
  for i, (start, flags) in windows {
    if windows.get(i + prefetch_distance) is some(ahead) { prefetch_window(text, ahead.0, width) }
    hash = hash_of(text[start..][..width])
    cells[word_of(hash, cells.size)] |= flags << shift_of(hash)
  }

  var runs = Runs {}
  for i, guest in guests.members {
    if guests.members.get(i + prefetch_distance) is some(ahead) {
      text.prefetch(ahead.extent.start)
    }

    runs.add(guest.extent.of(text), width)
  }

  Filter { cells, guests, runs }
}

// Returns how many times the first byte comes in a row.
inline fn run_size(bytes: [u8]) -> Int { 1 + bytes[1..].common_prefix(bytes).size }

// The guests whose first windows are a run of one byte, as in a blank stretch. Every window of such
// a run in the text is a hit, but a guest can only begin where its own run ends with that one.
type Runs {
  // For a hash of the run's byte and the next, a bit for minus each run's size, modulo 64.
  starts: [u64; 512] = [0; 512],
  is_whole_guest: [Bool; 256] = [false; 256],
}

inline fn pair_hash(byte: u8, next: u8) -> Int { (Int(byte) * 197 + next) & 511 }

inline fn Runs.add(edit self, guest: [u8], width: Int) {
  run = run_size(guest)
  if run == guest.size {
    @is_whole_guest[guest[0]] = true
  } else if run >= width {
    @starts[pair_hash(guest[0], guest[run])] |= u64(1) << ((-run) & 63)
  }
}

// Returns a bit for each place, modulo 64, where a guest may begin in a run that `rest` begins
// with. That's apart from a guest that's nothing but a run.
inline fn Runs.places(self, rest: [u8], place: Int, run: Int) -> u64 {
  next = rest.get(run) else return 0
  @starts[pair_hash(rest[0], next)].rotate_left((place + run) & 63)
}

// A guest, and a place where it was found.
type Sighting { guest: u32, place: Inside }

fn is_earlier(a: Inside, b: Inside) -> Bool { (a.offset, a.host) < (b.offset, b.host) }

// Blocks of fewer words let tests reach the edges of blocks with little text.
pub fn sift(strings: Strings, edit budget: Budget, words_per_block: Int = block_words) -> Sifted {
  require 1 <= words_per_block <= block_words

  claim if succeeds { are_true_hosts(result.hosts, strings.all) }

  filters = parallel.filled_by(level_count, level => Filter(strings, level))
  var marks = List.filled(strings.assets.bytes.size.ceil_div(64), u64(0))
  part_words = max(marks.size.ceil_div(max_parts), 4 * words_per_block).round_up(words_per_block)
  parts = marks.size.ceil_div(part_words)
  bounds = List.filled_by(parts + 1, part => min(part * part_words, marks.size))
  share = budget.share(parts)
  found = parallel.map_parts(edit marks, bounds, (part, edit words) => {
    sift_part(strings, filters, 64 * bounds[part], edit words, share, words_per_block)
  })

  for findings in found {
    if findings.cost > share.left { fail OverBudget {} }
    budget.spend(findings.cost)
  }

  Sifted { hosts: earliest_hosts(strings, found), marks }
}

// What one part of the assets had in it, and what that cost to find.
type Findings { sightings: List<Sighting>, cost: Int }

spec fn are_true(sightings: [Sighting], strings: [List<u8>]) -> Bool {
  every seen in sightings { seen.place.has(seen.guest, strings) }
}

// Fills in the marks of the part that begins at `start`. If it costs more than the budget, it stops
// there, unfinished.
fn sift_part(
  strings: Strings,
  filters: [Filter],
  start: Int,
  edit marks: [u64],
  budget: Budget,
  words_per_block: Int,
) -> Findings {
  proved require every filter in filters { filter.guests.all == strings.all }

  claim are_true(result.sightings, strings.all)

  var sifter = Sifter { strings, filters, budget }
  for word in 0..marks.size by words_per_block {
    edit block = marks[word..].first_items(words_per_block)
    sifter.sift_block(start + 64 * word, edit block) catch OverBudget(_) { break }
  }

  Findings { cost: budget.left - sifter.budget.left, sightings: take sifter.sightings }
}

fn earliest_hosts(strings: Strings, found: [Findings]) -> List<Inside?> {
  proved require every findings in found { are_true(findings.sightings, strings.all) }

  claim are_true_hosts(result, strings.all)

  var hosts = List<Inside?>.filled(strings.count(), none)
  for findings in found {
    for seen in findings.sightings {
      if hosts[seen.guest] is some(best) and is_earlier(best, seen.place) { continue }
      hosts[seen.guest] = seen.place
    }
  }

  hosts
}

// A block's last windows reach into the next, and the last row of hashes reads a row ahead.
const hash_count = 64 * block_words + max_width + 16

type Sifter {
  strings: read Strings,
  filters: [Filter],
  budget: Budget,
  sightings: List<Sighting> = [],

  // Where in `sightings` a guest may last have been put, so that a common one doesn't fill the
  // list.
  recent: [u32; 1024] = [0; 1024],

  // These have an item or a bit for each place in the block.
  hashes: [u32; hash_count] = [0; hash_count],
  active: [u64; block_words] = [0; block_words],  // It's marked, and its window is in one string.
  hits: [u64; block_words] = [0; block_words],    // A guest may begin there.
}
  claim every filter in @filters { filter.guests.all == @strings.all }
  claim are_true(@sightings, @strings.all)

// Fills in the marks of the block that begins at `start`.
fn Sifter.sift_block(edit self, start: Int, edit marks: [u64]) {
  claim @strings.all == old @strings.all

  assets = @strings.assets
  places = 64 * marks.size
  first_asset = assets.ends.partition_point(end => end <= start)
  end_asset = assets.ends.partition_point(end => end < start + places + max_width)
  ends = assets.ends[first_asset..end_asset]

  marks.fill(~u64(0))
  clear_bits(edit marks, assets.bytes.size - start, places)
  for asset in first_asset..min(end_asset + 1, assets.count()) {
    from = assets.start(asset) - start
    to = if @strings.is_source(asset) { from + 1 } else { assets.ends[asset] - start }
    clear_bits(edit marks, from, to)
  }

  @active[..marks.size].copy_from(marks)
  hash_bytes(assets.bytes[start..].first_items(places + max_width), edit @hashes)
  for level, filter in @filters {
    width = width_of(level)
    if level > 0 {
      for end in ends {
        clear_bits(edit @active[..marks.size], end - start - width + 1, end - start - width / 2 + 1)
      }

      if @active[..marks.size].all(word => word == 0) { return }
      double_windows(edit @hashes, places + max_width - width, width / 2)
    }

    if level < first_selective_level and filter.guests.members.is_empty() { continue }
    filter.test(@hashes, edit @active, edit marks, edit @hits)
    @find_guests(start, marks.size, level, first_asset)
  }
}

// Clears whichever of the bits in `from..to` there are, except those that each word should keep.
inline fn clear_bits(edit words: [u64], from: Int, to: Int, keep: u64 = 0) {
  var at = max(from, 0)
  end = min(to, 64 * words.size)
  while at < end {
    count = min(end - at, 64 - (at & 63))
    words[at >> 6] &= keep | ~((~u64(0) >> (64 - count)) << (at & 63))
    at += count
  }
}

simd fn hash_bytes(bytes: [u8], edit hashes: [u32]) {
  require bytes.size <= hashes.size

  factor = powers[0]
  for i, byte in bytes { hashes[i] = u32(byte) *% factor }
}

// Turns the first `count` hashes, of windows of `half` bytes, into those of windows twice as wide.
simd fn double_windows(edit hashes: [u32; hash_count], count: Int, half: Int) {
  require 0 < half <= max_width / 2, count + half + 16 <= hash_count

  factor = powers[half - 1]
  for at in 0..count by 16 {
    var row = [u32(0); 16]
    for k in 0..16 { row[k] = hashes[at + k] +% hashes[at + half + k] *% factor }
    for k in 0..16 { hashes[at + k] = row[k] }
  }
}

// With fewer active places than this in a word, it's quicker to test them one at a time.
const min_dense = 12

// Unmarks the active places where no string begins, and sets the hits.
simd fn Filter.test(
  self,
  hashes: [u32; hash_count],
  edit active: [u64; block_words],
  edit marks: [u64],
  edit hits: [u64; block_words],
) {
  require marks.size <= block_words

  simd.enable_gathers()
  simd512.enable()
  cells = @cells[..]
  for word in 0..marks.size {
    tested = active[word]
    var strings = u64(0), guests = u64(0)
    if tested.count_ones() >= min_dense {
      for part in 0..4 {
        var flags = [u32(0); 16]
        for k in 0..16 {
          flags[k] = flags_of(cells, hashes[64 * word + 16 * part + k])
        }

        strings |= u64(masks.bitmask_x16(k => flags[k] & begins_string != 0)) << (16 * part)
        guests |= u64(masks.bitmask_x16(k => flags[k] & begins_guest != 0)) << (16 * part)
      }
    } else {
      var left = tested
      while left != 0 {
        bit = left.trailing_zeros() & 63
        flags = flags_of(cells, hashes[64 * word + bit])
        strings |= u64(flags & begins_string != 0) << bit
        guests |= u64(flags & begins_guest != 0) << bit
        left = masks.clear_first_set_bit(left)
      }
    }

    active[word] = tested & strings
    marks[word] &= strings | ~tested
    hits[word] = tested & guests
  }
}

inline fn flags_of(cells: [u32], hash: u32) -> u32 {
  require cells.size.is_power_of_two()

  cells[word_of(hash, cells.size)] >> shift_of(hash)
}

// Looks for the level's guests at each hit. No hit is in an asset before `first_asset`.
fn Sifter.find_guests(edit self, start: Int, words: Int, level: Level, first_asset: Int) {
  claim @strings.all == old @strings.all

  assets = @strings.assets
  filter = @filters[level]
  width = width_of(level)
  var asset = first_asset, run_end = 0
  for word in 0..words {
    while @hits[word] != 0 {
      place = 64 * word + @hits[word].trailing_zeros()
      @hits[word] = masks.clear_first_set_bit(@hits[word])
      while assets.ends[asset] <= start + place { asset += 1 }
      rest = assets.bytes[start + place..assets.ends[asset]]
      if place >= run_end and rest[0] == rest[width - 1] {
        run = run_size(rest)
        @budget.spend(run / 16)
        if run >= width {
          run_end = place + run - width + 1
          places = filter.runs.places(rest, place, run)
          clear_bits(edit @hits, place, run_end, keep: places)
          if (places >> (place & 63)) & 1 == 0 and not filter.runs.is_whole_guest[rest[0]] {
            continue
          }
        }
      }

      at = filter.guests.find(@hashes[place], rest, edit @budget) else continue
      guest = filter.guests.members[at]
      offset = u32(start + place - assets.start(asset))

      // A string's first byte is never marked, so the offset is only tested for the proof's sake.
      if guest.extent.size > rest.size or offset == 0 { continue }
      @record(guest.string, Inside { host: @strings.string_of[asset], offset })
    }
  }
}

fn Sifter.record(edit self, guest: u32, place: Inside) {
  proved require place.has(guest, @strings.all)

  edit recent = @recent[guest % 1024]
  if edit @sightings.get(recent) is some(seen) and seen.guest == guest {
    if is_earlier(place, seen.place) { seen.place = place }
  } else {
    recent = u32(@sightings.size)
    @sightings.push(Sighting { guest, place })
  }
}
