// Made-up assets and cartridges, for the tests of several modules.
import crc
import random
import ./byte_strings { ByteStrings }
import ./cartridge { Entry }

pub fn byte_strings_of(assets: [List<u8>]) -> ByteStrings {
  ByteStrings.of(assets.map(asset => asset[..]))
}

// Returns assets of every level's size, which are often inside each other or overlap. They're cut
// from one source of runs and recurring phrases, and some have a byte changed.
pub fn cuts(seed: Int, count: Int) -> List<List<u8>> {
  var rng = random.new(seed)
  alphabet_size = 2 + rng.below(6)
  longest_run = [3, 12, 40, 300][rng.below(4)]
  phrases =
    List.filled_by(6, _ => List.filled_by(1 + rng.below(20), _ => u8(rng.below(alphabet_size))))
  var source = List<u8>()
  while source.size < 1500 {
    source.extend(phrases[rng.below(phrases.size)])
    source.grow_by(rng.below(longest_run), u8(rng.below(2)))
  }

  List.filled_by(count, _ => {
    size = rng.below(2 << rng.below(9))
    var asset = copy source[rng.below(source.size - size + 1)..][..size]
    if size > 0 and rng.below(4) == 0 { asset[rng.below(size)] = u8(rng.below(256)) }
    asset
  })
}

// Returns assets that often begin alike or are equal. Each is a short or a long run of zeros, which
// look like a sort key's padding, and then up to three bits.
pub fn zero_runs(seed: Int) -> List<List<u8>> {
  var rng = random.new(seed)
  List.filled_by(rng.below(70), _ => {
    zeros = if rng.below(2) == 0 { rng.below(16) } else { 150 + rng.below(16) }
    List.filled(zeros, u8(0)) + List.filled_by(rng.below(4), _ => u8(rng.below(2)))
  })
}

// The plain way to write a cartridge. It writes the entries as they are, even if they're wrong.
pub fn encode(entries: [Entry], data: [u8]) -> List<u8> {
  var directory = List<u8>(), names = List<u8>()
  for entry in entries {
    names.extend(entry.name)
    for number in [entry.start, entry.size, u32(names.size)] { directory.put_le32(number) }
  }

  var image = copy "OCP1".bytes
  size = 16 + directory.size + names.size + data.size + 4
  for number in [size, entries.size, names.size] { image.put_le32(u32(number)) }
  image.extend(concat([directory, names, data]))
  image.put_le32(crc.crc32(0, image))
  image
}

// A cartridge whose assets are these slices of the data, as starts and sizes.
pub fn of_slices(slices: [(Int, Int)], data: [u8]) -> List<u8> {
  names = List.filled_by(slices.size, i => "{i.zero_pad(6)}")
  entries = List.filled_by(slices.size, i => Entry {
    name: names[i],
    start: u32(slices[i].0),
    size: u32(slices[i].1),
  })

  encode(entries, data)
}

// Data for such a cartridge, in which each byte shows where it came from.
pub const letters = "abcdefghijklmnopqrstuvwxyz0123456789"

// A slice of `letters`, as a start and a size. With so few places, random assets often touch, nest
// or coincide.
pub type Start = Int where 0 <= it <= 30
pub type Small = Int where 0 <= it <= 6
