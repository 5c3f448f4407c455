import crc
import ./asset_name
import ./samples { encode }

fn Cartridge.entries(self) -> List<Entry> {
  List.filled_by(@directory.count, i => @directory.entry(i))
}

fn sample() -> List<u8> {
  encode(
    [Entry { name: "a/x", start: 0, size: 3 }, Entry { name: "b", start: 1, size: 4 }],
    "hello",
  )
}

// Changes one number of the sample and mends the checksum, as a faulty packer would.
fn sample_with(at: Int, number: u32) -> List<u8> {
  var image = sample()
  image.store_le32(at, number)
  image.store_le32(image.size - 4, crc.crc32(0, image[..image.size - 4]))
  image
}

fn with_names(names: [Str]) -> List<u8> {
  encode(names.map(name => Entry { name, start: 0, size: 0 }), "")
}

test "the format, worked by hand" {
  header: List<u8> = ['O', 'C', 'P', '1', 53, 0, 0, 0, 2, 0, 0, 0, 4, 0, 0, 0]
  directory: List<u8> = [0, 0, 0, 0, 3, 0, 0, 0, 3, 0, 0, 0, 1, 0, 0, 0, 4, 0, 0, 0, 4, 0, 0, 0]
  body = concat([header, directory, "a/xb", "hello"])
  expect sample() == concat([body, crc.crc32(0, body).le_bytes()])

  image = sample()
  cartridge = decode(image)
  expect cartridge.entries().map(entry => entry.name) == ["a/x".bytes, "b".bytes]
  expect cartridge.contents(0) == "hel".bytes and cartridge.contents(1) == "ello".bytes
}

test "decoding undoes encoding" (data: List<u8>, cuts: List<(u8, u8)>) {
  names = List.filled_by(cuts.size, i => "é/{i.zero_pad(6)}")
  var entries = List<Entry>()
  for i, (a, b) in cuts {
    start = Int(a) % (data.size + 1)
    size = Int(b) % (data.size - start + 1)
    entries.push(Entry { name: names[i], start: u32(start), size: u32(size) })
  }

  image = encode(entries, data)
  cartridge = decode(image)
  expect cartridge.entries() == entries and cartridge.data == data
}

test "a cartridge of the wrong length is refused" {
  image = sample()
  for size in 0..image.size { expect decode(image[..size]) fails :truncated }
  expect decode(image + [0]) fails :trailing_bytes
  expect decode("GIF89a") fails :not_a_cartridge
}

test "a directory that points outside is refused, even with a good checksum" {
  expect decode(sample_with(8, each(3, 0xffff_ffff))) fails :directory_too_large
  expect decode(sample_with(12, each(10, 0xffff_ffff))) fails :directory_too_large
  expect decode(sample_with(28, each(2, 0xffff_ffff))) fails :points_outside(1)
  expect decode(sample_with(32, each(5, 0xffff_ffff))) fails :points_outside(1)
  expect decode(sample_with(36, each(2, 5, 0xffff_ffff))) fails :bad_name(1)
}

test "a name that could leave the folder or upset a terminal is refused" {
  name = each("", "/etc/x", "../x", "a/../../x", "a//b", "a/", ".", "a\nb", "\u{1b}[2J")
  expect decode(with_names([name])) fails :bad_name(0)
}

test "the quick test of names agrees with the full one" {
  letters = "a./\u{7f}"
  for number in 0..1 << 10 {
    word = List.filled_by(5, i => letters[(number >> (2 * i)) & 3]).utf8_lossy()
    for cut in 0..=5 {
      (first, second) = (word[..cut], word[cut..])
      expect is_accepted(with_names([first])) == asset_name.is_valid_name(first)
      expect is_accepted(with_names([first, second]))
        == (asset_name.is_valid_name(first) and asset_name.is_valid_name(second) and first < second)
    }
  }
}

test "names have to rise" {
  expect decode(with_names(["a", "a"])) fails :bad_name(1)
  expect decode(with_names(["b", "a"])) fails :bad_name(1)
  expect is_accepted(with_names(["..a", "a b", "a/b"]))
}

test "any flipped bit is noticed" {
  for bit in 0..8 * sample().size {
    var image = sample()
    image[bit / 8] ^= u8(1) << (bit % 8)
    expect not is_accepted(image)
  }
}
