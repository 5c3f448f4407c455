import ./byte_strings { ByteStrings }
import ./cartridge { Entry }
import ./samples

fn assets(files: [(Str, Str)]) -> Assets {
  Assets {
    names: ByteStrings.of(files.map(file => file.0.bytes)),
    contents: ByteStrings.of(files.map(file => file.1.bytes)),
  }
}

test "any assets can be built and read back" (contents: List<List<u8>>, part_size: u8) {
  names = List.filled_by(contents.size, i => "a{i.zero_pad(6)}")
  named = Assets {
    names: ByteStrings.of(names.map(name => name.bytes)),
    contents: samples.byte_strings_of(contents),
  }

  image = build(named).bytes(1 + Int(part_size))
  decoded = cartridge.decode(image)
  expect List.filled_by(decoded.directory.count, i => copy decoded.contents(i)) == contents
  expect image
    == samples.encode(List.filled_by(names.size, i => decoded.directory.entry(i)), decoded.data)
}

test "a name that a cartridge can't hold is refused" {
  expect build(assets([("a\tb", "x")])) fails BadName { name: "a\tb" }
}

// The head is that of a cartridge whose one asset is the first two of `stated_size` bytes.
fn image_of(stated_size: Int, bytes: [u8]) -> Image {
  whole = samples.encode([Entry { name: "a", start: 0, size: 2 }], List.filled(stated_size, u8(0)))
  var data = PackedData(bytes, 1)
  data.add(0, u32(bytes.size))
  Image { head: copy whole[..whole.size - stated_size - 4], data }
}

test "the check rejects each kind of wrong cartridge" {
  image = image_of(2, "xy")
  expect is_faithful(image, assets([("a", "xy")]))
  expect not is_faithful(image, assets([("a", "xz")]))
  expect not is_faithful(image, assets([("b", "xy")]))
  expect not is_faithful(image, assets([("a", "xy"), ("b", "")]))
  expect not is_faithful(image_of(2, "x"), assets([("a", "xy")]))
  expect not is_faithful(image_of(3, "xyz"), assets([("a", "xy")]))
  expect not is_faithful(image_of(3, "xyz"), assets([("a", "xyz")]))
}
