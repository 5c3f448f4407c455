import ./byte_strings { ByteStrings }

fn assets(files: [(Str, Str)]) -> Assets {
  Assets {
    names: ByteStrings.of(files.map(file => file.0.bytes)),
    contents: ByteStrings.of(files.map(file => file.1.bytes)),
  }
}

test "any assets can be built and read back" (contents: List<List<u8>>) {
  names = List.filled_by(contents.size, i => "a{i.zero_pad(6)}")
  image = build(Assets {
    names: ByteStrings.of(names.map(name => name.bytes)),
    contents: ByteStrings.of(contents.map(asset => asset[..])),
  })

  decoded = cartridge.decode(image)
  expect List.filled_by(decoded.directory.count, i => copy decoded.contents(i)) == contents
}

test "a name that a cartridge can't hold is refused" {
  expect build(assets([("a\tb", "x")])) fails BadName { name: "a\tb" }
}

test "the check rejects each kind of wrong cartridge" {
  entries = [Entry { name: "a", start: 0, size: 2 }]
  image = cartridge.encode(entries, "xy")
  expect is_faithful(image, assets([("a", "xy")]))
  expect not is_faithful(image, assets([("a", "xz")]))
  expect not is_faithful(image, assets([("b", "xy")]))
  expect not is_faithful(image, assets([("a", "xy"), ("b", "")]))
  expect not is_faithful(image[..image.size - 1], assets([("a", "xy")]))
  expect not is_faithful(cartridge.encode(entries, "xyz"), assets([("a", "xy")]))
}
