fn asset(name: Str, contents: [u8]) -> Asset { Asset { name, contents } }

test "any assets can be built and read back" (contents: List<List<u8>>) {
  image = build(List.filled_by(contents.size, i => asset("a{i.zero_pad(6)}", contents[i])))
  decoded = cartridge.decode(image)
  expect List.filled_by(decoded.entries.size, i => copy decoded.contents(i)) == contents
}

test "a name that a cartridge can't hold is refused" {
  expect build([asset("a\tb", "x")]) fails BadName { name: "a\tb" }
}

test "the check rejects each kind of wrong cartridge" {
  entries = [Entry { name: "a", start: 0, size: 2 }]
  image = cartridge.encode(entries, "xy")
  expect is_faithful(image, [asset("a", "xy")])
  expect not is_faithful(image, [asset("a", "xz")])
  expect not is_faithful(image, [asset("b", "xy")])
  expect not is_faithful(image, [asset("a", "xy"), asset("b", "")])
  expect not is_faithful(image[..image.size - 1], [asset("a", "xy")])
  expect not is_faithful(cartridge.encode(entries, "xyz"), [asset("a", "xy")])
}
