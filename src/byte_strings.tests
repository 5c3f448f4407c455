test "strings come back as they were added" (first: List<List<u8>>, more: List<List<u8>>, cut: u8) {
  var all = ByteStrings.of(first.map(string => string[..]))
  from = Int(cut) % (more.size + 1)
  all.extend(ByteStrings.of(more.map(string => string[..])), from, more.size)
  all.push_joined("a/", "b")
  expect all.slices().map(string => copy string) == first + copy more[from..] + [copy "a/b".bytes]
}
