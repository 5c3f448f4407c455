test "strings come back as they were added" (first: List<List<u8>>, more: List<List<u8>>) {
  var all = ByteStrings.of(first.map(string => string[..]))
  all.extend(ByteStrings.of(more.map(string => string[..])))
  all.push_joined("a/", "b")
  expect all.slices().map(string => copy string) == first + more + [copy "a/b".bytes]
}
