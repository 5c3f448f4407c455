// With only three letters, random words often overlap.
type Letter = a | b | c

// Spells the words, and keeps those that an index may be given.
fn prefix_free(words: [List<Letter>]) -> List<List<u8>> {
  var spelled = words.map(word => word.map(letter => letter.name[0])).sorted()
  spelled.dedup()
  spelled.filter(word => not word.is_empty() and spelled.count(w => w.starts_with(word)) == 1)
}

test "a string's links visit each of its overlaps, longest first" (words: List<List<Letter>>) {
  spelled = prefix_free(words)
  strings = spelled.map(word => word[..])
  index = Index(strings)
  for i, string in strings {
    var id = index.leaves[i]
    for length in reverse 1..=string.size {
      ending = string.last_items(length)
      first = strings.find_where(other => other.starts_with(ending)) else continue
      count = strings.count(other => other.starts_with(ending))
      expect index.length(id) == length and index.strings_from(id) == (first, first + count)
      id = index.link(id)
    }

    expect id == root
  }
}

test "a string has a host just when it's inside another" (words: List<List<Letter>>) {
  spelled = prefix_free(words)
  strings = spelled.map(word => word[..])
  for i, found in Index(strings).find_hosts() {
    expect (found is not none) == (strings.count(other => other.contains(strings[i])) > 1)
    if found is some(place) {
      expect place.host != i and strings[place.host][place.offset..].starts_with(strings[i])
    }
  }
}

test "a string is found behind a longer match that leads nowhere" {
  hosts = Index(["abcd".bytes, "bcx".bytes, "c".bytes]).find_hosts()
  expect hosts == [none, none, some(Inside { host: 1, offset: 1 })]
}
