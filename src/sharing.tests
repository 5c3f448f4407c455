// With so few places, random assets often touch, nest or coincide.
type Small = Int where 0 <= it <= 6
type SmallThreshold = Int where 1 <= it <= 3

// Counts the shared bytes one at a time.
fn plain_shared_size(a: Entry, b: Entry) -> Int {
  List
    .filled_by(12, at => at)
    .count(at => a.start <= at < a.start + a.size and b.start <= at < b.start + b.size)
}

test "every pair that shares enough is found once, and no other" (
  slices: List<(Small, Small)>,
  at_least: SmallThreshold,
) {
  names = List.filled_by(slices.size, i => "{i}")
  entries = List.filled_by(slices.size, i => Entry {
    name: names[i],
    start: u32(slices[i].0),
    size: u32(slices[i].1),
  })

  var expected = List<(Text, Text, Int)>(), partners = List<(Text, Text, Int)>()
  for i, a in entries {
    for b in entries {
      size = plain_shared_size(a, b)
      if a.name != b.name and size >= at_least { expected.push((a.name, b.name, size)) }
    }

    each_partner(entries, i, at_least, (b, span) => partners.push((a.name, b.name, span.size())))
  }

  expect partners == expected

  // Twins share all of their bytes with each other, and whatever their first one shares.
  groups = group_twins(entries, at_least)
  var pairs = List<(Text, Text, Int)>()
  for group in groups {
    for a in group {
      for b in group {
        if a != b { pairs.push((a.name, b.name, a.size)) }
      }
    }
  }

  each_pair(groups, at_least, (left, right, span) => {
    for a in groups.filter(group => group[0] == left).flatten() {
      for b in groups.filter(group => group[0] == right).flatten() {
        pairs.push((a.name, b.name, span.size()))
        pairs.push((b.name, a.name, span.size()))
      }
    }
  })

  expect pairs.sorted() == expected.sorted()
}
