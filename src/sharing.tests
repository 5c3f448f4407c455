import ./samples

// With so few places, random assets often touch, nest or coincide.
type Small = Int where 0 <= it <= 6
type SmallThreshold = Int where 1 <= it <= 3

fn name_of(entry: Entry) -> Text { entry.name.utf8_lossy() }

// Counts the shared bytes one at a time.
fn plain_shared_size(a: Entry, b: Entry) -> Int {
  List
    .filled_by(12, at => at)
    .count(at => a.start <= at < a.start + a.size and b.start <= at < b.start + b.size)
}

test "every pair that shares enough is found once, and no other" (
  slices: List<(Small, Small)>,
  at_least: SmallThreshold,
  batch_size: SmallThreshold,
) {
  names = List.filled_by(slices.size, i => "{i.zero_pad(6)}")
  entries = List.filled_by(slices.size, i => Entry {
    name: names[i],
    start: u32(slices[i].0),
    size: u32(slices[i].1),
  })

  image = samples.encode(entries, [0; 12])
  directory = cartridge.decode(image).directory
  var expected = List<(Text, Text, Int)>(), found = List<(Text, Text, Int)>()
  for i, a in entries {
    for b in entries {
      size = plain_shared_size(a, b)
      if a.name != b.name and size >= at_least { expected.push((name_of(a), name_of(b), size)) }
    }

    for other in partners(directory, i, at_least) {
      span = shared_span(a, entries[other]) else panic("no span")
      found.push((name_of(a), name_of(entries[other]), span.size()))
    }
  }

  expect found == expected

  // Twins share all of their bytes with each other, and whatever their first one shares.
  groups = Groups(directory, at_least)
  twins = List.filled_by(groups.count(), group => groups.twins(group).map(i => entries[i]))
  expect twins
    == entries
      .filter(entry => entry.size >= at_least)
      .sorted_by(entry => (entry.start, -Int(entry.size)))
      .chunks_by(entry => (entry.start, entry.size))
      .map(group => group.list())

  var pairs = List<(Text, Text, Int)>()
  for group in twins {
    for a in group {
      for b in group {
        if a != b { pairs.push((name_of(a), name_of(b), a.size)) }
      }
    }
  }

  var next = first_pair
  loop {
    batch = groups.pairs(edit next, batch_size)
    if batch.is_empty() { break }
    for pair in batch {
      span = shared_span(groups.first(pair.earlier), groups.first(pair.later)) else panic("no span")
      for a in twins[pair.earlier] {
        for b in twins[pair.later] {
          pairs.push((name_of(a), name_of(b), span.size()))
          pairs.push((name_of(b), name_of(a), span.size()))
        }
      }
    }
  }

  expect pairs.sorted() == expected.sorted()
}
