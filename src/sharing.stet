// Works out, from the directory alone, which assets share bytes.

import ./cartridge { Entry }

// A stretch of the packed data.
pub data Span { start: Int, end: Int }

pub fn Span.size(self) -> Int { @end - @start }

// The fewest shared bytes that are worth reporting.
pub type Threshold = Int where it >= 1

spec fn covers(entry: Entry, position: Int) -> Bool {
  entry.start <= position < Int(entry.start) + entry.size
}

pub fn shared_span(a: Entry, b: Entry) -> Span? {
  // The span is exactly the bytes that belong to both assets, and it's never empty.
  claim every position: Int {
    (covers(a, position) and covers(b, position))
      == (result is some(span) and span.start <= position < span.end)
  }

  claim if result is some(span) { span.start < span.end }

  start = Int(max(a.start, b.start))
  end = min(a.end(), b.end())
  if start < end { Span { start, end } } else { none }
}

// Groups the assets that are the very same slice, so that a thousand blank tiles needn't be
// reported as half a million pairs. The groups are in order of their starts, longest first, and
// leave out assets that are too small to share enough.
pub fn group_twins(entries: [Entry], at_least: Threshold) -> List<List<Entry>> {
  entries
    .filter(entry => entry.size >= at_least)
    .sorted_by(entry => (entry.start, -Int(entry.size)))
    .chunks_by(entry => (entry.start, entry.size))
    .map(twins => twins.list())
}

// Visits each pair of groups that shares enough, by the first asset of each. The groups have to
// come from `group_twins`, with the same threshold. It takes time only for the pairs that it finds.
pub fn each_pair(groups: [List<Entry>], at_least: Threshold, visit: fn(Entry, Entry, Span)) {
  for i, group in groups {
    for later in groups[i + 1..] {
      // If this one starts too late to share enough, so do all the rest.
      span = shared_span(group[0], later[0]) else break
      if span.size() < at_least { break }
      visit(group[0], later[0], span)
    }
  }
}

// Visits each other asset that shares enough with the chosen one.
pub fn each_partner(entries: [Entry], chosen: Int, at_least: Threshold, visit: fn(Entry, Span)) {
  for i, other in entries {
    if i != chosen
        and shared_span(entries[chosen], other) is some(span)
        and span.size() >= at_least {
      visit(other, span)
    }
  }
}
