// The text that the commands print.

import codec
import ./cartridge { Cartridge, Entry }
import ./sharing { Span, Threshold }

// How many of the shared bytes a line shows.
const preview_size = 8

pub fn summary(packed: Cartridge, image_size: Int) -> Text {
  loose_size = packed.entries.sum(entry => Int(entry.size))
  "{packed.entries.size.with_noun("asset", "assets")}, {bytes(loose_size)} end to end, "
    + "{bytes(packed.data.size)} packed, {bytes(image_size)} with the directory"
}

pub fn directory(entries: [Entry], print: fn(Str)) {
  print("     start       size  name")
  for entry in entries {
    print("{column(entry.start)} {column(entry.size)}  {entry.name}")
  }
}

pub fn all_shares(packed: Cartridge, at_least: Threshold, print: fn(Str)) {
  groups = sharing.group_twins(packed.entries, at_least)
  for twins in groups {
    if twins.size == 1 { continue }
    print("{twins.map(twin => twin.name).join(" = ")}: identical, {bytes(twins[0].size)}")
  }

  sharing.each_pair(groups, at_least, (a, b, span) => print(share(a, b, span, packed.data)))
}

pub fn shares_of(packed: Cartridge, chosen: Int, at_least: Threshold, print: fn(Str)) {
  sharing.each_partner(packed.entries, chosen, at_least, (other, span) => {
    print(share(packed.entries[chosen], other, span, packed.data))
  })
}

fn share(a: Entry, b: Entry, span: Span, data: [u8]) -> Text {
  preview = codec.hex(data[span.start..span.end].first_items(preview_size))
  more = if span.size() > preview_size { "..." } else { "" }
  "{part_of(a, span)} = {part_of(b, span)}: {bytes(span.size())}, {preview}{more}"
}

// Names a span by its offsets in one asset.
fn part_of(entry: Entry, span: Span) -> Text {
  "{entry.name}[{span.start - entry.start}..{span.end - entry.start}]"
}

fn bytes(count: Int) -> Text { count.with_noun("byte", "bytes") }

fn column(number: u32) -> Text { "{number}".pad_start(10) }
