// The text that the commands print.

import ./cartridge { Cartridge, Entry }

pub fn summary(packed: Cartridge, image_size: Int) -> Text {
  loose_size = packed.entries.sum(entry => Int(entry.size))
  "{packed.entries.size.with_noun("asset", "assets")}, {bytes(loose_size)} end to end, "
    + "{bytes(packed.data.size)} packed, {bytes(image_size)} with the directory"
}

pub fn directory(entries: [Entry], print: fn(Str)) {
  print("     start       size  name")
  for entry in entries {
    print("{column(entry.start)} {column(entry.size)}  {entry.name}")
  }
}

fn bytes(count: Int) -> Text { count.with_noun("byte", "bytes") }

fn column(number: u32) -> Text { "{number}".pad_start(10) }
