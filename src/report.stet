// The text that the commands print. There may be millions of lines, so they're built in place.

import ./cartridge { Cartridge, Directory, Entry }
import ./rom { Rom }
import ./sharing { Groups, Pair, Threshold }

// How many of the shared bytes a line shows. A *preview* has them in a number, lowest byte first.
const preview_size = 8

pub fn summary(directory: Directory) -> Text {
  "{totals(directory)}, {bytes(directory.data_size)} packed, "
    + "{bytes(directory.image_size())} with the directory"
}

pub fn rom_summary(built: Rom) -> Text {
  "{totals(built.directory)}, {bytes(built.layout.used())} used, "
    + "{bytes(built.size())} in {Int(built.bank_count).with_noun("bank", "banks")}"
}

fn totals(directory: Directory) -> Text {
  var loose_size = 0
  for index in 0..directory.count { loose_size += directory.entry(index).size }
  "{Int(directory.count).with_noun("asset", "assets")}, {bytes(loose_size)} end to end"
}

pub const directory_heading = "     start       size  name"

// Two columns of ten digits come before a name.
const name_column = 23

pub fn directory_lines(directory: Directory, from: Int, to: Int) -> List<u8> {
  var size = 0
  for index in from..to { size += name_column + directory.entry(index).name.size + 1 }

  var lines = List.filled(size, u8(' ')), at = 0
  for index in from..to {
    entry = directory.entry(index)
    edit line = lines[at..at + name_column + entry.name.size + 1]
    align_right(entry.start, edit line[..10])
    align_right(entry.size, edit line[11..21])
    line[name_column..line.size - 1].copy_from(entry.name)
    line[line.size - 1] = '\n'
    at += line.size
  }

  lines
}

inline fn align_right(number: u32, edit column: [u8]) {
  var rest = number
  for at in reverse 0..column.size {
    column[at] = '0' + u8(rest % 10)
    rest /= 10
    if rest == 0 { return }
  }
}

// Returns a line for each of these groups that has more than one asset.
pub fn twin_lines(groups: Groups, from: Int, to: Int) -> List<u8> {
  var lines = List<u8>()
  for group in from..to {
    twins = groups.twins(group)
    if twins.size == 1 { continue }
    for i, twin in twins {
      if i > 0 { lines.extend(" = ") }
      lines.extend(groups.directory.entry(twin).name)
    }

    lines.extend(": identical, ")
    add_bytes(edit lines, groups.first(group).size)
    lines.push('\n')
  }

  lines
}

// What two groups share begins where the later one does, so each group has one preview.
pub fn pair_lines(groups: Groups, pairs: [Pair], previews: [u64]) -> List<u8> {
  // The entries lie all over the directory, so they're fetched together, before they're needed.
  entries = pairs.map(pair => (groups.first(pair.earlier), groups.first(pair.later)))
  var lines = List<u8>()
  lines.reserve(entries.sum(((a, b)) => a.name.size + b.name.size + 64))
  for i, (a, b) in entries {
    if entries.get(i + 8) is some(ahead) { ahead.1.name.prefetch(0) }
    add_share(edit lines, a, b, previews[pairs[i].later])
  }

  lines
}

pub fn shares_of(packed: Cartridge, chosen: Int, at_least: Threshold, write: fn([u8])) {
  var line = List<u8>()
  entry = packed.directory.entry(chosen)
  for partner in sharing.partners(packed.directory, chosen, at_least) {
    other = packed.directory.entry(partner)
    line.clear()
    add_share(
      edit line,
      entry,
      other,
      packed.data[max(entry.start, other.start)..].load_le64_padded(),
    )
    write(line)
  }
}

const hex_digits = "0123456789abcdef"

fn add_share(edit lines: List<u8>, a: Entry, b: Entry, preview: u64) {
  span = sharing.shared_span(a, b) else panic("only assets that share bytes are reported")
  add_part(edit lines, a, span)
  lines.extend(" = ")
  add_part(edit lines, b, span)
  lines.extend(": ")
  add_bytes(edit lines, span.size())
  lines.extend(", ")

  var hex = [u8(0); 2 * preview_size]
  for i, byte in preview.le_bytes() {
    (hex[2 * i], hex[2 * i + 1]) = (hex_digits[byte >> 4], hex_digits[byte & 15])
  }

  lines.extend(hex[..2 * min(span.size(), preview_size)])
  if span.size() > preview_size { lines.extend("...") }
  lines.push('\n')
}

// Names a span by its offsets in one asset.
inline fn add_part(edit lines: List<u8>, entry: Entry, span: sharing.Span) {
  lines.extend(entry.name)
  lines.push('[')
  lines.extend_number(span.start - entry.start, 10)
  lines.extend("..")
  lines.extend_number(span.end - entry.start, 10)
  lines.push(']')
}

inline fn add_bytes(edit lines: List<u8>, count: Int) {
  if count == 1 or count >= 1000 {
    lines.extend(bytes(count))
  } else {
    lines.extend_number(count, 10)
    lines.extend(" bytes")
  }
}

fn bytes(count: Int) -> Text { count.with_noun("byte", "bytes") }
