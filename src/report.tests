import codec
import ./samples

// These are the lines as they're most plainly written.
fn plain_directory_line(entry: Entry) -> Text {
  "{"{entry.start}".pad_start(10)} {"{entry.size}".pad_start(10)}  {entry.name.utf8_lossy()}\n"
}

fn plain_share(a: Entry, b: Entry, span: sharing.Span, data: [u8]) -> Text {
  preview = codec.hex(data[span.start..span.end].first_items(8))
  more = if span.size() > 8 { "..." } else { "" }
  "{plain_part(a, span)} = {plain_part(b, span)}: {bytes(span.size())}, {preview}{more}\n"
}

fn plain_part(entry: Entry, span: sharing.Span) -> Text {
  "{entry.name.utf8_lossy()}[{span.start - entry.start}..{span.end - entry.start}]"
}

test "lines are as they're plainly written" {
  data = List.filled_by(2000, i => u8.wrap(i * 37))
  a = Entry { name: "a/é", start: each(0, 9), size: 1500 }
  b = Entry { name: "b", start: each(0, 10, 100), size: each(10, 16, 17, 18, 999, 1000, 1900) }
  tail = Entry { name: "c", start: 1499, size: each(1, 8, 9) }
  image = samples.encode([a, b, tail], data)
  packed = cartridge.decode(image)
  expect directory_lines(packed.directory, 0, 3).utf8_lossy()
    == [a, b, tail].map(entry => plain_directory_line(entry)).join("")

  var lines = List<u8>()
  shares_of(packed, 0, 1, line => lines.extend(line))
  expect lines.utf8_lossy()
    == [b, tail]
      .map(other => plain_share(a, other, sharing.shared_span(a, other) else panic("apart"), data))
      .join("")
}

test "a column holds any number" (number: u32) {
  var column = [u8(' '); 10]
  align_right(number, edit column)
  expect column.utf8_lossy() == "{number}".pad_start(10)
}
