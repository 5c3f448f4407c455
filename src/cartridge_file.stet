// Reads a cartridge's file. For the commands that mainly need its directory, it's checked without
// holding its data.

import cores
import crc
import io
import ./cartridge { Damaged, Directory }
import ./checksum

// A pipe can't be read out of order, so all that comes through one is kept.
type Source = file(io.File) | bytes(List<u8>)

pub type CartridgeFile { source: Source, size: Size, head: List<u8> }
  claim 16 <= @head.size <= @size - 4

// Another program could change the file between two reads, so claims only cover a file that has
// had the same contents in all of them.
pub spec fn has_contents(path: Path, contents: [u8]) -> Bool {
  io.holds(path.display(), contents)
    and every io.read(from, _) returned whole { from != path or whole == contents }
}

// It was opened on these contents.
spec fn CartridgeFile.is_of(self, contents: [u8]) -> Bool {
  @size == contents.size
    and @head == contents[..@head.size]
    and if @source is :bytes(image) { image == contents }
}

spec fn CartridgeFile.still_has(self, contents: [u8]) -> Bool {
  @is_of(contents) and if @source is :file(file) { io.holds(file.name, contents) }
}

// Reads as far as the data. Call `directory` and then `check_data` before anything is believed.
pub fn CartridgeFile.open(path: Path) -> CartridgeFile {
  claim every contents: List<u8> {
    if has_contents(path, contents) {
      (if succeeds {
        result.is_of(contents) and result.head.size == cartridge.data_start_of(contents)
      }) and if fails Damaged(_) { not cartridge.is_good_header(contents, contents.size) }
    }
  }

  claim if succeeds and result.source is :file(file) { file.name == path.display() }

  if has_known_size(path) {
    file = io.open(path)
    size = file.size()
    var header = List.filled(min(size, cartridge.header_size), u8(0))
    read_fully(file, 0, edit header)
    var head = List.filled(cartridge.head_size(header, size), u8(0))
    head[..header.size].copy_from(header)
    read_fully(file, header.size, edit head[header.size..])
    return CartridgeFile { source: :file(file), size, head }
  }

  image = io.read(path, cartridge.max_size)
  CartridgeFile {
    size: image.size,
    head: copy image[..cartridge.head_size(image, image.size)],
    source: :bytes(image),
  }
}

// For the commands that need the data too. A file's header is checked first, so that a huge one
// that's no cartridge doesn't fill the memory. The rest is left to `cartridge.decode`.
pub fn read_whole(path: Path) -> List<u8> {
  claim every contents: List<u8> {
    if has_contents(path, contents) {
      (if succeeds { result == contents })
        and if fails Damaged(_) { not cartridge.is_good_header(contents, contents.size) }
    }
  }

  if has_known_size(path) { _ = CartridgeFile.open(path) }
  io.read(path, cartridge.max_size)
}

fn has_known_size(path: Path) -> Bool {
  io.stat(path) is some(stat) and stat.kind is :file and stat.size > 0
}

fn read_fully(file: io.File, at: Int, edit into: [u8]) {
  claim every contents: List<u8> {
    if io.holds(file.name, contents) and 0 <= at <= contents.size - into.size {
      not fails Damaged and if succeeds { into == contents[at..at + into.size] }
    }
  }

  if file.read_at(at, edit into) < into.size { fail Damaged.truncated }
}

fn CartridgeFile.read(self, at: Int, edit into: [u8]) {
  claim every contents: List<u8> {
    if @still_has(contents) and 0 <= at <= contents.size - into.size {
      not fails Damaged and if succeeds { into == contents[at..at + into.size] }
    }
  }

  match @source {
    :file(file) => read_fully(file, at, edit into)
    :bytes(image) => into.copy_from(image[at..at + into.size])
  }
}

pub fn CartridgeFile.directory(self) -> Directory fails Damaged {
  claim every contents: List<u8> {
    if @is_of(contents) and @head.size == cartridge.data_start_of(contents) {
      succeeds == cartridge.is_good_head(contents, contents.size)
        and if succeeds { result.is_from(contents) }
    }
  }

  cartridge.decode_head(@head, @size)
}

// A core checks one part of the data at a time, in reads that are small enough to stay in its
// cache.
const bytes_per_read = 128 << 10
const reads_per_part = 16

type Checked { checksum: u32, previews: List<u64> }

spec fn is_checked(checked: Checked?, data: [u8], from: Int, to: Int) -> Bool {
  checked is some(part)
    and 0 <= from <= to <= data.size
    and part.checksum == crc.crc32_of(0, data[from..to])
}

// Tests the checksum. On the way it takes a preview, which is the next eight bytes, at each of the
// starts. Those are places in the data, in rising order.
pub fn CartridgeFile.check_data(
  self,
  starts: [u32],
  read_size: Size = bytes_per_read,
) -> List<u64> {
  require read_size > 0

  claim every contents: List<u8> {
    if @still_has(contents) {
      (if succeeds { cartridge.has_good_checksum(contents) })
        and if fails Damaged(_) { not cartridge.has_good_checksum(contents) }
    }
  }

  data_size = @size - @head.size - 4
  part_size = reads_per_part * read_size
  bounds =
    List.filled_by(data_size.ceil_div(part_size) + 1, part => min(part * part_size, data_size))
  parts = cores.map(
    List.filled_by(bounds.size - 1, part => part),
    part => @check_part(bounds[part], bounds[part + 1], starts, read_size),
  )

  prove every contents: List<u8> {
    if @still_has(contents) {
      every i in 0..parts.size {
        is_checked(parts[i], contents[@head.size..], bounds[i], bounds[i + 1])
      }
    }
  }

  var whole = crc.crc32(0, @head), previews = List<u64>()
  previews.reserve_exact(starts.size)
  for i, checked in parts {
    invariant every contents: List<u8> {
      if @still_has(contents) { whole == crc.crc32_of(0, contents[..@head.size + bounds[i]]) }
    }

    part = checked else fail Damaged.truncated

    whole = checksum.join(whole, part.checksum, bounds[i + 1] - bounds[i])
    prove every contents: List<u8> {
      if @still_has(contents) {
        whole == crc.crc32_of(0, contents[..@head.size + bounds[i + 1]])
      }
    } by {
      checksum.joined_is_whole(contents, @head.size + bounds[i], @head.size + bounds[i + 1])
    }

    previews.extend(part.previews)
  }

  var stored = [u8(0); 4]
  @read(@size - 4, edit stored)
  if stored.load_le32(0) != whole { fail Damaged.bad_checksum }
  previews
}

// Returns none if the file has been cut short since it was opened.
fn CartridgeFile.check_part(self, from: Int, to: Int, starts: [u32], read_size: Size) -> Checked? {
  proved require 0 <= from <= to <= @size - @head.size - 4, read_size > 0

  claim every contents: List<u8> {
    if succeeds and @still_has(contents) { is_checked(result, contents[@head.size..], from, to) }
  }

  var part = Checked { checksum: 0, previews: [] }
  var buffer = List.filled(min(read_size, to - from) + 8, u8(0))
  var next = starts.partition_point(start => start < from)
  var at = from
  while at < to {
    size = min(read_size, to - at)
    edit bytes = buffer.first_items(min(size + 8, @size - @head.size - at))
    @read(@head.size + at, edit bytes) catch Damaged(_) { return none }
    part.checksum = crc.crc32(part.checksum, bytes[..size])

    while starts.get(next) is some(start) and start < at + size {
      part.previews.push(bytes[start - at..].load_le64_padded())
      next += 1
    }

    at += size
  }

  part
}
