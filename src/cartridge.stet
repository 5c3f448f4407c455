// The cartridge format. Every number is 32 bits, lowest byte first.
//
//   header     "OCP1", the size of the whole cartridge, the number of assets, the size of the names
//   directory  for each asset: its start in the data, its size, and where its name ends in the names
//   names      the names in UTF-8, end to end. They're in rising order, for a binary search
//   data       the packed data, of which each asset is one slice
//   checksum   the CRC-32 of everything before it

part format

// A cartridge may come from anywhere, so every index and sum here has to be proved safe.
must not panic

import crc
import ./asset_name

pub const magic = "OCP1"
pub const header_size = 16
const entry_size = 12
pub const checksum_size = 4
pub const max_size = 0xffff_ffff

// Where an asset lies in the packed data. Its name is UTF-8.
pub data Entry { name: [u8], start: u32, size: u32 }

pub inline fn Entry.end(self) -> Int { Int(@start) + @size }

// A directory that has been checked. Its entries are read in place.
pub type Directory {
  pub readonly count: u32,
  pub readonly data_size: Size,
  rows: [u8],
  names: [u8],
} where rows.size == entry_size * Int(count)
  claim every i in 0..@count { is_inside(@rows, i, @names.size, @data_size) }
  claim every i in 0..@count { is_well_named(@rows, i, @names) }

pub spec fn Directory.start_of(self, index: Int) -> Int { start_in(@rows, index) }
pub spec fn Directory.size_of(self, index: Int) -> Int { size_in(@rows, index) }
pub spec fn Directory.name_of(self, index: Int) -> [u8] { name_in(@rows, index, @names) }

// It's the directory that the image has.
pub spec fn Directory.is_from(self, image: [u8]) -> Bool {
  @count == count_of(image) and @rows == rows_of(image) and @names == names_of(image)
}

pub inline fn Directory.entry(self, index: Int) -> Entry {
  require 0 <= index < @count

  claim result.start == @start_of(index) and result.size == @size_of(index)
  claim result.end() <= @data_size
  claim result.name == @name_of(index) and asset_name.is_valid(result.name)

  at = index * entry_size
  name_start = if index == 0 { u32(0) } else { @rows.load_le32(at - 4) }
  name = @names[name_start..@rows.load_le32(at + 8)]
  Entry { name, start: @rows.load_le32(at), size: @rows.load_le32(at + 4) }
}

pub inline fn Directory.data_start(self) -> Int { header_size + @rows.size + @names.size }

pub inline fn Directory.image_size(self) -> Int { @data_start() + @data_size + checksum_size }

pub type Cartridge { pub readonly directory: Directory, pub readonly data: [u8] }
  claim @data.size == @directory.data_size

pub fn Cartridge.contents(self, index: Int) -> [u8] {
  require 0 <= index < @directory.count

  claim result == stretch(@data, @directory.start_of(index), @directory.size_of(index))

  entry = @directory.entry(index)
  @data[entry.start..entry.end()]
}

// Why a cartridge was refused. An Int is a position in the directory.
pub type Damaged =
  | not_a_cartridge
  | truncated
  | trailing_bytes
  | directory_too_large
  | points_outside(Int)
  | bad_name(Int)
  | bad_checksum

Damaged is Shown {
  fn text(self) -> Text {
    match self {
      :not_a_cartridge => "it isn't a cartridge"
      :truncated => "the cartridge is truncated"
      :trailing_bytes => "there are more bytes after the cartridge's end"
      :directory_too_large => "the directory doesn't fit in the cartridge"
      :points_outside(index) => "directory entry {index} points outside the cartridge's data"
      :bad_name(index) => "directory entry {index} has a bad name"
      :bad_checksum => "the cartridge is damaged: its checksum is wrong"
    }
  }
}

// The cartridge, or the assets that it's made from, would be too large for offsets of 32 bits.
pub data TooLarge {}

pub TooLarge is Shown {
  fn text(self) -> Text { "the assets and their cartridge each have to be under 4 GiB" }
}

// Returns a cartridge's *head*, which is all that comes before the data. It writes the entries as
// they are. `decode_head` accepts them if they lie in the data, and their names are valid and
// rising.
pub fn encode_head(
  starts: [u32],
  sizes: [u32],
  name_ends: [u32],
  names: [u8],
  data_size: Size,
) -> List<u8> fails TooLarge {
  require sizes.size == starts.size, name_ends.size == starts.size

  claim fails == (16 + 12 * starts.size + names.size + data_size + 4 > 0xffff_ffff)
  claim if succeeds {
    is_head_of(result, starts, sizes, name_ends, names, data_size)
  }

  count = starts.size
  size = header_size + count * entry_size + names.size + data_size + checksum_size
  if size > max_size { fail TooLarge {} }

  var head = List<u8>()
  head.reserve_exact(size - data_size - checksum_size)
  head.extend(magic)
  head.put_le32(u32(size))
  head.put_le32(u32(count))
  head.put_le32(u32(names.size))
  spec header = head
  for index in 0..count {
    invariant head.size == 16 + 12 * index and head[..16] == header
    invariant has_rows(head, index, starts, sizes, name_ends)

    head.put_le32(starts[index])
    head.put_le32(sizes[index])
    head.put_le32(name_ends[index])
  }

  head.extend(names)
  head
}

// Checks the header, given the first bytes of a cartridge and its whole size. Returns the size of
// its head.
pub fn head_size(first_bytes: [u8], image_size: Size) -> Size fails Damaged {
  claim succeeds == is_good_header(first_bytes, image_size)
  claim if succeeds {
    first_bytes.size >= 16
      and first_bytes.load_le32(4) == image_size
      and result == 16 + 12 * Int(first_bytes.load_le32(8)) + first_bytes.load_le32(12)
      and result + 4 <= image_size
  }

  if not magic.bytes.starts_with(first_bytes.first_items(magic.size)) { fail :not_a_cartridge }
  if first_bytes.size < header_size or image_size < header_size + checksum_size { fail :truncated }
  size = first_bytes.load_le32(4)
  if image_size < size { fail :truncated }
  if image_size > size { fail :trailing_bytes }

  data_start = header_size + Int(first_bytes.load_le32(8)) * entry_size + first_bytes.load_le32(12)
  if data_start + checksum_size > image_size { fail :directory_too_large }
  data_start
}

// Checks all but the checksum, given at least the head of a cartridge, and its whole size.
pub fn decode_head(head: [u8], image_size: Size) -> Directory fails Damaged {
  claim succeeds == is_good_head(head, image_size)
  claim if succeeds {
    result.is_from(head) and result.data_size == image_size - data_start_of(head) - 4
  }

  claim if succeeds {
    result.data_start() + result.data_size + 4 == image_size <= max_size
  }

  claim if succeeds { result.data_start() <= head.size }

  data_start = head_size(head, image_size)
  if head.size < data_start { fail :truncated }
  count = head.load_le32(8)
  names_start = header_size + Int(count) * entry_size
  rows = head[header_size..names_start]
  names = head[names_start..data_start]
  data_size = image_size - checksum_size - data_start

  are_plain = asset_name.is_plain(names)
  var previous = names[..0], name_start = u32(0)
  for index in 0..count {
    invariant every i in 0..index { is_inside(rows, i, names.size, data_size) }
    invariant every i in 0..index { is_well_named(rows, i, names) }
    invariant name_start == name_start_in(rows, index)
    invariant previous == if index == 0 { names[..0] } else { name_in(rows, Int(index) - 1, names) }

    at = Int(index) * entry_size
    name_end = rows.load_le32(at + 8)
    name = names.slice(name_start, name_end) else fail :bad_name(index)
    prove name == name_in(rows, index, names)
    if not asset_name.is_valid_cut(name, are_plain) or not previous.less(name) {
      fail :bad_name(index)
    }

    if Int(rows.load_le32(at)) + rows.load_le32(at + 4) > data_size { fail :points_outside(index) }
    (previous, name_start) = (name, name_end)
  }

  Directory { count, data_size, rows, names }
}

// Checks a whole cartridge. The result borrows the directory and the data from the image.
pub fn decode(image: [u8]) -> Cartridge fails Damaged {
  claim succeeds == is_good(image)
  claim if succeeds {
    result.directory.is_from(image) and result.data == data_of(image)
  }

  directory = decode_head(image, image.size)

  // This comes last, so that a fault in the directory is reported as what it is.
  data_end = image.size - checksum_size
  if crc.crc32(0, image[..data_end]) != image.load_le32(data_end) { fail :bad_checksum }
  Cartridge { directory, data: image[directory.data_start()..data_end] }
}

// Whatever is cut from the end of a good cartridge, the rest is refused.
pub fn truncation_is_refused(image: [u8], kept: Size) -> Bool {
  require kept < image.size

  claim result

  not (is_accepted(image) and is_accepted(image[..kept]))
}

fn is_accepted(image: [u8]) -> Bool {
  _ = decode(image) catch _ { return false }
  true
}
