// The cartridge format. Every number is 32 bits, lowest byte first.
//
//   header     "OCP1", the size of the whole cartridge, the number of assets, the size of the names
//   directory  for each asset: its start in the data, its size, and where its name ends in the names
//   names      the names in UTF-8, end to end. They're in rising order, for a binary search
//   data       the packed data, of which each asset is one slice
//   checksum   the CRC-32 of everything before it

// A cartridge may come from anywhere, so every index and sum here has to be proved safe.
must not panic

import crc

const magic = "OCP1"
const header_size = 16
const entry_size = 12
const checksum_size = 4
pub const max_size = 0xffff_ffff

// Where an asset lies in the packed data.
pub data Entry { name: Str, start: u32, size: u32 }

pub fn Entry.end(self) -> Int { Int(@start) + @size }

pub type Cartridge { pub readonly entries: List<Entry>, pub readonly data: [u8] }
  claim every entry in @entries { Int(entry.start) + entry.size <= @data.size }

pub fn Cartridge.contents(self, index: Int) -> [u8] {
  require 0 <= index < @entries.size

  entry = @entries[index]
  @data[entry.start..entry.end()]
}

// Why a cartridge was refused. An Int is a position in the directory.
pub type Damaged =
  | not_a_cartridge
  | truncated
  | trailing_bytes
  | directory_too_large
  | points_outside(Int)
  | bad_name(Int)
  | bad_checksum

Damaged is Shown {
  fn text(self) -> Text {
    match self {
      :not_a_cartridge => "it isn't a cartridge"
      :truncated => "the cartridge is truncated"
      :trailing_bytes => "there are more bytes after the cartridge's end"
      :directory_too_large => "the directory doesn't fit in the cartridge"
      :points_outside(index) => "directory entry {index} points outside the cartridge's data"
      :bad_name(index) => "directory entry {index} has a bad name"
      :bad_checksum => "the cartridge is damaged: its checksum is wrong"
    }
  }
}

// The cartridge would be larger than `max_size`.
pub data TooLarge {}

// A name is a path below a folder, such as sprites/dragon, that's safe to show on a terminal.
pub fn is_valid_name(name: Str) -> Bool {
  for char in name.chars {
    if char.is_unsafe_to_print() { return false }
  }

  not name.split('/').any(part => part == "" or part == "." or part == "..")
}

// Writes the entries as they are. `decode` accepts the result if they lie in the data, and their
// names are valid and in rising order.
pub fn encode(entries: [Entry], data: [u8]) -> List<u8> fails TooLarge {
  count = u32.of(entries.size) else fail TooLarge {}
  var directory = List<u8>(), names = List<u8>()
  for entry in entries {
    names.extend(entry.name)
    directory.put_le32(entry.start)
    directory.put_le32(entry.size)
    directory.put_le32(u32.of(names.size) else fail TooLarge {})
  }

  size = header_size + directory.size + names.size + data.size + checksum_size
  if size > max_size { fail TooLarge {} }

  var image = copy magic.bytes
  image.put_le32(u32(size))
  image.put_le32(count)
  image.put_le32(u32(names.size))
  image.extend(directory)
  image.extend(names)
  image.extend(data)
  image.put_le32(crc.crc32(0, image))
  image
}

// Checks a whole cartridge. The result borrows the names and the data from the image.
pub fn decode(image: [u8]) -> Cartridge fails Damaged {
  claim if succeeds { image.size >= 20 and image.load_le32(4) == image.size }

  // The data is what lies between the names and the checksum.
  claim if succeeds {
    result.entries.size == image.load_le32(8)
      and result.data == image[16 + 12 * result.entries.size + image.load_le32(12)..image.size - 4]
  }

  // The entries are the directory's own numbers, so Cartridge's claim is about the directory.
  claim if succeeds {
    every i in 0..result.entries.size {
      result.entries[i].start == image.load_le32(16 + 12 * i)
        and result.entries[i].size == image.load_le32(20 + 12 * i)
    }
  }

  if not magic.bytes.starts_with(image.first_items(magic.size)) { fail :not_a_cartridge }
  if image.size < header_size + checksum_size { fail :truncated }
  size = image.load_le32(4)
  if image.size < size { fail :truncated }
  if image.size > size { fail :trailing_bytes }

  count = Int(image.load_le32(8))
  names_start = header_size + count * entry_size
  data_start = names_start + image.load_le32(12)
  data_end = image.size - checksum_size
  if data_start > data_end { fail :directory_too_large }
  names = image[names_start..data_start]
  data = image[data_start..data_end]

  var entries = List<Entry>(), name_start = u32(0)
  for index in 0..count {
    at = header_size + index * entry_size
    name_end = image.load_le32(at + 8)
    name = names.slice(name_start, name_end)?.utf8() else fail :bad_name(index)
    if not is_valid_name(name) { fail :bad_name(index) }
    if entries.last() is some(previous) and previous.name >= name { fail :bad_name(index) }

    entry = Entry { name, start: image.load_le32(at), size: image.load_le32(at + 4) }
    if entry.end() > data.size { fail :points_outside(index) }
    entries.push(entry)
    name_start = name_end
  }

  // This comes last, so that a fault in the directory is reported as what it is.
  if crc.crc32(0, image[..data_end]) != image.load_le32(data_end) { fail :bad_checksum }
  Cartridge { entries, data }
}

// Whatever is cut from the end of a good cartridge, the rest is refused.
pub fn truncation_is_refused(image: [u8], kept: Size) -> Bool {
  require kept < image.size

  claim result

  not (is_accepted(image) and is_accepted(image[..kept]))
}

fn is_accepted(image: [u8]) -> Bool {
  _ = decode(image) catch _ { return false }
  true
}
