// Turns named assets into a cartridge, and reads it back before anyone can save it.

import crc
import parallel
import ./asset_folder { Assets }
import ./asset_name
import ./cartridge { Damaged, Directory, TooLarge }
import ./packed_data { PackedData }
import ./packer

pub data BadName { name: Text }

// A cartridge that borrows its data from the assets. Its checksum is made as it's written.
pub type Image { head: List<u8>, data: PackedData }

// The names have to be in rising order.
pub fn build(assets: Assets) -> Image fails BadName | TooLarge {
  claim if succeeds { is_faithful(result, assets) }

  (names, contents) = (assets.names, assets.contents)
  are_plain = asset_name.is_plain(names.bytes)
  for i in 0..names.count() {
    name = names.at(i)
    proof asset_name.cut_is_plain(names.bytes, names.start(i), names.ends[i])
    if not asset_name.is_valid_cut(name, are_plain) { fail BadName { name: names.text_at(i) } }
  }

  packer.Packing { data, starts } = take packer.pack(contents)
  sizes = List.filled_by(contents.count(), i => u32(contents.at(i).size))
  head = cartridge.encode_head(starts, sizes, names.ends, names.bytes, data.size())
  image = Image { head, data }
  if not is_faithful(image, assets) { panic("the packer made a wrong cartridge") }
  image
}

pub fn Image.directory(self) -> Directory fails Damaged {
  cartridge.decode_head(@head, @head.size + @data.size() + cartridge.checksum_size)
}

// Whether the image is a cartridge of exactly these assets, whose data is no longer than they are.
fn is_faithful(image: Image, assets: Assets) -> Bool {
  directory = image.directory() catch _ { return false }
  if directory.count != assets.names.count() { return false }
  if directory.data_size != image.data.size() { return false }
  reads_back = parallel.filled_by(directory.count, i => {
    entry = directory.entry(i)
    entry.name == assets.names.at(i)
      and entry.size == assets.contents.at(i).size
      and image.data.has_at(entry.start, assets.contents.at(i))
  })

  not reads_back.has(false) and directory.data_size <= assets.contents.bytes.size
}

const bytes_per_write = 256 << 10

// Passes the cartridge's bytes to `add`, a part at a time.
pub fn Image.write<E>(self, add: fn([u8]) fails E, part_size: Size = bytes_per_write) {
  add(@head)
  var checksum = crc.crc32(0, @head)
  for from in 0..Int(@data.size()) by part_size {
    part = @data.bytes(from, min(from + part_size, @data.size()))
    checksum = crc.crc32(checksum, part)
    add(part)
  }

  add(checksum.le_bytes())
}
