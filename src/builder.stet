// Turns named assets into a cartridge, and reads it back before anyone can save it.

part proofs/builder

import crc
import io
import parallel
import printf
import ./asset_folder { Assets }
import ./asset_name
import ./byte_strings { ByteStrings }
import ./cartridge { Damaged, Directory, TooLarge }
import ./packed_data { PackedData }
import ./packer

pub data BadName { name: Text }

pub BadName is Shown {
  fn text(self) -> Text {
    "{printf.replace_control_chars(@name)}: a name has to be UTF-8, with no control characters"
  }
}

// A cartridge that borrows its data from the assets. Its checksum is made as it's written.
pub type Image { head: List<u8>, data: PackedData }

// All of the file that the image is saved as.
pub spec fn Image.file(self) -> [u8] { @body() + crc.crc32_of(0, @body()).le_bytes() }

spec fn Image.body(self) -> [u8] { @head + @data.joined }

// It's a good cartridge of exactly these assets, and its data is no longer than they are.
pub spec fn is_cartridge_of(file: [u8], assets: Assets) -> Bool {
  cartridge.is_good(file)
    and cartridge.count_of(file) == assets.names.count() == assets.contents.count()
    and cartridge.data_of(file).size <= assets.contents.bytes.size
    and every i in 0..assets.names.count() {
      cartridge.name_of(file, i) == assets.names.at(i)
        and cartridge.asset_of(file, i) == assets.contents.at(i)
    }
}

// The decoder accepts such a file, and gives back each asset under its name.
pub proof fn reads_back(file: [u8], assets: Assets) {
  require is_cartridge_of(file, assets)

  claim cartridge.decode(file) returns packed
    and packed.directory.count == assets.names.count()
    and every i in 0..assets.names.count() {
      packed.directory.entry(i).name == assets.names.at(i)
        and packed.contents(i) == assets.contents.at(i)
    }
}

// The names have to be in rising order.
pub fn build(assets: Assets) -> Image fails BadName | TooLarge {
  claim if succeeds { is_cartridge_of(result.file(), assets) }

  image = assemble(assets)

  // The proof needs the names to rise, and only this says that they were read in order.
  if not is_faithful(image, assets) { panic("the packer made a wrong cartridge") }
  image
}

fn assemble(assets: Assets) -> Image fails BadName | TooLarge {
  claim (fails BadName(_))
    == any i in 0..assets.names.count() { not asset_name.is_valid(assets.names.at(i)) }
  claim if fails TooLarge(_) {
    20 + 12 * assets.names.count() + assets.names.bytes.size + assets.contents.bytes.size >= 1 << 32
  }

  claim if succeeds and are_rising(assets.names) { is_cartridge_of(result.file(), assets) }

  (names, contents) = (assets.names, assets.contents)
  are_plain = asset_name.is_plain(names.bytes)
  for i in 0..names.count() {
    name = names.at(i)
    if not asset_name.is_valid_cut(name, are_plain) { fail BadName { name: names.text_at(i) } }
  }

  packer.Packing { data, starts } = take packer.pack(contents)
  sizes = List.filled_by(contents.count(), i => u32(contents.at(i).size))
  head = cartridge.encode_head(starts, sizes, names.ends, names.bytes, data.size())
  image = Image { head, data }
  proof if are_rising(names) { holds_assets(image, assets, starts, sizes) }
  image
}

spec fn are_rising(names: ByteStrings) -> Bool {
  every i in 1..names.count() { names.at(i - 1).less(names.at(i)) }
}

pub fn Image.directory(self) -> Directory fails Damaged {
  cartridge.decode_head(@head, @head.size + @data.size() + cartridge.checksum_size)
}

fn is_faithful(image: Image, assets: Assets) -> Bool {
  claim if result { is_cartridge_of(image.file(), assets) }

  directory = image.directory() catch _ { return false }
  if directory.count != assets.names.count() or directory.count != assets.contents.count() {
    return false
  }

  if directory.data_size != image.data.size() { return false }
  reads_back = parallel.filled_by(directory.count, i => {
    entry = directory.entry(i)
    entry.name == assets.names.at(i)
      and entry.size == assets.contents.at(i).size
      and image.data.has_at(entry.start, assets.contents.at(i))
  })

  proof file_has_parts(image)
  proof cartridge.head_decides(image.file(), image.head)
  if reads_back.has(false) { return false }

  directory.data_size <= assets.contents.bytes.size
}

const bytes_per_write = 256 << 10

pub fn Image.save(self, path: Path) {
  claim before io.save(to, bytes, _) { to == path and bytes == @file() }

  io.save_with(path, add => @write(add)) catch io.Error { reason: :invalid, .. } {
    // A device can only be saved to whole.
    io.save(path, @bytes())
  }
}

// This collects what `write` passes on. That can't depend on who takes it, so the claim covers a
// file that's saved in parts too.
fn Image.bytes(self, part_size: Size = bytes_per_write) -> List<u8> {
  require part_size > 0

  claim result == @file()

  var whole = List<u8>()
  @write(part => {
    invariant whole.size <= @body().size and whole == @body()[..whole.size]

    whole.extend(part)
  }, part_size)

  whole
}

// Passes the cartridge's bytes to `add`, a part at a time.
inline fn Image.write<E>(self, add: fn([u8]) fails E, part_size: Size = bytes_per_write) {
  require part_size > 0

  add(@head)
  var checksum = crc.crc32(0, @head), from = 0
  while from < @data.size() {
    // The checksum is of all that has been passed on.
    invariant 0 <= from <= @data.size()
      and checksum == crc.crc32_of(0, @head + @data.joined[..from])

    part = @data.bytes(from, min(from + part_size, @data.size()))
    checksum = crc.crc32(checksum, part)
    add(part)
    from += part.size
  }

  add(checksum.le_bytes())
}
