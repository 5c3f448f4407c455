// Turns named assets into a cartridge, and reads it back before anyone can save it.

import ./asset_folder { Assets }
import ./cartridge { Entry, TooLarge }
import ./packer

pub data BadName { name: Text }

pub fn build(assets: Assets) -> List<u8> fails BadName | TooLarge {
  tested claim if succeeds { is_faithful(result, assets) }

  names = List.filled_by(assets.names.count(), i => assets.names.text_at(i))
  for name in names {
    if not cartridge.is_valid_name(name) { fail BadName { name } }
  }

  packing = packer.pack(assets.contents)
  entries = List.filled_by(names.size, i => Entry {
    name: names[i].bytes,
    start: u32(packing.starts[i]),
    size: u32(assets.contents.at(i).size),
  })

  image = cartridge.encode(entries, packing.data)
  if not is_faithful(image, assets) { panic("the packer made a wrong cartridge") }
  image
}

// Whether the image is a cartridge of exactly these assets, whose data is no longer than they are.
fn is_faithful(image: [u8], assets: Assets) -> Bool {
  decoded = cartridge.decode(image) catch _ { return false }
  if decoded.directory.count != assets.names.count() { return false }
  for i in 0..decoded.directory.count {
    if decoded.directory.entry(i).name != assets.names.at(i)
        or decoded.contents(i) != assets.contents.at(i) {
      return false
    }
  }

  decoded.data.size <= assets.contents.bytes.size
}
