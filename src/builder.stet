// Turns named assets into a cartridge, and reads it back before anyone can save it.

import ./cartridge { Entry, TooLarge }
import ./packer

pub data Asset { name: Text, contents: List<u8> }

pub data BadName { name: Text }

// The assets have to be in rising order of their names.
pub fn build(assets: [Asset]) -> List<u8> fails BadName | TooLarge {
  require every i in 1..assets.size { assets[i - 1].name < assets[i].name }

  claim if succeeds { is_faithful(result, assets) }

  for asset in assets {
    if not cartridge.is_valid_name(asset.name) { fail BadName { name: asset.name } }
  }

  if assets.sum(asset => asset.contents.size) > packer.max_total_size { fail TooLarge {} }
  packing = packer.pack(assets.map(asset => asset.contents[..]))
  entries = List.filled_by(assets.size, i => Entry {
    name: assets[i].name,
    start: u32(packing.starts[i]),
    size: u32(assets[i].contents.size),
  })

  image = cartridge.encode(entries, packing.data)
  if not is_faithful(image, assets) { panic("the packer made a wrong cartridge") }
  image
}

// Whether the image is a cartridge of exactly these assets, whose data is no longer than they are.
fn is_faithful(image: [u8], assets: [Asset]) -> Bool {
  decoded = cartridge.decode(image) catch _ { return false }
  if decoded.entries.size != assets.size { return false }
  for i, asset in assets {
    if decoded.entries[i].name != asset.name or decoded.contents(i) != asset.contents {
      return false
    }
  }

  decoded.data.size <= assets.sum(asset => asset.contents.size)
}
