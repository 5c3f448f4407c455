// Finds an earlier ROM among the assets that `pack` has read, since it would end up in the next
// ROM.

import ./asset_folder { Assets }
import ./earlier_rom { is_table, is_table_text }

// The path is the subfolder's.
pub data HoldsRom { path: Text }

pub HoldsRom is Shown {
  fn text(self) -> Text { "{@path}: it holds a ROM, so move it out of the game" }
}

// Whether two of the assets are an earlier ROM in a subfolder.
pub spec fn is_among(assets: Assets) -> Bool {
  any addresses in 0..assets.names.count() {
    assets.names.at(addresses).strip_suffix("/assets.inc") is some(folder)
      and addresses < assets.contents.count()
      and is_table_text(assets.contents.at(addresses))
      and any image in 0..assets.names.count() {
        assets.names.at(image).strip_suffix("/rom.bin") == folder
      }
  }
}

// Returns the subfolder that holds an earlier ROM, or of several, the one whose table is first.
pub fn find_among(assets: Assets) -> Text? {
  claim (result is not none) == is_among(assets)

  var with_image = Set<List<u8>>()
  for i in 0..assets.names.count() {
    invariant every seen: List<u8> {
      with_image.has(seen)
        == any image in 0..i { assets.names.at(image).strip_suffix("/rom.bin") == seen }
    }

    if assets.names.at(i).strip_suffix("/rom.bin") is some(folder) { with_image.add(folder) }
  }

  for i in 0..assets.names.count() {
    if assets.names.at(i).strip_suffix("/assets.inc") is some(folder)
        and with_image.has(folder)
        and is_table(assets.contents.at(i)) {
      return folder.utf8_lossy()
    }
  }

  none
}
