// Finds the ROM that an earlier run has left in a folder.

import file_trees
import io

pub const image_name = "rom.bin"
pub const table_name = "assets.inc"

const table_prefix = "BANK_"

// A folder that has been found to hold an earlier ROM.
pub type EarlierRom { folder: io.Folder }

// Returns none if anything else is at that path.
pub fn find(path: Path) -> EarlierRom? {
  if not is_real_folder(path) { return none }
  folder = io.Folder.open_to_edit(path)
  if holds_rom(folder) { EarlierRom { folder } } else { none }
}

// Unlike a stat, a walk refuses a link even if it's named with a slash at its end.
fn is_real_folder(path: Path) -> Bool {
  file_trees.walk(path, _ => :stop) catch io.Error { reason: :not_folder, .. } { return false }
  true
}

fn holds_rom(folder: io.Folder) -> Bool {
  if not has_file(folder, image_name) or not has_file(folder, table_name) { return false }

  var beginning = [u8(0); table_prefix.size]
  size = folder.open(table_name).read_at(0, edit beginning)
  size == 0 or beginning[..size] == table_prefix.bytes
}

fn has_file(folder: io.Folder, name: Str) -> Bool {
  folder.stat(name) is some(stat) and stat.kind is :file
}
