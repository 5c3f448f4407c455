// Tells whether a folder holds the ROM of an earlier run, which `rom` may replace.

import io
import ./rom_files { image_name, stand_in_name, table_name }

const table_prefix = "BANK_"

// A folder that has been found to hold an earlier ROM.
pub type EarlierRom { pub readonly folder: read io.Folder }

// Returns none if the folder holds none, or this user can't look into it. The caller has to keep it
// locked from now until the ROM has been replaced.
pub fn find(folder: io.Folder) -> EarlierRom? {
  claim never uses files except [files.read]
  claim if succeeds and result is some(found) { identical(found.folder, folder) }

  // A folder only passes if its assets.inc was read, and is empty or begins as a table does.
  claim every contents: List<u8> {
    if succeeds and result is not none and io.holds(folder.name_of("assets.inc"), contents) {
      is_table_text(contents)
    }
  }

  has_both = (has_file(folder, current_image(folder))
      and has_file(folder, table_name)) catch io.Error { reason: :denied, .. } {
    false
  }

  if has_both and has_table(folder.open(table_name)) { EarlierRom { folder } } else { none }
}

// The name that the folder's rom.bin has now.
pub fn current_image(folder: io.Folder) -> Str {
  if folder.exists(image_name) { image_name } else { stand_in_name }
}

fn has_file(folder: io.Folder, name: Str) -> Bool {
  folder.stat(name) is some(stat) and stat.kind is :file
}

fn has_table(file: io.File) -> Bool {
  var beginning = [u8(0); table_prefix.size]
  size = file.read_at(0, edit beginning)
  is_table(beginning[..size])
}

pub fn is_table(beginning: [u8]) -> Bool {
  beginning.is_empty() or beginning.starts_with(table_prefix)
}

pub spec fn is_table_text(contents: [u8]) -> Bool {
  contents.is_empty() or (contents.size >= 5 and contents[..5] == "BANK_")
}
