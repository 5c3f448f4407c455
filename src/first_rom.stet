// Puts a ROM into an empty folder.
//
// rom.bin comes last, and until then it waits under the name of one that's been set aside. So a run
// that ends early leaves either just scratch files, or what the next run takes for an earlier ROM.

import io
import ./earlier_rom { is_scratch }
import ./rom_files { image_name, new_table_name, scratch_names, stand_in_name, table_name }
import ./target_folder { check_empty }

// The caller has to keep the folder locked.
pub fn fill(
  folder: io.Folder,
  write_image: fn(fn([u8]) fails io.Error) fails io.Error,
  write_table: fn(fn([u8]) fails io.Error) fails io.Error,
) {
  // No file is replaced, and only scratch files are written or removed, all in this folder.
  claim before io.Folder.stage_with(place, _, at, _, _, drafts, _) {
    identical(place, folder) and drafts is none and is_scratch(at)
  }

  claim before io.Folder.remove(place, name, _) { identical(place, folder) and is_scratch(name) }
  claim never uses files except [
    files.read,
    io.Folder.sync,
    io.Folder.stage_with,
    io.Folder.remove,
    io.Folder.rename_new,
    write_image,
    write_table,
  ]

  // Nothing moves until both drafts are written, and rom.bin only comes after its assets.inc.
  claim before io.Folder.rename_new(place, from, to, durable, into) {
    identical(place, folder)
      and into is none
      and is_scratch(from)
      and durable
      and io.Folder.stage_with(at: stand_in_name, durable: true) returned _
      and io.Folder.stage_with(at: new_table_name, durable: true) returned _
      and (to == "assets.inc"
        or (to == "rom.bin" and io.Folder.rename_new(to: "assets.inc") returned _))
  }

  claim if succeeds { io.Folder.rename_new(to: "rom.bin") returned _ }

  check_empty(folder, but_for: scratch_names)
  {
    remove_scratch(folder)
    write_draft(folder, image_name, stand_in_name, write_image)
    write_draft(folder, table_name, new_table_name, write_table)

    // A power cut mustn't leave assets.inc by itself, which the next run would refuse.
    folder.sync()

    // The writing may have taken a long time.
    check_empty(folder, but_for: scratch_names)
  } catch failure {
    // The first failure is the one to report. The next run removes what this one can't.
    remove_scratch(folder) catch _ {}
    fail failure
  }

  folder.rename_new(new_table_name, table_name)
  folder.rename_new(stand_in_name, image_name)
}

// A failure names the file that the user knows, and not its draft.
fn write_draft(
  folder: io.Folder,
  name: Str,
  at: Str,
  write: fn(fn([u8]) fails io.Error) fails io.Error,
) {
  folder.stage_with(name, at: at, fill: write) catch failure {
    fail folder.error(name, failure.reason)
  }
}

fn remove_scratch(folder: io.Folder) {
  for name in scratch_names { folder.remove(name) }
}
