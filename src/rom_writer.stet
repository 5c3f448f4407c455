// Writes a ROM into a folder that's already there, which is empty or holds an earlier ROM. The
// caller has to keep the folder locked.
//
// The user may keep other files there, so the folder can't be swapped for a new one. Nor can two
// files be put in place in one step. So both are written as drafts, assets.inc is moved in while
// there's no rom.bin, and rom.bin comes last. That way it's never beside another build's
// assets.inc. In between, the folder has a stand-in for rom.bin, so if the run ends there, the next
// one finds an earlier ROM.

import file_details
import io
import ./earlier_rom { EarlierRom, current_image }
import ./permissions
import ./rom_files {
  image_name, new_image_name, new_table_name, scratch_names, stand_in_name, table_name,
}
import ./target_folder { Target, clean_up_on_failure }

// Puts a ROM into the target's folder, or refuses it if it isn't empty. There's no rom.bin to set
// aside, so the new one's draft is the stand-in.
pub fn fill(
  target: Target,
  folder: io.Folder,
  write_image: fn(fn([u8]) fails io.Error) fails io.Error,
  write_table: fn(fn([u8]) fails io.Error) fails io.Error,
) {
  // No file is replaced, and only scratch files are written or removed, all in this folder.
  claim before io.Folder.stage_with(place, _, at, _, _, drafts, _) {
    identical(place, folder) and drafts is none and has_scratch_prefix(at)
  }

  claim before io.Folder.remove(place, name, _) {
    identical(place, folder) and has_scratch_prefix(name)
  }

  claim permissions.restore never called
  claim never uses files except [
    files.read,
    io.Folder.sync,
    io.Folder.stage_with,
    io.Folder.remove,
    io.Folder.rename_new,
    permissions.restore,
    write_image,
    write_table,
  ]

  // Nothing moves until both drafts are written, and rom.bin only comes after its assets.inc.
  claim before io.Folder.rename_new(place, from, to, durable, into) {
    identical(place, folder)
      and into is none
      and has_scratch_prefix(from)
      and durable
      and io.Folder.stage_with(at: stand_in_name, durable: true) returned _
      and io.Folder.stage_with(at: new_table_name, durable: true) returned _
      and (to == "assets.inc"
        or (to == "rom.bin" and io.Folder.rename_new(to: "assets.inc") returned _))
  }

  claim if succeeds { io.Folder.rename_new(to: "rom.bin") returned _ }

  target.check_empty(folder, but_for: scratch_names)
  clean_up_on_failure(
    () => {
      remove_all(folder, scratch_names)
      write_draft(folder, image_name, at: stand_in_name, replacing: none, write: write_image)
      write_draft(folder, table_name, at: new_table_name, replacing: none, write: write_table)

      // A power cut mustn't leave assets.inc by itself, which the next run would refuse.
      folder.sync()

      // The writing may have taken a long time.
      target.check_empty(folder, but_for: scratch_names)
    },
    clean_up: () => remove_all(folder, scratch_names),
  )

  folder.rename_new(new_table_name, table_name)
  folder.rename_new(stand_in_name, image_name)
}

// Neither old file is touched until both of the new ones are safely on the disk.
pub fn replace(
  earlier: EarlierRom,
  write_image: fn(fn([u8]) fails io.Error) fails io.Error,
  write_table: fn(fn([u8]) fails io.Error) fails io.Error,
) {
  // Nothing is touched but the two files and scratch files, all in this folder.
  claim before io.Folder.stage_with(place, _, at, _, _, drafts, _) {
    identical(place, earlier.folder) and drafts is none and has_scratch_prefix(at)
  }

  claim before io.Folder.remove(place, name, _) {
    identical(place, earlier.folder) and has_scratch_prefix(name)
  }

  claim before io.Folder.rename(place, from, to, _, into) {
    identical(place, earlier.folder) and into is none and is_ours(from) and is_ours(to)
  }

  claim before io.Folder.rename_new(place, from, to, _, into) {
    identical(place, earlier.folder)
      and into is none
      and has_scratch_prefix(from)
      and to == "rom.bin"
  }

  claim before file_details.set_metadata(path: name) { has_scratch_prefix(name) }
  claim before file_details.copy_permissions<io.File, io.File>(_, to, _) {
    any io.Folder.open(_, name) returned draft { identical(draft, to) and has_scratch_prefix(name) }
  }

  claim never uses files except [
    files.read,
    io.Folder.sync,
    io.Folder.stage_with,
    file_details.set_metadata,
    file_details.copy_permissions,
    io.Folder.remove,
    io.Folder.rename,
    io.Folder.rename_new,
    write_image,
    write_table,
  ]

  // Nothing moves until both drafts are written. assets.inc only changes once rom.bin is out of the
  // way, and the new rom.bin only comes after it. Each move is synced, to keep that order.
  claim before io.Folder.rename(_, _, to, durable, _) {
    durable
      and io.Folder.stage_with(at: new_image_name, durable: true) returned _
      and io.Folder.stage_with(at: new_table_name, durable: true) returned _
      and (if to == "assets.inc" {
        io.Folder.exists(path: "rom.bin") returned false
          or io.Folder.rename(from: "rom.bin") returned _
      })
      and if to == "rom.bin" { io.Folder.rename(to: "assets.inc") returned _ }
  }

  claim if succeeds {
    io.Folder.rename(from: new_table_name, to: "assets.inc") returned _
      and io.Folder.rename(from: new_image_name, to: "rom.bin") returned _
  }

  // A run that was killed may have left drafts, and renames that a power cut could still undo. The
  // stand-in stays, as it may be all that there is of rom.bin.
  folder = earlier.folder
  folder.sync()
  remove_all(folder, draft_names)

  clean_up_on_failure(
    () => {
      old_image = current_image(folder)
      write_draft(folder, image_name, at: new_image_name, replacing: old_image, write: write_image)
      write_draft(folder, table_name, at: new_table_name, replacing: table_name, write: write_table)
      swap_in_drafts(folder)
    },
    clean_up: () => remove_all(folder, draft_names),
  )
}

const draft_names: List<Text> = [new_image_name, new_table_name]

spec fn has_scratch_prefix(name: Str) -> Bool { name.starts_with(".partial-tree-of-") }

spec fn is_ours(name: Str) -> Bool {
  name == "rom.bin" or name == "assets.inc" or has_scratch_prefix(name)
}

// Writes the draft of the file `name`, with the permissions of any that it's replacing. A failure
// names that file, which the user knows, and not its draft.
fn write_draft(
  folder: io.Folder,
  name: Str,
  at: Str,
  replacing: Str?,
  write: fn(fn([u8]) fails io.Error) fails io.Error,
) {
  {
    folder.stage_with(replacing else name, at: at, fill: write)
    if replacing is some(replaced) { permissions.restore(folder, at, like: replaced) }
  } catch failure {
    fail folder.error(name, failure.reason)
  }
}

fn remove_all(folder: io.Folder, names: [Text]) {
  for name in names { folder.remove(name) }
}

fn swap_in_drafts(folder: io.Folder) {
  had_image = folder.exists(image_name)

  // If these two were linked to one file, the rename would succeed and leave rom.bin where it is.
  if had_image { folder.remove(stand_in_name) }

  {
    if had_image { folder.rename(image_name, stand_in_name) }
    folder.rename(new_table_name, table_name)
  } catch failure {
    // An image that an earlier run set aside may not belong to this table.
    if had_image {
      put_image_back(folder) catch _ {}
    }

    fail failure
  }

  folder.rename(new_image_name, image_name)
  folder.remove(stand_in_name)
}

// A rename can fail after it has taken effect, so only the draft shows that the table is still old.
fn put_image_back(folder: io.Folder) {
  if folder.exists(new_table_name) { folder.rename_new(stand_in_name, image_name) }
}
