// Finds the ROM that an earlier run has left in a folder, and replaces it.
//
// The user may keep other files there, so the folder can't be swapped for a new one. Nor can two
// files be replaced in one step. So rom.bin is set aside while assets.inc changes, and is never
// beside another build's. If the run ends there, the next one knows the folder by what's set aside.

import file_details
import io
import ./permissions
import ./rom_files { image_name, new_image_name, new_table_name, stand_in_name, table_name }

const table_prefix = "BANK_"

// A folder that has been found to hold an earlier ROM.
pub type EarlierRom { folder: read io.Folder }

// Returns none if the folder holds none, or this user can't look into it. The caller has to keep it
// locked from now until the ROM has been replaced.
pub fn find(folder: io.Folder) -> EarlierRom? {
  claim never uses files except [files.read]
  claim if succeeds and result is some(found) { identical(found.folder, folder) }

  // A folder only passes if its assets.inc was read, and is empty or begins as a table does.
  claim every contents: List<u8> {
    if succeeds and result is not none and io.holds(folder.name_of("assets.inc"), contents) {
      is_table_text(contents)
    }
  }

  has_both = (has_file(folder, current_image(folder))
      and has_file(folder, table_name)) catch io.Error { reason: :denied, .. } {
    false
  }

  if has_both and has_table(folder.open(table_name)) { EarlierRom { folder } } else { none }
}

// The name that the folder's rom.bin has now.
fn current_image(folder: io.Folder) -> Str {
  if folder.exists(image_name) { image_name } else { stand_in_name }
}

fn has_file(folder: io.Folder, name: Str) -> Bool {
  folder.stat(name) is some(stat) and stat.kind is :file
}

fn has_table(file: io.File) -> Bool {
  var beginning = [u8(0); table_prefix.size]
  size = file.read_at(0, edit beginning)
  is_table(beginning[..size])
}

pub fn is_table(beginning: [u8]) -> Bool {
  beginning.is_empty() or beginning.starts_with(table_prefix)
}

pub spec fn is_table_text(contents: [u8]) -> Bool {
  contents.is_empty() or (contents.size >= 5 and contents[..5] == "BANK_")
}

// Neither old file is touched until both of the new ones are safely on the disk.
pub fn EarlierRom.replace(
  self,
  write_image: fn(fn([u8]) fails io.Error) fails io.Error,
  write_table: fn(fn([u8]) fails io.Error) fails io.Error,
) {
  // Nothing is touched but the two files and scratch files, all in this folder.
  claim before io.Folder.stage_with(folder, _, at, _, _, drafts, _) {
    identical(folder, @folder) and drafts is none and is_scratch(at)
  }

  claim before io.Folder.remove(folder, name, _) { identical(folder, @folder) and is_scratch(name) }
  claim before io.Folder.rename(folder, from, to, _, into) {
    identical(folder, @folder) and into is none and is_ours(from) and is_ours(to)
  }

  claim before io.Folder.rename_new(folder, from, to, _, into) {
    identical(folder, @folder) and into is none and is_scratch(from) and to == "rom.bin"
  }

  claim before file_details.set_metadata(path: name) { is_scratch(name) }
  claim before file_details.copy_permissions<io.File, io.File>(_, to, _) {
    any io.Folder.open(_, name) returned draft { identical(draft, to) and is_scratch(name) }
  }

  claim never uses files except [
    files.read,
    io.Folder.sync,
    io.Folder.stage_with,
    file_details.set_metadata,
    file_details.copy_permissions,
    io.Folder.remove,
    io.Folder.rename,
    io.Folder.rename_new,
    write_image,
    write_table,
  ]

  // Nothing moves until both drafts are written. assets.inc only changes once rom.bin is out of the
  // way, and the new rom.bin only comes after it. Each move is synced, to keep that order.
  claim before io.Folder.rename(_, _, to, durable, _) {
    durable
      and io.Folder.stage_with(at: new_image_name, durable: true) returned _
      and io.Folder.stage_with(at: new_table_name, durable: true) returned _
      and (if to == "assets.inc" {
        io.Folder.exists(path: "rom.bin") returned false
          or io.Folder.rename(from: "rom.bin") returned _
      })
      and if to == "rom.bin" { io.Folder.rename(to: "assets.inc") returned _ }
  }

  claim if succeeds {
    io.Folder.rename(from: new_table_name, to: "assets.inc") returned _
      and io.Folder.rename(from: new_image_name, to: "rom.bin") returned _
  }

  // A run that was killed may have left drafts, and renames that a power cut could still undo.
  @folder.sync()
  @remove_drafts()

  {
    @write_draft(image_name, like: current_image(@folder), at: new_image_name, write: write_image)
    @write_draft(table_name, like: table_name, at: new_table_name, write: write_table)
    @install_drafts()
  } catch failure {
    // The first failure is the one to report. The next run removes what this one can't.
    @remove_drafts() catch _ {}
    fail failure
  }
}

pub spec fn is_scratch(name: Str) -> Bool { name.starts_with(".partial-tree-of-") }

spec fn is_ours(name: Str) -> Bool {
  name == "rom.bin" or name == "assets.inc" or is_scratch(name)
}

// The draft gets the permissions of `like`. A failure names the file that the user knows.
fn EarlierRom.write_draft(
  self,
  name: Str,
  like: Str,
  at: Str,
  write: fn(fn([u8]) fails io.Error) fails io.Error,
) {
  {
    @folder.stage_with(like, at: at, fill: write)
    permissions.restore(@folder, at, like)
  } catch failure {
    fail @folder.error(name, failure.reason)
  }
}

fn EarlierRom.install_drafts(self) {
  had_image = @folder.exists(image_name)

  // If these two were linked to one file, the rename would succeed and leave rom.bin where it is.
  if had_image { @folder.remove(stand_in_name) }

  {
    if had_image { @folder.rename(image_name, stand_in_name) }
    @folder.rename(new_table_name, table_name)
  } catch failure {
    // An image that an earlier run set aside may not belong to this table.
    if had_image {
      @put_image_back() catch _ {}
    }

    fail failure
  }

  @folder.rename(new_image_name, image_name)
  @folder.remove(stand_in_name)
}

// A rename can fail after it has taken effect, so only the draft shows that the table is still old.
fn EarlierRom.put_image_back(self) {
  if @folder.exists(new_table_name) { @folder.rename_new(stand_in_name, image_name) }
}

fn EarlierRom.remove_drafts(self) {
  @folder.remove(new_image_name)
  @folder.remove(new_table_name)
}
