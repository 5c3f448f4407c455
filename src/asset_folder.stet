// Reads every file below a folder, other than what's hidden, on all cores.
//
// Nearly all of the time goes to system calls, so the first attempt reads the files without asking
// for all their sizes beforehand. If that meets anything unusual, or a great many bytes, the second
// attempt surveys the folder before it reads.

import cores
import io
import unix { FileInfo }
import ./asset_name { TooDeep, is_left_out, is_scratch, is_too_deep, scratch_prefix }
import ./byte_strings { ByteStrings, max_total_size }
import ./cartridge { TooLarge }
import ./many_files { Unusual, split_path, with_subfolder }
import ./sorting

// The names are paths below the folder, in rising order.
pub data Assets { names: ByteStrings, contents: ByteStrings }

// A link or a special file. To pass over one would make a cartridge that lacks an asset.
pub data NotPlain { path: Text }

pub NotPlain is Shown {
  fn text(self) -> Text { "{@path}: it isn't a plain file or a folder" }
}

// Something that an unfinished extract has left, or that's named so. It couldn't be extracted.
pub data InScratch { name: Text }

pub InScratch is Shown {
  fn text(self) -> Text {
    "{@name}: names that begin with {scratch_prefix} are for unfinished extracts"
  }
}

// How many bytes may be read, in one batch and in all.
type Limits { batch: Int, total: Int }

// These keep stray huge files from filling the memory before they've been refused.
const before_survey = Limits { batch: 16 << 20, total: 256 << 20 }
const after_survey = Limits { batch: max_total_size, total: max_total_size }

const files_per_batch = 128

pub fn read(path: Path) -> Assets {
  folder = io.Folder.open_to_read(path)
  read_files(folder, list_quickly(folder), before_survey) catch _ {
    read_files(folder, survey(folder), after_survey)
  }
}

// Returns the names of the files, unless they can't all be packed.
fn survey(folder: io.Folder) -> ByteStrings {
  all = folder
    .walk(enter: path => not is_too_deep(path) and not is_left_out(split_path(path).1))
    .filter(entry => not is_left_out(split_path(entry.name).1))
  if all.first_where(entry => is_too_deep(entry.name)) is some(entry) {
    fail TooDeep { path: entry.name }
  }

  entries = all.filter(entry => entry.stat.kind is not :folder)
  if entries.sum(entry => i128(entry.stat.size)) > max_total_size { fail TooLarge {} }
  if entries.first_where(entry => entry.stat.kind is not :file) is some(entry) {
    fail NotPlain { path: folder.name_of(entry.name) }
  }

  // A scratch folder is only named if there's no file to name.
  scratch = all.filter(entry => entry.name.split('/').any(part => is_scratch(part)))
  if scratch.min_by(entry => entry.stat.kind is :folder) is some(entry) {
    fail InScratch { name: entry.name }
  }

  ByteStrings.of(entries.map(entry => entry.name.bytes).sorted())
}

// The names of what's directly in one folder, and their order. A subfolder's ends with a slash, so
// that it sorts where its files belong.
type Listing { names: ByteStrings, order: List<u32> }

// Returns the names of the files, if the folders' own listings show nothing unusual.
fn list_quickly(top: io.Folder) -> ByteStrings {
  var listings = Map<Text, Listing>(), level: List<Text> = [""], count = 0, size = 0
  while not level.is_empty() {
    if is_too_deep(level[0]) { fail Unusual {} }
    found =
      cores.map(level, prefix => { with_subfolder(top, prefix.trim_suffix("/"), list_folder) })

    var below = List<Text>()
    for i, listing in take found {
      for at in 0..listing.names.count() {
        if listing.names.at(at).ends_with("/") {
          below.push("{level[i]}{listing.names.text_at(at)}")
        }
      }

      count += listing.names.count()
      size += listing.names.count() * level[i].size + listing.names.bytes.size
      listings[level[i]] = listing
    }

    level = below
  }

  if size > max_total_size { fail TooLarge {} }
  var names = ByteStrings.with_room(count, size)
  add_files(edit names, listings, "")
  names
}

fn list_folder(folder: io.Folder) -> Listing {
  var names = ByteStrings(), is_first = true
  loop {
    :ok(entries) = FileInfo.read_names(folder.handle, is_first) else fail Unusual {}
    if entries.is_empty() { break }
    is_first = false
    for entry in entries {
      if is_left_out(entry.name) { continue }
      if entry.kind is not :file | :folder or is_scratch(entry.name) { fail Unusual {} }
      slash = if entry.kind is :folder { "/" } else { "" }
      if entry.name.is_ascii() {
        names.push_joined(entry.name, slash)
      } else {
        names.push_joined(entry.text(), slash)
      }
    }
  }

  Listing { order: sorting.sorted_order(names), names }
}

// It's as deep as the folders are, which `list_quickly` limits.
fn add_files(edit names: ByteStrings, listings: Map<Text, Listing>, prefix: Str) {
  listing = listings.get(prefix) else panic("every subfolder was listed")
  for at in listing.order {
    if listing.names.at(at).ends_with("/") {
      add_files(edit names, listings, "{prefix}{listing.names.text_at(at)}")
    } else {
      names.push_joined(prefix, listing.names.at(at))
    }
  }
}

fn read_files(top: io.Folder, take names: ByteStrings, limits: Limits) -> Assets {
  firsts = List.filled_by(names.count().ceil_div(files_per_batch), i => i * files_per_batch)
  contents = cores.fold(
    firsts,
    :in_order,
    ByteStrings.with_room(names.count(), 0),
    first => read_batch(top, names, first, limits.batch),
    (edit all, take batch) => {
      if all.bytes.size + batch.bytes.size > limits.total { fail TooLarge {} }
      all.extend(batch)
    },
  )

  Assets { names, contents }
}

fn read_batch(top: io.Folder, names: ByteStrings, first: Int, max_bytes: Int) -> ByteStrings {
  paths = List.filled_by(min(files_per_batch, names.count() - first), i => names.text_at(first + i))
  var batch = ByteStrings()
  for siblings in paths.chunks_by(path => split_path(path).0) {
    with_subfolder(top, split_path(siblings[0]).0, folder => {
      for path in siblings {
        batch.push(folder.read(split_path(path).1, max_bytes: max_bytes - batch.bytes.size))
      }
    })
  }

  batch
}
