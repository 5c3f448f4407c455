// The folder that `rom` or `extract` is told to write to. A new one is made by the library's tree
// writer. One that's already there is only written into, so it keeps its owner, group and mode, and
// a shell that's inside it sees the files.

import cli
import error
import file_trees
import io
import ./asset_name { scratch_prefix }

// Something's at that path, and it isn't a folder that the command may write to.
pub data InUse {}

// The library refuses `out/.`. It takes `out/` to mean `out`, and doesn't follow a link there.
pub fn path_of(typed: cli.File) -> Path {
  if typed.text().ends_with("/.") { "{typed.setting()}/" } else { typed.path() }
}

// Has `make` create the folder with the tree writer, and returns none. If there's a folder at that
// path already, it returns that instead. A link is refused.
pub fn make_or_open(path: Path, make: fn() fails error.Error) -> io.Folder? {
  claim before open(opened) { opened == path }
  claim never uses files except [open, make]

  // A path such as `.` or `..` can only name a folder that's there, and the tree writer refuses it.
  if path.name() is none { return open(path) }

  // The tree writer goes first, since another run could make the folder just after a look at it.
  make() catch refusal {
    // The last two may only be about its scratch folder, which an existing folder doesn't need.
    if refusal.code is not "exists" | "denied" | "busy" { fail refusal }
    return open(path) catch failure {
      if failure.reason is not :missing | :not_folder | :denied { fail failure }

      // If nothing's there, it was two names in the tree that clashed.
      if refusal.code == "exists" and failure.reason is not :missing { fail InUse {} }
      fail refusal
    }
  }

  none
}

fn open(path: Path) -> io.Folder {
  claim before io.Folder.open_to_edit(opened) { opened == path }
  claim never uses files except [files.read, io.Folder.open_to_edit]

  // This refuses a link. A stat would miss one that's named with a slash at its end.
  file_trees.walk(path, _ => :stop)
  io.Folder.open_to_edit(path)
}

// Fails if the folder has anything but the scratch names that the command itself uses there.
pub fn check_empty(folder: io.Folder, but_for: [Text]) {
  if not folder.list_names().all(name => but_for.has(name)) { fail InUse {} }
}

const scratch_name = "{scratch_prefix}extract"
const tree_name = ".tree"

// Has `make` create a tree in a scratch folder inside this empty one, and moves its contents up.
// The scratch folder is the last to go, so it shows that the work is unfinished.
pub fn fill(folder: io.Folder, path: Path, make: fn(Path) fails error.Error) {
  // No file is replaced, and nothing is removed but the scratch folder.
  claim before io.Folder.remove_tree(place, name, _) {
    identical(place, folder) and name == ".partial-tree-of-extract"
  }

  claim never uses files except [
    files.read,
    io.Folder.lock,
    io.Folder.make_folders,
    io.Folder.rename_new,
    io.Folder.remove_tree,
    io.Folder.sync,
    io.sync_parent,
    make,
  ]

  check_empty(folder, but_for: [scratch_name])
  {
    _lock = folder.lock(wait: 0s)

    // A run that was killed meanwhile may have left some assets, which need its scratch folder.
    check_empty(folder, but_for: [scratch_name])
    make_in_scratch(folder, path, make)

    tree = folder.subfolder("{scratch_name}/{tree_name}")
    for name in tree.list_names() { tree.rename_new(name, name, durable: false, into: folder) }

    folder.sync()
    folder.remove_tree(scratch_name)
    io.sync_parent(path)
  } catch failure {
    // The user knows the folder and the assets, but not the scratch names.
    match failure {
      io.Error(e) => fail io.error(path, e.reason)
      error.Error(e) if e.subject == tree_name =>
        fail error.with_subject(error.other("{e}"), path.display())
      else => fail failure
    }
  }
}

// A failure leaves the folder as it was.
fn make_in_scratch(folder: io.Folder, path: Path, make: fn(Path) fails error.Error) {
  {
    folder.remove_tree(scratch_name)
    folder.make_folders(scratch_name)
    make("{path}/{scratch_name}/{tree_name}")

    // That may have taken a long time.
    check_empty(folder, but_for: [scratch_name])
  } catch failure {
    // The first failure is the one to report. The next run removes what this one can't.
    folder.remove_tree(scratch_name) catch _ {}
    fail failure
  }
}
