// The folder that `rom` or `extract` is told to write to. A new one is made by the library's tree
// writer. One that's already there is only written into, so it keeps its owner, group and mode, and
// a shell that's inside it sees the files.

import cli
import error
import file_trees
import io
import system
import ./asset_name { max_depth }

// What the tree writer is told, by both commands.
pub const tree_options = system.TreeOptions {
  max_total_bytes: Size.largest(),
  max_entries: Size.largest(),
  max_name_bytes: Size.largest(),
  max_depth,
  mode: 0o666,
}

// Something's at that path, and it isn't a folder that the command may write to.
pub data InUse { path: Text }

pub InUse is Shown {
  fn text(self) -> Text { "{@path}: it already exists" }
}

// A refusal has the path as it was typed, which a Path doesn't keep.
pub data Target { path: Path, typed: Text }

pub fn Target.new(operand: cli.File) -> Target {
  // The library refuses `out/.`. It takes `out/` to mean `out`, and doesn't follow a link there.
  path: Path = if operand.text().ends_with("/.") { "{operand.setting()}/" } else { operand.path() }
  Target { path, typed: operand.text() }
}

// Has `make` create the folder with the tree writer, and returns none. If there's a folder at that
// path already, it returns that instead. A link is refused.
pub fn Target.make_or_open(self, make: fn() fails error.Error) -> io.Folder? {
  claim before open(opened) { opened == @path }
  claim never uses files except [open, make]

  // A path such as `.` or `..` can only name a folder that's there, and the tree writer refuses it.
  if @path.name() is none { return open(@path) }

  // The tree writer goes first, since another run could make the folder just after a look at it.
  make() catch refusal {
    // The last two may only be about its scratch folder, which an existing folder doesn't need.
    if refusal.code is not "exists" | "denied" | "busy" { fail refusal }
    return open(@path) catch failure {
      if failure.reason is not :missing | :not_folder | :denied { fail failure }

      // If nothing's there, it was two names in the tree that clashed.
      if refusal.code == "exists" and failure.reason is not :missing { fail InUse { path: @typed } }
      fail refusal
    }
  }

  none
}

fn open(path: Path) -> io.Folder {
  claim before io.Folder.open_to_edit(opened) { opened == path }
  claim never uses files except [files.read, io.Folder.open_to_edit]

  // This refuses a link. A stat would miss one that's named with a slash at its end.
  file_trees.walk(path, _ => :stop)
  io.Folder.open_to_edit(path)
}

// Fails if the opened folder has anything but the scratch names that the command itself uses there.
pub fn Target.check_empty(self, folder: io.Folder, but_for: [Text]) {
  if not folder.list_names().all(name => but_for.has(name)) { fail InUse { path: @typed } }
}

// If the work fails, `clean_up` gets one try at removing the scratch files.
pub inline fn clean_up_on_failure<E>(work: fn() fails E, clean_up: fn() fails io.Error) {
  work() catch failure {
    // The first failure is the one to report. The next run removes what this one can't.
    clean_up() catch _ {}
    fail failure
  }
}
