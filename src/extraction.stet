// Writes every asset into a new folder, which appears whole or not at all. To fill an empty folder,
// it makes such a new one inside it, and moves the assets up from there.
//
// The library's tree writer sees to that. It builds the tree in a private folder, syncs it, and
// renames it into place. But it adds one file at a time, and the disk is idle until the end. So for
// a large cartridge it adds only the folders. All the cores then fill them, while another thread
// keeps the disk busy.

import cores
import error
import file_details
import file_trees { TreeWriter }
import io
import system { Disk }
import tasks
import unix { FileControl }
import ./asset_name { TooDeep, is_too_deep, max_depth, scratch_prefix, stays_inside }
import ./cartridge { Cartridge }
import ./many_files { Unusual, split_path, with_subfolder }
import ./target_folder { Target, clean_up_on_failure, tree_options }

// With fewer files than this, threads would gain nothing.
const min_parallel_files = 256

pub fn extract(packed: Cartridge, target: Target, min_parallel: Int = min_parallel_files) {
  // Every name that the tree writer is given, and every file that the cores create, is inside the
  // tree. The cores only create files that aren't there.
  claim before TreeWriter.add_file(_, name, _, _) { stays_inside(name) }
  claim before TreeWriter.add_folder(_, name, _) { stays_inside(name) }
  claim before with_subfolder(_, path, _) { stays_inside(path) }
  claim before create_file(_, name, _) { stays_inside(name) and not name.has('/') }

  // Nothing is made for a cartridge that has a name too deep to make cheaply.
  claim before file_trees.save_tree_with(_, _, _) {
    every i in 0..packed.directory.count { not is_too_deep(packed.directory.name_of(i)) }
  }

  claim never uses files except [
    files.read,
    file_trees.save_tree_with,
    TreeWriter.add_file,
    TreeWriter.add_folder,
    create_file,
    open_unfinished_tree,
    keep_syncing,
    io.Folder.open_to_edit,
    fill_empty,
  ]

  for index in 0..packed.directory.count {
    if is_too_deep(packed.directory.entry(index).name) {
      parts = name_of(packed, index).split('/').list()
      fail TooDeep { path: parts[..=max_depth].join("/") }
    }
  }

  folder = target.make_or_open(() => make_tree(packed, target.path, min_parallel)) else return
  fill_empty(target, folder, inner => make_tree(packed, inner, min_parallel))
}

const scratch_name = "{scratch_prefix}extract"
const tree_name = ".tree"

// Has `make` create a tree in a scratch folder inside this empty one, and moves its contents up.
// The scratch folder is the last to go, so it shows that the work is unfinished.
fn fill_empty(target: Target, folder: io.Folder, make: fn(Path) fails error.Error) {
  // No file is replaced, and nothing is removed but the scratch folder.
  claim before io.Folder.remove_tree(place, name, _) {
    identical(place, folder) and name == ".partial-tree-of-extract"
  }

  claim never uses files except [
    files.read,
    io.Folder.lock,
    io.Folder.make_folders,
    io.Folder.rename_new,
    io.Folder.remove_tree,
    io.Folder.sync,
    io.sync_parent,
    make,
  ]

  target.check_empty(folder, but_for: [scratch_name])
  {
    _lock = folder.lock(wait: 0s)

    // A run that was killed meanwhile may have left some assets, which need its scratch folder.
    target.check_empty(folder, but_for: [scratch_name])
    make_in_scratch(target, folder, make)

    tree = folder.subfolder("{scratch_name}/{tree_name}")
    for name in tree.list_names() { tree.rename_new(name, name, durable: false, into: folder) }

    folder.sync()
    folder.remove_tree(scratch_name)
    io.sync_parent(target.path)
  } catch failure {
    // The user knows the folder and the assets, but not the scratch names.
    match failure {
      io.Error(e) => fail io.error(target.path, e.reason)
      error.Error(e) if e.subject == tree_name =>
        fail error.with_subject(error.other("{e}"), target.path.display())
      else => fail failure
    }
  }
}

// A failure leaves the folder as it was.
fn make_in_scratch(target: Target, folder: io.Folder, make: fn(Path) fails error.Error) {
  clean_up_on_failure(
    () => {
      folder.remove_tree(scratch_name)
      folder.make_folders(scratch_name)
      make("{target.path}/{scratch_name}/{tree_name}")

      // That may have taken a long time.
      target.check_empty(folder, but_for: [scratch_name])
    },
    clean_up: () => folder.remove_tree(scratch_name),
  )
}

fn make_tree(packed: Cartridge, to: Path, min_parallel: Int) {
  if packed.directory.count < min_parallel { return extract_in_order(packed, to) }

  // A failure leaves nothing behind. If it happens again, the tree writer says which asset it was.
  extract_in_parallel(packed, to) catch _ { extract_in_order(packed, to) }
}

fn extract_in_order(packed: Cartridge, to: Path) {
  file_trees.save_tree_with(to, tree_options, (edit tree) => {
    for index in 0..packed.directory.count { add_asset(edit tree, packed, index) }
  })
}

fn add_asset(edit tree: TreeWriter, packed: Cartridge, index: Int) {
  tree.add_file(name_of(packed, index), add => add(packed.contents(index)))
}

inline fn name_of(packed: Cartridge, index: Int) -> Str {
  claim result == packed.directory.name_of(index) and stays_inside(result)

  name = packed.directory.entry(index).name
  proof asset_name.valid_stays_inside(name)
  name.utf8() else panic("the decoder checks names")
}

// The assets at `from..to` in the directory, which are all in one folder.
data Job { from: Int, to: Int }

fn extract_in_parallel(packed: Cartridge, to: Path) {
  workers = min(cores.count(), 255)
  (jobs, left_over) = plan(packed, Int(packed.directory.count).ceil_div(2 * workers))
  file_trees.save_tree_with(to, tree_options, (edit tree) => {
    top = open_unfinished_tree(to)
    for job in jobs { tree.add_folder(split_path(name_of(packed, job.from)).0) }
    for index in left_over { add_asset(edit tree, packed, index) }

    // It was empty, so this shows that it's the folder that the tree writer is filling.
    if top.list_names().is_empty() { fail Unusual {} }

    // The largest go first, so that the cores finish together.
    with Jobs = JobQueue.new(jobs.sorted_by(job => job.to - job.from)) {
      cores.each(workers + 1, core => {
        if core == workers { return keep_syncing(top) }
        while Jobs.next() is some(job) {
          write_files(packed, job, top)
          Jobs.finish()
        }
      })
    }
  })
}

// Creating a file locks its folder, so a folder is one job unless it has more than `max_files`.
// Also returns the assets that are left to the tree writer. Those are the first, so that it adds at
// least one, and the hidden files, as it keeps some such names for itself.
fn plan(packed: Cartridge, max_files: Int) -> (List<Job>, List<Int>) {
  // No asset is left out, and none is written to another's folder.
  claim every i in 0..packed.directory.count { is_planned(i, result.0, result.1) }
  claim every job in result.0 { job.is_in_one_folder(packed) }

  var jobs = List<Job>(), left_over = List<Int>(), last_folder = "".bytes
  for index in 0..packed.directory.count {
    invariant if jobs.last() is some(job) {
      job.from < job.to and last_folder == folder_of(packed, job.from)
    }

    path = packed.directory.entry(index).name
    name_start = (path.find_last('/') else -1) + 1
    if index == 0 or path[name_start] == '.' {
      left_over.push(index)
    } else if edit jobs.last() is some(job)
        and job.to == index
        and job.to - job.from < max_files
        and path[..name_start] == last_folder {
      job.to += 1
    } else {
      jobs.push(Job { from: index, to: index + 1 })
      last_folder = path[..name_start]
    }
  }

  (jobs, left_over)
}

spec fn is_planned(index: Int, jobs: [Job], left_over: [Int]) -> Bool {
  left_over.has(index) or any at in 0..jobs.size { jobs[at].from <= index < jobs[at].to }
}

spec fn Job.is_in_one_folder(self, packed: Cartridge) -> Bool {
  every i in @from..@to { folder_of(packed, i) == folder_of(packed, @from) }
}

// An asset's name, up to and with its last slash.
spec fn folder_of(packed: Cartridge, index: Int) -> [u8] {
  name = packed.directory.name_of(index)
  name[..(name.find_last('/') else -1) + 1]
}

// Opens the top of the tree that `save_tree_with` has just begun. As its documentation says, that's
// a subfolder of one beside the target, which only this user may open and which the save has
// locked.
// After some crashes it lies deeper, and then this fails.
fn open_unfinished_tree(to: Path) -> io.Folder {
  file_details.with_parent(to, (parent, name) => {
    stage = parent.subfolder("{scratch_prefix}{name}")
    [only] = stage.list().filter(entry => entry.stat.kind is :folder) else fail Unusual {}
    if not stage.list_names(only.name).is_empty() { fail Unusual {} }
    stage.subfolder(only.name)
  })
}

type JobQueue { waiting: List<Job>, unfinished: Int }

fn JobQueue.new(take jobs: List<Job>) -> JobQueue {
  JobQueue { unfinished: jobs.size, waiting: jobs }
}

fn JobQueue.next(edit self) -> Job? { @waiting.pop() }

fn JobQueue.finish(edit self) { @unfinished -= 1 }

fn JobQueue.is_finished(self) -> Bool { @unfinished == 0 }

locked port Jobs = JobQueue { next, finish, is_finished }

fn write_files(packed: Cartridge, job: Job, top: io.Folder) {
  with_subfolder(top, split_path(name_of(packed, job.from)).0, folder => {
    for index in job.from..job.to {
      create_file(folder, split_path(name_of(packed, index)).1, packed.contents(index))
    }
  })
}

inline fn create_file(folder: io.Folder, name: Str, contents: [u8]) {
  claim before Disk.open(at, mode, _) { at == folder.handle.below(name) and mode is :create_new }

  :ok(file) = Disk.open(folder.handle.below(name), :create_new, :mode(tree_options.mode))
    else fail Unusual {}
  :done = Disk.write_at(file, 0, contents) else fail Unusual {}
  :done = Disk.close(file) else fail Unusual {}
}

// This only leaves less to do for the tree writer's own sync, which is what makes the tree durable.
fn keep_syncing(top: io.Folder) {
  while tasks.sleep(5ms) is :woke and not Jobs.is_finished() {
    match FileControl.sync_filesystem(top.handle) {
      :done => {}
      :failed(:invalid | :busy) => return
      else => fail Unusual {}
    }
  }
}
