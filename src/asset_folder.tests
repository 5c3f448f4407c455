import file_details
import system { FakeDisk }

with Fs, Disk, FileInfo, FileControl = FakeDisk.new()

// What becomes of a path is decided by the first of its parts that isn't packed.
type Fate = packed | left_out | refused

table Part | text: Str            | fate: Fate {
  plain    | "a"                  | :packed
  dotted   | "a.b."               | :packed
  accented | "é"                  | :packed
  hidden   | ".a"                 | :left_out
  dots     | "..."                | :left_out
  control  | ".\t"                | :left_out
  near     | ".partial-tree-of"   | :left_out
  scratch  | ".partial-tree-of-a" | :refused
  capitals | ".Partial-Tree-OF-a" | :refused
}

type Kind = file | empty_folder | link | unreadable_file | unreadable_folder

fn make(path: Str, kind: Kind) {
  game = io.Folder.open_to_edit(".game")
  if path.has('/') { game.make_folders(split_path(path).0) }
  match kind {
    :file | :unreadable_file => game.save(path, path)
    :empty_folder | :unreadable_folder => game.make_folders(path)
    :link => file_details.make_symlink_below(game, path, "nowhere")
  }

  if kind is :unreadable_file | :unreadable_folder {
    file_details.set_metadata(game, path, mode: 0)
  }
}

test "every file is read, unless it's hidden or in a hidden folder" (
  drawn: List<(List<Part>, Part, Kind)>,
) {
  io.make_folders(".game")
  var expected = List<Text>(), is_refused = false
  for number, (folders, last, kind) in drawn.last_items(6) {
    parts = folders.last_items(2) + [last]
    path = "{parts.map(part => part.text).join("/")}{number}"
    make(path, kind)
    match parts.first_where(part => part.fate is not :packed)?.fate else :packed {
      :packed if kind is :file => expected.push(path)
      :packed => if kind is not :empty_folder { is_refused = true }
      :left_out => {}
      :refused => is_refused = true
    }
  }

  assets = read(".game") catch _ {
    expect is_refused
    return
  }

  names = ByteStrings.of(expected.sorted().map(path => path.bytes))
  expect not is_refused and assets == Assets { names, contents: names }

  // Either way of listing could hide a fault in the other.
  game = io.Folder.open_to_read(".game")
  expect list_quickly(game) == names and survey(game) == names
}
