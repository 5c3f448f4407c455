// What `extract` gives back. What it shares with `rom` is in folders.tests.
import server/scenarios {
  CommandResult, check_all_or_nothing, power_loss, read_file, read_file_bytes, run_command,
  write_file,
}
import ../cartridge { Entry }
import ../main {
  make_folder, names_in, refused, with_empty_disk, with_game, with_packed_game, with_small_game,
}
import ../samples

test "extract leaves a folder that's in use alone" with scenarios {
  with_packed_game(() => {
    write_file("game/maps/cave", "new work")
    expect run_command("extract cart game") == refused("game: it already exists")
    expect read_file("game/maps/cave") == "new work"
  })
}

test "whatever fails, extract writes every asset or none" with scenarios {
  with_game(() => {
    write_file("other/y/z", "xz")
    expect run_command("pack other cart").exit_code == 0
    check_all_or_nothing("extract cart out", reads: ["pack out again"])
  })
}

test "whatever fails as extract fills a folder, each asset is whole, and a gap shows"
    with scenarios {
  with_small_game(() => {
    write_file("small/maps/cave", "rag")
    expect run_command("pack small small.cart").exit_code == 0
    make_folder("mine")
    outcome = simulate(() => run_command("extract small.cart mine"))
    if each(false, true) { power_loss() }

    for name in ["dragon", "maps/cave", "tune"] {
      if names_in("mine").has(name.cut('/').0) {
        expect read_file("mine/{name}") == read_file("small/{name}")
      }
    }

    left = names_in("mine")
    if left == ["dragon", "maps", "tune"] { return }
    expect outcome.exit_code != 0
    if not left.is_empty() {
      expect left.has(".partial-tree-of-extract")
      expect run_command("pack mine again").stderr.ends_with("are for unfinished extracts\n")
    }

    // It can only be run again if no asset has arrived. The power may fail after any command, and
    // undo moves, so this looks again.
    if names_in("mine").size <= 1 {
      expect run_command("extract small.cart mine") == CommandResult {}
      expect names_in("mine") == ["dragon", "maps", "tune"]
    } else {
      expect run_command("extract small.cart mine") == refused("mine: it already exists")
      expect names_in("mine").has(".partial-tree-of-extract")
    }
  })
}

// Parts of a path that some system or library treats specially, and some that only look like those.
table OddPart | text: Str              | is_ordinary: Bool {
  plain       | "a"                    | true
  hidden      | ".a"                   | true
  dots        | "..."                  | true
  git         | ".git"                 | true
  device      | "con"                  | true
  backslash   | "..\\a"                | true
  space       | "é "                   | true
  near        | ".partial-tree-of"     | true
  later       | "a.partial-tree-of-a"  | true
  scratch     | ".partial-tree-of-a"   | false
  own_scratch | ".partial-tree-of-out" | false
  nameless    | ".partial-tree-of-"    | false
  capitals    | ".Partial-Tree-OF-a"   | false
}

// Packs a folder with a file of this name. If that succeeds, extract has to give the file back.
fn is_packed_and_given_back(name: Str) -> Bool {
  write_file("odd/{name}", "x")
  packing = run_command("pack odd cart")
  if packing.exit_code != 0 {
    expect packing.exit_code == 1 and read_file_bytes("cart") is none
    return false
  }

  expect run_command("extract cart out") == CommandResult {}
  expect read_file("out/{name}") == "x"
  true
}

test "whatever pack takes, extract gives back" (folders: List<OddPart>, file: OddPart)
    with scenarios {
  with_empty_disk(() => {
    parts = folders.last_items(3) + [file]
    name = parts.map(part => part.text).join("/")
    if parts.first_where(part => part.text.starts_with(".")) is some(first) and first.is_ordinary {
      write_file("odd/{name}", "x")
      expect run_command("pack odd cart").stdout.starts_with("0 assets,")
    } else {
      expect is_packed_and_given_back(name) == parts.all(part => part.is_ordinary)
    }
  })
}

test "a cartridge that already has hidden names gives them back" (
  folders: List<OddPart>,
  file: OddPart,
) with scenarios {
  with_empty_disk(() => {
    parts = folders.last_items(3) + [file]
    name = parts.map(part => part.text).join("/")
    write_file("cart", samples.encode([Entry { name, start: 0, size: 1 }], "x"))
    expect run_command("extract cart out").exit_code == Int(parts.any(part => not part.is_ordinary))
    expect (read_file("out/{name}") == "x") == parts.all(part => part.is_ordinary)
    expect run_command("rom cart chip").exit_code == 0 and read_file("chip/rom.bin") == "x"
  })
}

test "extract refuses a name that's nested too deeply, and cat still reads it" with scenarios {
  with_empty_disk(() => {
    name = "d/".repeat(200) + "x"
    write_file("deep", samples.encode([Entry { name, start: 0, size: 1 }], "!"))
    expect run_command("extract deep out")
      == refused("{"d/".repeat(128)}d: a path can have at most 128 parts")
    expect run_command("cat deep {name}") == CommandResult { stdout: "!" }
  })
}

test "pack and extract take paths of up to 128 parts, and no more" with scenarios {
  with_empty_disk(() => {
    depth = each(127, 128, 129, 130)
    expect is_packed_and_given_back("d/".repeat(depth - 1) + "x") == (depth <= 128)
  })
}
