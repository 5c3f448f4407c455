// What `pack` takes from a folder, and what it saves over.
import sim
import server/scenarios {
  CommandResult, check_all_or_nothing, check_concurrent, read_file, read_file_bytes, run_command,
  write_file,
}
import ../main {
  game_summary, names_in, refused, small_summary, with_empty_disk, with_game, with_packed_game,
  with_small_game,
}

// What it takes.

test "pack refuses what it can't pack, and saves nothing" with scenarios {
  with_game(() => {
    expect run_command("pack nowhere cart") == refused("nowhere: no such file or folder")
    expect run_command("pack game game/maps/cave")
      == refused("game/maps/cave: the cartridge can't be inside the folder that's being packed")

    write_file("game/a\tb", "x")
    expect run_command("pack game cart")
      == refused("a\u{fffd}b: a name has to be UTF-8, with no control characters")
    expect read_file_bytes("cart") is none
  })
}

test "pack finds files of any size, in order of their whole paths" with scenarios {
  with_empty_disk(() => {
    // A slash sorts between a dot and a digit, and the large file doesn't fit the reader's buffer.
    names = ["a.x", "a/b.x", "a/b/c", "a/b0", "a0", "large", "é/ü"]
    for name in names {
      write_file("mixed/{name}", name.repeat(if name == "large" { 14_000 } else { 1 }))
    }

    expect run_command("pack mixed cart").exit_code == 0
    listed = run_command("list cart").stdout
    expect listed.lines()[1..=names.size].map(line => line[23..]) == names.map(name => name[..])
    for name in names {
      expect read_file("mixed/{name}") == run_command("cat cart {name}").stdout
    }
  })
}

test "pack leaves out what's hidden" with scenarios {
  with_small_game(() => {
    write_file("small/.git/HEAD", "ref: refs/heads/main\n")
    write_file("small/.gitignore", "*.bak\n")
    write_file("small/sprites/.dragon.swp", "draft")
    write_file("small/.build/rom.bin", "old")
    write_file("small/.build/assets.inc", "BANK_OLD = 0\n")
    expect run_command("pack small game.cart") == CommandResult { stdout: small_summary }
  })
}

test "the packed folder's own name may be hidden" with scenarios {
  with_empty_disk(() => {
    write_file(".game/boot.v1/rom.bin", "boot")
    write_file(".game/boot.v1/assets.inc", "BANKS = 4\n")
    write_file(".game/.notes", "todo")
    expect run_command("pack {each(".game", "./.game/.", ".game/boot.v1/..")} game.cart")
      == CommandResult {
        stdout: "2 assets, 14 bytes end to end, 14 bytes packed, 91 bytes with the directory\n",
      }
  })
}

test "pack refuses what an interrupted extract has left in the folder" with scenarios {
  with_game(() => {
    name = ".partial-tree-of-levels/tree/cave"
    write_file("game/{name}", "half of a c")
    expect run_command("pack game cart")
      == refused("{name}: names that begin with .partial-tree-of- are for unfinished extracts")
    expect read_file_bytes("cart") is none
  })
}

// A ROM in the game.

fn holds_rom(folder: Str) -> CommandResult {
  refused("{folder}: it holds a ROM, so move it out of the game")
}

test "a ROM isn't packed into the next one" with scenarios {
  with_small_game(() => {
    packed = read_file_bytes("small.cart")
    expect run_command("rom small.cart small/out").exit_code == 0
    expect run_command("pack {each("small", "small/")} small.cart") == holds_rom("small/out")
    expect read_file_bytes("small.cart") == packed
    expect run_command("pack small/out out.cart").exit_code == 0
  })
}

test "a ROM in the game is reported after the folder's other faults, and before the cartridge's"
    with scenarios {
  with_small_game(() => {
    expect run_command("rom small.cart small/out").exit_code == 0
    write_file("notes", "mine")
    expect run_command("pack small notes") == holds_rom("small/out")

    (name, message) = each(
      ("z\t", "z\u{fffd}: a name has to be UTF-8, with no control characters"),
      (
        "z/.partial-tree-of-x",
        "z/.partial-tree-of-x: names that begin with .partial-tree-of- are for unfinished extracts",
      ),
    )

    write_file("small/{name}", "x")
    expect run_command("pack small small.cart") == refused(message)
  })
}

// These are in the order in which their assets.inc would be listed.
table Subfolder  | path: Str {
  dashed         | "a-b"
  before_table   | "a/a"
  parent         | "a"
  after_table    | "a/b/c"
  named_as_image | "b/rom.bin"
}

// The names of two files, which may be a ROM's or only look like them.
table Pair     | image: Str   | addresses: Str {
  both         | "rom.bin"    | "assets.inc"
  other_image  | "my-rom.bin" | "assets.inc"
  other_table  | "rom.bin"    | "my-assets.inc"
  image_folder | "rom.bin/x"  | "assets.inc"
}

table Beginning | text: Str {
  bank          | "BANK_A = 0"
  empty         | ""
  short         | "BANK"
  other         | "BANKS = 4"
}

test "pack refuses just the subfolders whose ROM rom would replace, and names the first" (
  drawn: Map<Subfolder, (Pair, Beginning)>,
) with scenarios {
  with_small_game(() => {
    for folder, (pair, beginning) in drawn {
      write_file("small/{folder.path}/{pair.image}", "old")
      write_file("small/{folder.path}/{pair.addresses}", beginning.text)
    }

    packing = run_command("pack small again")
    first = Subfolder.all.first_where(folder => {
      drawn.has(folder) and run_command("rom small.cart small/{folder.path}").exit_code == 0
    })

    if first is some(folder) {
      expect packing == holds_rom("small/{folder.path}") and read_file_bytes("again") is none
    } else {
      expect packing.exit_code == 0
    }
  })
}

// What it saves over.

fn not_replaced(path: Str) -> CommandResult {
  refused("{path}: it isn't a cartridge, so it won't be replaced")
}

test "pack leaves a source file alone, and replaces a cartridge" with scenarios {
  with_small_game(() => {
    write_file("src/game.s", "start: lda #0\n")
    path = each("src/game.s", "./src//game.s", "small/../src/./game.s")
    expect run_command("pack small {path}") == not_replaced(path)
    expect read_file("src/game.s") == "start: lda #0\n" and names_in("src") == ["game.s"]

    expect run_command("pack src out.cart") == CommandResult {
      stdout: "1 asset, 14 bytes end to end, 14 bytes packed, 52 bytes with the directory\n",
    }

    expect run_command("cat out.cart game.s") == CommandResult { stdout: "start: lda #0\n" }

    expect run_command("pack small out.cart") == CommandResult { stdout: small_summary }
    directory = """
           start       size  name
               0         10  dragon
               6          8  tune
      """
    expect run_command("list out.cart") == CommandResult { stdout: "{directory}\n{small_summary}" }
  })
}

test "pack replaces a file that's empty, or begins as a cartridge does" with scenarios {
  with_small_game(() => {
    write_file("cart", each("", "OCP1", "OCP1 and anything else"))
    expect run_command("pack small cart") == CommandResult { stdout: small_summary }
    expect run_command("cat cart tune") == CommandResult { stdout: "tailspin" }
  })
}

test "a cartridge that has lost its end can be packed over" with scenarios {
  with_packed_game(() => {
    image = read_file_bytes("cart") else panic("it was just packed")
    for kept in 4..image.size {
      write_file("cart", image[..kept])
      expect run_command("pack game cart") == CommandResult { stdout: game_summary }
      expect read_file_bytes("cart") == image
    }
  })
}

test "pack refuses a file that only nearly begins as a cartridge does" with scenarios {
  with_game(() => {
    contents = each("O", "OC", "OCP", "OCP2", "ocp1", "XCP1", " OCP1", "\n", "\0\0\0\0")
    write_file("cart", contents)
    expect run_command("pack game cart") == not_replaced("cart")
    expect read_file("cart") == contents
  })
}

test "a file that appears while the assets are being read isn't replaced" with scenarios {
  with_game(() => {
    operation = each(1..=60)
    (packing, meanwhile) = sim.pause_at_file_operation(
      operation,
      1m,
      () => run_command("pack other cart"),
      _ => {
        write_file("cart", "notes")
        write_file("other/x", "y")
      },
    )

    if operation == 60 { expect meanwhile is none }  // So no operation was left out.

    // If the notes are gone, they came after the asset had been read.
    if read_file("cart") != "notes" {
      expect packing.exit_code == 0 and run_command("cat cart x").stdout == "x"
    }
  })
}

test "whatever fails, the cartridge is the old one or the new one" with scenarios {
  with_packed_game(() => check_all_or_nothing("pack other cart", reads: ["list cart"]))
}

table Concurrent | arguments: Str {
  pack_game      | "pack game cart"
  pack_other     | "pack other cart"
  list           | "list cart"
}

test "two commands at once act as if one ran after the other" (
  first: Concurrent,
  second: Concurrent,
) with scenarios {
  with_packed_game(() => check_concurrent(first.arguments, second.arguments))
}
