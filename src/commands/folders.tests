// How `rom` and `extract` alike treat the folder that they're told to write to.
import file_details
import sim
import server/scenarios {
  CommandResult, check_concurrent, main_host, read_file, read_file_bytes, run_command, write_file,
}
import ../cartridge { Entry }
import ../main {
  make_folder, names_in, refused, rom_in, small_rom, with_earlier_rom, with_small_game,
}
import ../samples

// The folder's inode, mode, owner and group.
fn identity_of(folder: Path) -> (Int, Int, Int, Int) {
  main_host().run_function(() => {
    details =
      (file_details.metadata(folder, follow: false) catch _ { none }) else panic("it's gone")
    (details.inode, details.mode, details.user, details.group)
  })
}

test "an empty folder is filled, and stays the same folder" with scenarios {
  with_small_game(() => {
    (mode, user) = each((0o777, 1000), (0o2770, 0))
    make_folder("mine", mode, user)
    before = identity_of("mine")
    (command, name, contents) =
      each(("rom", "rom.bin", "dragontailspin"), ("extract", "tune", "tailspin"))
    expect run_command("{command} small.cart mine").exit_code == 0
    expect read_file("mine/{name}") == contents and identity_of("mine") == before
  })
}

test "a dot names the working folder, and a refusal has the path as it was typed" with scenarios {
  with_small_game(() => {
    write_file("rom.bin", "old")
    write_file("assets.inc", "BANK_OLD = 0\n")
    write_file("src/maps/cave.s", "rts\n")
    expect run_command("rom small.cart src/maps") == refused("src/maps: it already exists")
    expect run_command("extract small.cart .") == refused(".: it already exists")
    expect run_command("rom small.cart .") == CommandResult {
      stdout: "2 assets, 18 bytes end to end, 14 bytes used, 14 bytes in 1 bank\n",
    }

    expect read_file("rom.bin") == "dragontailspin"
  })
}

table Writer | command: Str | name: Str {
  rom        | "rom"        | "rom.bin"
  extract    | "extract"    | "tune"
}

// Ways to name src/mine.
table Spelling     | path: Str {
  plain            | "src/mine"
  slash            | "src/mine/"
  dot              | "src/mine/."
  dots             | "./src//mine/././."
  from_root        | "/here/src/mine"
  by_way_of_parent | "small/../src/mine/./"
  as_parent        | "src/mine/saves/.."  // This can only name a folder that has others in it.
}

type Target =
  | nothing
  | empty_folder
  | earlier_rom
  | used_folder
  | file
  | link_to_empty
  | link_to_rom

type FolderMode = Int where 0 <= it <= 0o3777

test "a folder that's free is written to and keeps its identity, however it's named" (
  writer: Writer,
  drawn: Spelling,
  target: Target,
  mode: FolderMode,
  user: u8,
  group: u8,
) with scenarios {
  with_earlier_rom(() => {
    make_folder("src")
    make_folder("empty")
    is_folder = target is :empty_folder | :earlier_rom | :used_folder
    if is_folder { make_folder("src/mine", mode | 0o700, user, group) }
    if target is :earlier_rom | :used_folder { write_file("src/mine/saves/.keep", "mine") }
    if target is :earlier_rom {
      for name in ["rom.bin", "assets.inc"] { write_file("src/mine/{name}", "") }
    }

    if target is :file { write_file("src/mine", "mine") }
    if target is :link_to_empty | :link_to_rom {
      to: Path = if target is :link_to_rom { "../out" } else { "../empty" }
      main_host()
        .run_function(() => file_details.make_symlink(to, "src/mine") catch e { panic("{e}") })
    }

    spelling = if drawn is :as_parent and target is not :earlier_rom | :used_folder {
      Spelling.plain
    } else {
      drawn
    }

    before = if is_folder { identity_of("src/mine") } else { none }
    outcome = run_command("{writer.command} small.cart {spelling.path}")
    if target is :nothing | :empty_folder or (target is :earlier_rom and writer is :rom) {
      expect outcome == run_command("{writer.command} small.cart fresh")
      expect run_command("pack src/mine mine.cart") == run_command("pack fresh fresh.cart")
      expect read_file_bytes("mine.cart") == read_file_bytes("fresh.cart")
      expect names_in("src/mine").filter(name => name != "saves") == names_in("fresh")
    } else {
      expect outcome == refused("{spelling.path}: it already exists")
      expect read_file_bytes("empty/{writer.name}") is none and rom_in("out") != small_rom
    }

    if is_folder { expect identity_of("src/mine") == before }
  })
}

test "whatever fails, a folder that was empty keeps its identity" with scenarios {
  with_small_game(() => {
    make_folder("mine")
    before = identity_of("mine")
    command = each("rom", "extract")
    _ = simulate(() => run_command("{command} small.cart mine"))
    expect identity_of("mine") == before
  })
}

test "a refused run leaves an empty folder empty" with scenarios {
  with_small_game(() => {
    make_folder("mine")
    for (cart, names) in [
      ("clash", ["+", "a", "a/b"]),
      ("scratch", ["+", ".partial-tree-of-extract", "a"]),
    ] {
      write_file(cart, samples.encode(names.map(name => Entry { name, start: 0, size: 1 }), "!"))
    }

    arguments = each("extract clash", "extract scratch", "rom small.cart --bank-size 9")
    outcome = run_command("{arguments} mine")
    expect outcome.exit_code == 1 and outcome == run_command("{arguments} fresh")
    expect names_in("mine").is_empty()
  })
}

test "a full disk leaves an empty folder empty" with scenarios {
  with_small_game(() => {
    make_folder("mine")
    free_bytes = each(0, 5, 15)
    main_host().edit_disk(disk => { disk.free_bytes = free_bytes })
    outcome = run_command("{each("rom", "extract")} small.cart mine")
    expect outcome.exit_code == 1 and outcome.stderr.ends_with(": the disk is full\n")
    expect names_in("mine").is_empty()
  })
}

test "two runs that fill one folder act as if one ran after the other" with scenarios {
  with_small_game(() => {
    make_folder("mine")
    first = each("rom small.cart mine", "extract small.cart mine")
    second = each("rom small.cart mine --bank-size 12", "extract small.cart mine")
    check_concurrent(first, second, busy: ["busy"])
  })
}

test "a file that appears while a folder is being filled isn't replaced" with scenarios {
  with_small_game(() => {
    make_folder("mine")
    (command, name) = each(("rom", "rom.bin"), ("rom", "assets.inc"), ("extract", "tune"))
    operation = each(1..=200)
    (_, meanwhile) = sim.pause_at_file_operation(
      operation,
      1m,
      () => run_command("{command} small.cart mine"),
      _ => write_file("mine/{name}", "notes"),
    )

    if operation == 200 { expect meanwhile is none }  // So no operation was left out.
    if meanwhile is not none { expect read_file("mine/{name}") == "notes" }
  })
}
