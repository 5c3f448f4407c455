// These tests run the real main on a simulated machine.
import file_details
import io
import sim
import server/scenarios {
  CommandResult, check_concurrent, main_host, read_file, read_file_bytes, run_command, write_file,
}
import ./cartridge { Entry }
import ./samples

// Runs a test's commands on a machine that has just these files.
pub fn with_files(files: [(Str, [u8])], scene: fn()) {
  scenarios.run(main, autostart: false, files: files, scene)
}

pub fn with_empty_disk(scene: fn()) { with_files([], scene) }

// The folder `game` has five assets, and `other` has one.
pub fn with_game(scene: fn()) {
  files = [
    ("game/sprites/dragon", "dragontail".bytes),
    ("game/sprites/wyvern", "dragontail".bytes),
    ("game/tunes/bass", "tailspin".bytes),
    ("game/maps/cave", "rag".bytes),
    ("game/maps/void", "".bytes),
    ("other/x", "x".bytes),
  ]

  with_files(files, scene)
}

// Like `with_game`, once `game` has been packed into the file `cart`.
pub fn with_packed_game(scene: fn()) {
  with_game(() => {
    expect run_command("pack game cart").exit_code == 0
    scene()
  })
}

pub const game_summary =
  "5 assets, 31 bytes end to end, 14 bytes packed, 150 bytes with the directory\n"

// The folder `small` has two assets, which have been packed into `small.cart`.
pub fn with_small_game(scene: fn()) {
  with_files([("small/dragon", "dragontail".bytes), ("small/tune", "tailspin".bytes)], () => {
    expect run_command("pack small small.cart") == CommandResult { stdout: small_summary }
    scene()
  })
}

pub const small_summary =
  "2 assets, 18 bytes end to end, 14 bytes packed, 68 bytes with the directory\n"

pub fn refused(message: Str) -> CommandResult {
  CommandResult { exit_code: 1, stderr: "cartpack: {message}\n" }
}

// Everything that's directly in the folder, hidden or not.
pub fn names_in(folder: Path) -> List<Text> {
  main_host().run_function(() => io.list_names(folder) catch e { panic("{e}") })
}

test "a wrong command line exits with 2" with scenarios {
  with_game(() => {
    expect run_command(
      each("", "pack game", "squash game cart", "shares cart --at-least 0")
    ).exit_code == 2
  })
}

// Like `with_small_game`, once a ROM of four banks has been built into the folder `out`.
pub fn with_earlier_rom(scene: fn()) {
  with_small_game(() => {
    build = "rom small.cart out --bank-size 12 --banks 4 --base 0x8000"
    expect run_command(build) == CommandResult {
      stdout: "2 assets, 18 bytes end to end, 18 bytes used, 48 bytes in 4 banks\n",
    }

    scene()
  })
}

pub data RomFiles { image: List<u8>?, addresses: Text? }

pub fn rom_in(folder: Str) -> RomFiles {
  RomFiles {
    image: read_file_bytes("{folder}/rom.bin"),
    addresses: read_file("{folder}/assets.inc"),
  }
}

// The ROM of `small.cart`, when no option is given.
pub const small_rom = RomFiles {
  image: concat(["dragontailspin"]),
  addresses: "BANK_DRAGON = 0\nADDR_DRAGON = 0\nSIZE_DRAGON = 10\n"
    + "BANK_TUNE = 0\nADDR_TUNE = 6\nSIZE_TUNE = 8\n",
}

// The folder's inode, mode, owner and group.
fn identity_of(folder: Path) -> (Int, Int, Int, Int) {
  main_host().run_function(() => {
    details =
      (file_details.metadata(folder, follow: false) catch _ { none }) else panic("it's gone")
    (details.inode, details.mode, details.user, details.group)
  })
}

pub fn make_folder(folder: Path, mode: Int = 0o2770, user: Int = 0, group: Int = 50) {
  main_host().run_function(() => {
    {
      io.make_folders(folder)
      file_details.chown(folder, user, group)
      file_details.chmod(folder, mode)
      io.sync(folder)
    } catch e {
      panic("{e}")
    }
  })
}

test "an empty folder is filled, and stays the same folder" with scenarios {
  with_small_game(() => {
    (mode, user) = each((0o777, 1000), (0o2770, 0))
    make_folder("mine", mode, user)
    before = identity_of("mine")
    (command, name, contents) =
      each(("rom", "rom.bin", "dragontailspin"), ("extract", "tune", "tailspin"))
    expect run_command("{command} small.cart mine").exit_code == 0
    expect read_file("mine/{name}") == contents and identity_of("mine") == before
  })
}

test "a dot names the working folder, and a refusal has the path as it was typed" with scenarios {
  with_small_game(() => {
    write_file("rom.bin", "old")
    write_file("assets.inc", "BANK_OLD = 0\n")
    write_file("src/maps/cave.s", "rts\n")
    expect run_command("rom small.cart src/maps") == refused("src/maps: it already exists")
    expect run_command("extract small.cart .") == refused(".: it already exists")
    expect run_command("rom small.cart .") == CommandResult {
      stdout: "2 assets, 18 bytes end to end, 14 bytes used, 14 bytes in 1 bank\n",
    }

    expect read_file("rom.bin") == "dragontailspin"
  })
}

table Writer | command: Str | name: Str {
  rom        | "rom"        | "rom.bin"
  extract    | "extract"    | "tune"
}

// Ways to name src/mine.
table Spelling     | path: Str {
  plain            | "src/mine"
  slash            | "src/mine/"
  dot              | "src/mine/."
  dots             | "./src//mine/././."
  from_root        | "/here/src/mine"
  by_way_of_parent | "small/../src/mine/./"
  as_parent        | "src/mine/saves/.."  // This can only name a folder that has others in it.
}

type Target =
  | nothing
  | empty_folder
  | earlier_rom
  | used_folder
  | file
  | link_to_empty
  | link_to_rom

type FolderMode = Int where 0 <= it <= 0o3777

test "a folder that's free is written to and keeps its identity, however it's named" (
  writer: Writer,
  drawn: Spelling,
  target: Target,
  mode: FolderMode,
  user: u8,
  group: u8,
) with scenarios {
  with_earlier_rom(() => {
    make_folder("src")
    make_folder("empty")
    is_folder = target is :empty_folder | :earlier_rom | :used_folder
    if is_folder { make_folder("src/mine", mode | 0o700, user, group) }
    if target is :earlier_rom | :used_folder { write_file("src/mine/saves/.keep", "mine") }
    if target is :earlier_rom {
      for name in ["rom.bin", "assets.inc"] { write_file("src/mine/{name}", "") }
    }

    if target is :file { write_file("src/mine", "mine") }
    if target is :link_to_empty | :link_to_rom {
      to: Path = if target is :link_to_rom { "../out" } else { "../empty" }
      main_host()
        .run_function(() => file_details.make_symlink(to, "src/mine") catch e { panic("{e}") })
    }

    spelling = if drawn is :as_parent and target is not :earlier_rom | :used_folder {
      Spelling.plain
    } else {
      drawn
    }

    before = if is_folder { identity_of("src/mine") } else { none }
    outcome = run_command("{writer.command} small.cart {spelling.path}")
    if target is :nothing | :empty_folder or (target is :earlier_rom and writer is :rom) {
      expect outcome == run_command("{writer.command} small.cart fresh")
      expect run_command("pack src/mine mine.cart") == run_command("pack fresh fresh.cart")
      expect read_file_bytes("mine.cart") == read_file_bytes("fresh.cart")
      expect names_in("src/mine").filter(name => name != "saves") == names_in("fresh")
    } else {
      expect outcome == refused("{spelling.path}: it already exists")
      expect read_file_bytes("empty/{writer.name}") is none and rom_in("out") != small_rom
    }

    if is_folder { expect identity_of("src/mine") == before }
  })
}

test "whatever fails, a folder that was empty keeps its identity" with scenarios {
  with_small_game(() => {
    make_folder("mine")
    before = identity_of("mine")
    command = each("rom", "extract")
    _ = simulate(() => run_command("{command} small.cart mine"))
    expect identity_of("mine") == before
  })
}

test "a refused run leaves an empty folder empty" with scenarios {
  with_small_game(() => {
    make_folder("mine")
    for (cart, names) in [
      ("clash", ["+", "a", "a/b"]),
      ("scratch", ["+", ".partial-tree-of-extract", "a"]),
    ] {
      write_file(cart, samples.encode(names.map(name => Entry { name, start: 0, size: 1 }), "!"))
    }

    arguments = each("extract clash", "extract scratch", "rom small.cart --bank-size 9")
    outcome = run_command("{arguments} mine")
    expect outcome.exit_code == 1 and outcome == run_command("{arguments} fresh")
    expect names_in("mine").is_empty()
  })
}

test "a full disk leaves an empty folder empty" with scenarios {
  with_small_game(() => {
    make_folder("mine")
    free_bytes = each(0, 5, 15)
    main_host().edit_disk(disk => { disk.free_bytes = free_bytes })
    outcome = run_command("{each("rom", "extract")} small.cart mine")
    expect outcome.exit_code == 1 and outcome.stderr.ends_with(": the disk is full\n")
    expect names_in("mine").is_empty()
  })
}

test "two runs that fill one folder act as if one ran after the other" with scenarios {
  with_small_game(() => {
    make_folder("mine")
    first = each("rom small.cart mine", "extract small.cart mine")
    second = each("rom small.cart mine --bank-size 12", "extract small.cart mine")
    check_concurrent(first, second, busy: ["busy"])
  })
}

test "a file that appears while a folder is being filled isn't replaced" with scenarios {
  with_small_game(() => {
    make_folder("mine")
    (command, name) = each(("rom", "rom.bin"), ("rom", "assets.inc"), ("extract", "tune"))
    operation = each(1..=200)
    (_, meanwhile) = sim.pause_at_file_operation(
      operation,
      1m,
      () => run_command("{command} small.cart mine"),
      _ => write_file("mine/{name}", "notes"),
    )

    if operation == 200 { expect meanwhile is none }  // So no operation was left out.
    if meanwhile is not none { expect read_file("mine/{name}") == "notes" }
  })
}
