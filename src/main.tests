// These tests run the real main on a simulated machine.
import file_details
import io
import sim
import server/scenarios {
  CommandResult, check_all_or_nothing, check_concurrent, main_host, power_loss, read_file,
  read_file_bytes, run_command, write_file,
}
import ./cartridge { Entry }
import ./samples

// Runs a test's commands on a machine that has just these files.
fn with_files(files: [(Str, [u8])], scene: fn()) {
  scenarios.run(main, autostart: false, files: files, scene)
}

pub fn with_empty_disk(scene: fn()) { with_files([], scene) }

// The folder `game` has five assets, and `other` has one.
pub fn with_game(scene: fn()) {
  files = [
    ("game/sprites/dragon", "dragontail".bytes),
    ("game/sprites/wyvern", "dragontail".bytes),
    ("game/tunes/bass", "tailspin".bytes),
    ("game/maps/cave", "rag".bytes),
    ("game/maps/void", "".bytes),
    ("other/x", "x".bytes),
  ]

  with_files(files, scene)
}

// Like `with_game`, once `game` has been packed into the file `cart`.
pub fn with_packed_game(scene: fn()) {
  with_game(() => {
    expect run_command("pack game cart").exit_code == 0
    scene()
  })
}

pub const game_summary =
  "5 assets, 31 bytes end to end, 14 bytes packed, 150 bytes with the directory\n"

// The folder `small` has two assets, which have been packed into `small.cart`.
pub fn with_small_game(scene: fn()) {
  with_files([("small/dragon", "dragontail".bytes), ("small/tune", "tailspin".bytes)], () => {
    expect run_command("pack small small.cart") == CommandResult { stdout: small_summary }
    scene()
  })
}

pub const small_summary =
  "2 assets, 18 bytes end to end, 14 bytes packed, 68 bytes with the directory\n"

pub fn refused(message: Str) -> CommandResult {
  CommandResult { exit_code: 1, stderr: "cartpack: {message}\n" }
}

// Everything that's directly in the folder, hidden or not.
pub fn names_in(folder: Path) -> List<Text> {
  main_host().run_function(() => io.list_names(folder) catch e { panic("{e}") })
}

test "a wrong command line exits with 2" with scenarios {
  with_game(() => {
    expect run_command(
      each("", "pack game", "squash game cart", "shares cart --at-least 0")
    ).exit_code == 2
  })
}

// The folder `quest` has six assets, which fill two small banks. They've been packed into
// `quest.cart`.
fn with_quest(scene: fn()) {
  files = [
    ("quest/blank", "".bytes),
    ("quest/dragon", "dragontail".bytes),
    ("quest/horn", "rago".bytes),
    ("quest/maps/cave-1", "xy".bytes),
    ("quest/tune", "tailspin".bytes),
    ("quest/tunes/é", "spinach".bytes),
  ]

  with_files(files, () => {
    expect run_command("pack quest quest.cart") == CommandResult {
      stdout: "6 assets, 31 bytes end to end, 19 bytes packed, 149 bytes with the directory\n",
    }

    scene()
  })
}

test "rom makes banks, and a table of addresses" with scenarios {
  with_quest(() => {
    expect run_command("rom quest.cart out --bank-size 12 --base 0x8000") == CommandResult {
      stdout: "6 assets, 31 bytes end to end, 23 bytes used, 24 bytes in 2 banks\n",
    }

    expect read_file_bytes("out/rom.bin") == concat(["dragontailxytailspinach", [u8(0xff)]])
    addresses = """
      BANK_BLANK = 0
      ADDR_BLANK = 32768
      SIZE_BLANK = 0
      BANK_DRAGON = 0
      ADDR_DRAGON = 32768
      SIZE_DRAGON = 10
      BANK_HORN = 0
      ADDR_HORN = 32769
      SIZE_HORN = 4
      BANK_MAPS_CAVE_1 = 0
      ADDR_MAPS_CAVE_1 = 32778
      SIZE_MAPS_CAVE_1 = 2
      BANK_TUNE = 1
      ADDR_TUNE = 32768
      SIZE_TUNE = 8
      BANK_TUNES_C3A9 = 1
      ADDR_TUNES_C3A9 = 32772
      SIZE_TUNES_C3A9 = 7
      """

    expect read_file("out/assets.inc") == "{addresses}\n"
    expect names_in("out") == ["assets.inc", "rom.bin"]

    // A ROM's own folder can be packed.
    expect run_command("pack out out.cart") == CommandResult {
      stdout: "2 assets, 349 bytes end to end, 349 bytes packed, 410 bytes with the directory\n",
    }

    expect run_command("cat out.cart assets.inc") == CommandResult { stdout: "{addresses}\n" }
  })
}

test "with no bank size, the ROM is the packed data" with scenarios {
  with_quest(() => {
    expect run_command("rom quest.cart flat") == CommandResult {
      stdout: "6 assets, 31 bytes end to end, 19 bytes used, 19 bytes in 1 bank\n",
    }

    expect read_file("flat/rom.bin") == "dragontailspinachxy"
  })
}

test "a ROM is padded to the banks of its chip" with scenarios {
  with_quest(() => {
    expect run_command("rom quest.cart chip --bank-size 0x20 --banks 2") == CommandResult {
      stdout: "6 assets, 31 bytes end to end, 19 bytes used, 64 bytes in 2 banks\n",
    }

    expect read_file_bytes("chip/rom.bin") == concat(["dragontailspinachxy", [u8(0xff); 45]])
  })
}

test "rom gives the first refusal that applies, and makes nothing" with scenarios {
  with_quest(() => {
    write_file("quest/Horn", "rago")
    expect run_command("pack quest clash.cart").exit_code == 0
    (arguments, message) = each(
      ("quest.cart --bank-size 9", "dragon: its 10 bytes don't fit in a bank"),
      ("quest.cart --bank-size 12 --banks 1", "the assets need 2 banks"),
      ("quest.cart --bank-size 0x10000 --banks 0x10000", "the ROM has to be under 4 GiB"),
      ("clash.cart --bank-size 7 --banks 0xffffffff", "dragon: its 10 bytes don't fit in a bank"),
      ("clash.cart --bank-size 12 --banks 1", "Horn and horn have the same symbol"),
      ("clash.cart --bank-size 12 --banks 0xffffffff", "Horn and horn have the same symbol"),
    )

    before = names_in(".")
    expect run_command("rom {arguments} out") == refused(message)
    expect names_in(".") == before
  })
}

test "wrong options for rom exit with 2" with scenarios {
  with_quest(() => {
    outcome = run_command(
      "rom quest.cart {each("", "out --banks 2", "out --bank-size 0", "out --base 1k")}"
    )
    expect outcome.exit_code == 2 and outcome.stdout == "" and read_file("out/rom.bin") is none
  })
}

test "rom leaves a folder that's in use alone" with scenarios {
  with_quest(() => {
    target = each("quest", "quest/horn")
    refusal = refused("{target}: it already exists")
    expect run_command("extract quest.cart {target}") == refusal
    expect run_command("rom quest.cart {target} --bank-size 12") == refusal
    expect read_file("quest/horn") == "rago" and read_file_bytes("quest/rom.bin") is none
  })
}

test "whatever fails, rom writes both files or neither" with scenarios {
  with_quest(() => {
    expect run_command("rom quest.cart fresh --bank-size 12").exit_code == 0
    outcome = simulate(() => run_command("rom quest.cart out --bank-size 12"))
    if outcome.exit_code == 0 { power_loss() }

    if outcome.exit_code == 0 or names_in(".").has("out") {
      expect rom_in("out") == rom_in("fresh") and names_in("out") == ["assets.inc", "rom.bin"]
    }
  })
}

// The second run may be replacing the first one's ROM, so the files are compared once it's done.
test "whatever stops rom from making its folder, running it again finishes the work"
    with scenarios {
  with_quest(() => {
    check_all_or_nothing("rom quest.cart out --bank-size 12", reads: ["list quest.cart"])
  })
}

test "of two runs of rom at once, one makes the folder" with scenarios {
  // The other replaces its ROM, or else is told that the folder is busy and can then be run again.
  with_quest(() => {
    check_concurrent("rom quest.cart out", "rom quest.cart out --bank-size 12", busy: ["busy"])
  })
}

const old_build = "rom small.cart out --bank-size 12 --banks 4 --base 0x8000"
const new_build = "rom small.cart out"

// Like `with_small_game`, once the old build has put a ROM in the folder `out`.
fn with_earlier_rom(scene: fn()) {
  with_small_game(() => {
    expect run_command(old_build) == CommandResult {
      stdout: "2 assets, 18 bytes end to end, 18 bytes used, 48 bytes in 4 banks\n",
    }

    scene()
  })
}

data RomFiles { image: List<u8>?, addresses: Text? }

fn rom_in(folder: Str) -> RomFiles {
  RomFiles {
    image: read_file_bytes("{folder}/rom.bin"),
    addresses: read_file("{folder}/assets.inc"),
  }
}

// The ROM of `small.cart`, when no option is given.
const small_rom = RomFiles {
  image: concat(["dragontailspin"]),
  addresses: "BANK_DRAGON = 0\nADDR_DRAGON = 0\nSIZE_DRAGON = 10\n"
    + "BANK_TUNE = 0\nADDR_TUNE = 6\nSIZE_TUNE = 8\n",
}

fn expect_new_build_works() {
  expect run_command(new_build) == CommandResult {
    stdout: "2 assets, 18 bytes end to end, 14 bytes used, 14 bytes in 1 bank\n",
  }

  expect rom_in("out") == small_rom
}

test "rom builds again into the folder that it made" with scenarios {
  with_earlier_rom(() => {
    expect_new_build_works()
    expect run_command("rom small.cart out --bank-size 12 --banks 1")
      == refused("the assets need 2 banks")
    expect run_command("extract small.cart out") == refused("out: it already exists")
    expect rom_in("out") == small_rom and names_in("out") == ["assets.inc", "rom.bin"]

    // A ROM's own folder can be packed.
    expect run_command("pack out out.cart") == CommandResult {
      stdout: "2 assets, 105 bytes end to end, 105 bytes packed, 166 bytes with the directory\n",
    }

    expect small_rom.addresses == run_command("cat out.cart assets.inc").stdout
  })
}

test "rom leaves source files alone, though they're named as a ROM's are" with scenarios {
  with_small_game(() => {
    write_file("src/rom.bin", "boot")
    write_file("src/assets.inc", "BANKS = 4\n")
    expect run_command("rom small.cart src") == refused("src: it already exists")
    expect read_file("src/rom.bin") == "boot" and read_file("src/assets.inc") == "BANKS = 4\n"
  })
}

test "whatever else is beside an earlier ROM stays" with scenarios {
  with_earlier_rom(() => {
    others = ["out/notes", "out/.gitignore", "out/saves/rom.bin"]
    for path in others { write_file(path, "mine") }
    expect_new_build_works()
    for path in others { expect read_file(path) == "mine" }
  })
}

test "any build over any other gives just what a first run does" with scenarios {
  with_earlier_rom(() => {
    write_file("nothing.cart", samples.encode([], ""))
    builds = ["small.cart", "small.cart --bank-size 99 --base 1", "nothing.cart"]
    expect run_command("rom {each(builds)} out").exit_code == 0
    later = each(builds)
    expect run_command("rom {later} out") == run_command("rom {later} fresh")
    expect rom_in("out") == rom_in("fresh")
  })
}

test "two runs that replace one ROM take turns" with scenarios {
  with_earlier_rom(() => check_concurrent(new_build, "rom small.cart out --bank-size 12"))
}

test "a folder that can't be opened is refused as extract refuses it" with scenarios {
  with_quest(() => {
    mode = each(0o000, 0o100, 0o300, 0o400, 0o500)
    main_host().run_function(() => file_details.chmod("quest", mode) catch e { panic("{e}") })
    expect run_command("rom quest.cart quest") == run_command("extract quest.cart quest")
  })
}

test "whatever stops rom from replacing a ROM, running it again finishes the work" with scenarios {
  with_earlier_rom(() => check_all_or_nothing(new_build, reads: ["list small.cart"]))
}

test "whatever fails, rom.bin is never beside another build's assets.inc" with scenarios {
  with_earlier_rom(() => {
    old_rom = rom_in("out")
    write_file("out/notes", "mine")
    outcome = simulate(() => run_command(new_build))
    if each(false, true) { power_loss() }

    left = rom_in("out")
    expect left == small_rom or (outcome.exit_code != 0 and (left == old_rom or left.image is none))
    expect read_file("out/notes") == "mine"
    expect_new_build_works()
  })
}

test "a ROM that the disk has no room for leaves the earlier one, and nothing else" with scenarios {
  with_earlier_rom(() => {
    old_rom = rom_in("out")

    // There may be room for rom.bin, but there's none for assets.inc.
    free_bytes = each(0, 5, 20)
    main_host().edit_disk(disk => { disk.free_bytes = free_bytes })
    outcome = run_command(new_build)
    expect outcome
      == refused("out/{if free_bytes < 14 { "rom.bin" } else { "assets.inc" }}: the disk is full")

    expect rom_in("out") == old_rom and names_in("out") == ["assets.inc", "rom.bin"]
  })
}

// The folder's inode, mode, owner and group.
fn identity_of(folder: Path) -> (Int, Int, Int, Int) {
  main_host().run_function(() => {
    details =
      (file_details.metadata(folder, follow: false) catch _ { none }) else panic("it's gone")
    (details.inode, details.mode, details.user, details.group)
  })
}

pub fn make_folder(folder: Path, mode: Int = 0o2770, user: Int = 0, group: Int = 50) {
  main_host().run_function(() => {
    {
      io.make_folders(folder)
      file_details.chown(folder, user, group)
      file_details.chmod(folder, mode)
      io.sync(folder)
    } catch e {
      panic("{e}")
    }
  })
}

test "an empty folder is filled, and stays the same folder" with scenarios {
  with_small_game(() => {
    (mode, user) = each((0o777, 1000), (0o2770, 0))
    make_folder("mine", mode, user)
    before = identity_of("mine")
    (command, name, contents) =
      each(("rom", "rom.bin", "dragontailspin"), ("extract", "tune", "tailspin"))
    expect run_command("{command} small.cart mine").exit_code == 0
    expect read_file("mine/{name}") == contents and identity_of("mine") == before
  })
}

test "a dot names the working folder, and a refusal has the path as it was typed" with scenarios {
  with_small_game(() => {
    write_file("rom.bin", "old")
    write_file("assets.inc", "BANK_OLD = 0\n")
    write_file("src/maps/cave.s", "rts\n")
    expect run_command("rom small.cart src/maps") == refused("src/maps: it already exists")
    expect run_command("extract small.cart .") == refused(".: it already exists")
    expect run_command("rom small.cart .") == CommandResult {
      stdout: "2 assets, 18 bytes end to end, 14 bytes used, 14 bytes in 1 bank\n",
    }

    expect read_file("rom.bin") == "dragontailspin"
  })
}

table Writer | command: Str | name: Str {
  rom        | "rom"        | "rom.bin"
  extract    | "extract"    | "tune"
}

// Ways to name src/mine.
table Spelling     | path: Str {
  plain            | "src/mine"
  slash            | "src/mine/"
  dot              | "src/mine/."
  dots             | "./src//mine/././."
  from_root        | "/here/src/mine"
  by_way_of_parent | "small/../src/mine/./"
  as_parent        | "src/mine/saves/.."  // This can only name a folder that has others in it.
}

type Target =
  | nothing
  | empty_folder
  | earlier_rom
  | used_folder
  | file
  | link_to_empty
  | link_to_rom

type FolderMode = Int where 0 <= it <= 0o3777

test "a folder that's free is written to and keeps its identity, however it's named" (
  writer: Writer,
  drawn: Spelling,
  target: Target,
  mode: FolderMode,
  user: u8,
  group: u8,
) with scenarios {
  with_earlier_rom(() => {
    make_folder("src")
    make_folder("empty")
    is_folder = target is :empty_folder | :earlier_rom | :used_folder
    if is_folder { make_folder("src/mine", mode | 0o700, user, group) }
    if target is :earlier_rom | :used_folder { write_file("src/mine/saves/.keep", "mine") }
    if target is :earlier_rom {
      for name in ["rom.bin", "assets.inc"] { write_file("src/mine/{name}", "") }
    }

    if target is :file { write_file("src/mine", "mine") }
    if target is :link_to_empty | :link_to_rom {
      to: Path = if target is :link_to_rom { "../out" } else { "../empty" }
      main_host()
        .run_function(() => file_details.make_symlink(to, "src/mine") catch e { panic("{e}") })
    }

    spelling = if drawn is :as_parent and target is not :earlier_rom | :used_folder {
      Spelling.plain
    } else {
      drawn
    }

    before = if is_folder { identity_of("src/mine") } else { none }
    outcome = run_command("{writer.command} small.cart {spelling.path}")
    if target is :nothing | :empty_folder or (target is :earlier_rom and writer is :rom) {
      expect outcome == run_command("{writer.command} small.cart fresh")
      expect run_command("pack src/mine mine.cart") == run_command("pack fresh fresh.cart")
      expect read_file_bytes("mine.cart") == read_file_bytes("fresh.cart")
      expect names_in("src/mine").filter(name => name != "saves") == names_in("fresh")
    } else {
      expect outcome == refused("{spelling.path}: it already exists")
      expect read_file_bytes("empty/{writer.name}") is none and rom_in("out") != small_rom
    }

    if is_folder { expect identity_of("src/mine") == before }
  })
}

test "whatever fails, a folder that was empty keeps its identity" with scenarios {
  with_small_game(() => {
    make_folder("mine")
    before = identity_of("mine")
    command = each("rom", "extract")
    _ = simulate(() => run_command("{command} small.cart mine"))
    expect identity_of("mine") == before
  })
}

test "whatever fails as rom fills a folder, there's a whole ROM or no rom.bin, and it can go on"
    with scenarios {
  with_small_game(() => {
    make_folder("mine")
    outcome = simulate(() => run_command("rom small.cart mine"))
    if each(false, true) { power_loss() }

    expect rom_in("mine") == small_rom or (outcome.exit_code != 0 and rom_in("mine").image is none)
    for folder in ["mine", "fresh"] {
      command = "rom small.cart {folder} --bank-size 12 --banks 4 --base 0x8000"
      expect run_command(command).exit_code == 0
    }

    expect rom_in("mine") == rom_in("fresh") and names_in("mine") == ["assets.inc", "rom.bin"]
  })
}

test "whatever stops rom from filling a folder, running it again finishes the work" with scenarios {
  with_small_game(() => {
    make_folder("mine")
    check_all_or_nothing("rom small.cart mine", reads: ["list small.cart"])
  })
}

test "a refused run leaves an empty folder empty" with scenarios {
  with_small_game(() => {
    make_folder("mine")
    for (cart, names) in [
      ("clash", ["+", "a", "a/b"]),
      ("scratch", ["+", ".partial-tree-of-extract", "a"]),
    ] {
      write_file(cart, samples.encode(names.map(name => Entry { name, start: 0, size: 1 }), "!"))
    }

    arguments = each("extract clash", "extract scratch", "rom small.cart --bank-size 9")
    outcome = run_command("{arguments} mine")
    expect outcome.exit_code == 1 and outcome == run_command("{arguments} fresh")
    expect names_in("mine").is_empty()
  })
}

test "a full disk leaves an empty folder empty" with scenarios {
  with_small_game(() => {
    make_folder("mine")
    free_bytes = each(0, 5, 15)
    main_host().edit_disk(disk => { disk.free_bytes = free_bytes })
    outcome = run_command("{each("rom", "extract")} small.cart mine")
    expect outcome.exit_code == 1 and outcome.stderr.ends_with(": the disk is full\n")
    expect names_in("mine").is_empty()
  })
}

test "two runs that fill one folder act as if one ran after the other" with scenarios {
  with_small_game(() => {
    make_folder("mine")
    first = each("rom small.cart mine", "extract small.cart mine")
    second = each("rom small.cart mine --bank-size 12", "extract small.cart mine")
    check_concurrent(first, second, busy: ["busy"])
  })
}

test "a file that appears while a folder is being filled isn't replaced" with scenarios {
  with_small_game(() => {
    make_folder("mine")
    (command, name) = each(("rom", "rom.bin"), ("rom", "assets.inc"), ("extract", "tune"))
    operation = each(1..=200)
    (_, meanwhile) = sim.pause_at_file_operation(
      operation,
      1m,
      () => run_command("{command} small.cart mine"),
      _ => write_file("mine/{name}", "notes"),
    )

    if operation == 200 { expect meanwhile is none }  // So no operation was left out.
    if meanwhile is not none { expect read_file("mine/{name}") == "notes" }
  })
}
