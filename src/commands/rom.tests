// What `rom` makes, and what it replaces. What it shares with `extract` is in folders.tests.
import file_details
import server/scenarios {
  CommandResult, check_all_or_nothing, check_concurrent, main_host, power_loss, read_file,
  read_file_bytes, run_command, write_file,
}
import ../main {
  make_folder, names_in, refused, rom_in, small_rom, with_earlier_rom, with_files, with_small_game,
}
import ../samples

// The folder `quest` has six assets, which fill two small banks. They've been packed into
// `quest.cart`.
fn with_quest(scene: fn()) {
  files = [
    ("quest/blank", "".bytes),
    ("quest/dragon", "dragontail".bytes),
    ("quest/horn", "rago".bytes),
    ("quest/maps/cave-1", "xy".bytes),
    ("quest/tune", "tailspin".bytes),
    ("quest/tunes/é", "spinach".bytes),
  ]

  with_files(files, () => {
    expect run_command("pack quest quest.cart") == CommandResult {
      stdout: "6 assets, 31 bytes end to end, 19 bytes packed, 149 bytes with the directory\n",
    }

    scene()
  })
}

test "rom makes banks, and a table of addresses" with scenarios {
  with_quest(() => {
    expect run_command("rom quest.cart out --bank-size 12 --base 0x8000") == CommandResult {
      stdout: "6 assets, 31 bytes end to end, 23 bytes used, 24 bytes in 2 banks\n",
    }

    expect read_file_bytes("out/rom.bin") == concat(["dragontailxytailspinach", [u8(0xff)]])
    addresses = """
      BANK_BLANK = 0
      ADDR_BLANK = 32768
      SIZE_BLANK = 0
      BANK_DRAGON = 0
      ADDR_DRAGON = 32768
      SIZE_DRAGON = 10
      BANK_HORN = 0
      ADDR_HORN = 32769
      SIZE_HORN = 4
      BANK_MAPS_CAVE_1 = 0
      ADDR_MAPS_CAVE_1 = 32778
      SIZE_MAPS_CAVE_1 = 2
      BANK_TUNE = 1
      ADDR_TUNE = 32768
      SIZE_TUNE = 8
      BANK_TUNES_C3A9 = 1
      ADDR_TUNES_C3A9 = 32772
      SIZE_TUNES_C3A9 = 7
      """

    expect read_file("out/assets.inc") == "{addresses}\n"
    expect names_in("out") == ["assets.inc", "rom.bin"]

    // A ROM's own folder can be packed.
    expect run_command("pack out out.cart") == CommandResult {
      stdout: "2 assets, 349 bytes end to end, 349 bytes packed, 410 bytes with the directory\n",
    }

    expect run_command("cat out.cart assets.inc") == CommandResult { stdout: "{addresses}\n" }
  })
}

test "with no bank size, the ROM is the packed data" with scenarios {
  with_quest(() => {
    expect run_command("rom quest.cart flat") == CommandResult {
      stdout: "6 assets, 31 bytes end to end, 19 bytes used, 19 bytes in 1 bank\n",
    }

    expect read_file("flat/rom.bin") == "dragontailspinachxy"
  })
}

test "a ROM is padded to the banks of its chip" with scenarios {
  with_quest(() => {
    expect run_command("rom quest.cart chip --bank-size 0x20 --banks 2") == CommandResult {
      stdout: "6 assets, 31 bytes end to end, 19 bytes used, 64 bytes in 2 banks\n",
    }

    expect read_file_bytes("chip/rom.bin") == concat(["dragontailspinachxy", [u8(0xff); 45]])
  })
}

test "rom gives the first refusal that applies, and makes nothing" with scenarios {
  with_quest(() => {
    write_file("quest/Horn", "rago")
    expect run_command("pack quest clash.cart").exit_code == 0
    (arguments, message) = each(
      ("quest.cart --bank-size 9", "dragon: its 10 bytes don't fit in a bank"),
      ("quest.cart --bank-size 12 --banks 1", "the assets need 2 banks"),
      ("quest.cart --bank-size 0x10000 --banks 0x10000", "the ROM has to be under 4 GiB"),
      ("clash.cart --bank-size 7 --banks 0xffffffff", "dragon: its 10 bytes don't fit in a bank"),
      ("clash.cart --bank-size 12 --banks 1", "Horn and horn have the same symbol"),
      ("clash.cart --bank-size 12 --banks 0xffffffff", "Horn and horn have the same symbol"),
    )

    before = names_in(".")
    expect run_command("rom {arguments} out") == refused(message)
    expect names_in(".") == before
  })
}

test "wrong options for rom exit with 2" with scenarios {
  with_quest(() => {
    outcome = run_command(
      "rom quest.cart {each("", "out --banks 2", "out --bank-size 0", "out --base 1k")}"
    )
    expect outcome.exit_code == 2 and outcome.stdout == "" and read_file("out/rom.bin") is none
  })
}

test "rom leaves a folder that's in use alone" with scenarios {
  with_quest(() => {
    target = each("quest", "quest/horn")
    refusal = refused("{target}: it already exists")
    expect run_command("extract quest.cart {target}") == refusal
    expect run_command("rom quest.cart {target} --bank-size 12") == refusal
    expect read_file("quest/horn") == "rago" and read_file_bytes("quest/rom.bin") is none
  })
}

test "a folder that can't be opened is refused as extract refuses it" with scenarios {
  with_quest(() => {
    mode = each(0o000, 0o100, 0o300, 0o400, 0o500)
    main_host().run_function(() => file_details.chmod("quest", mode) catch e { panic("{e}") })
    expect run_command("rom quest.cart quest") == run_command("extract quest.cart quest")
  })
}

// Into a new folder.

test "whatever fails, rom writes both files or neither" with scenarios {
  with_quest(() => {
    expect run_command("rom quest.cart fresh --bank-size 12").exit_code == 0
    outcome = simulate(() => run_command("rom quest.cart out --bank-size 12"))
    if outcome.exit_code == 0 { power_loss() }

    if outcome.exit_code == 0 or names_in(".").has("out") {
      expect rom_in("out") == rom_in("fresh") and names_in("out") == ["assets.inc", "rom.bin"]
    }
  })
}

// The second run may be replacing the first one's ROM, so the files are compared once it's done.
test "whatever stops rom from making its folder, running it again finishes the work"
    with scenarios {
  with_quest(() => {
    check_all_or_nothing("rom quest.cart out --bank-size 12", reads: ["list quest.cart"])
  })
}

test "of two runs of rom at once, one makes the folder" with scenarios {
  // The other replaces its ROM, or else is told that the folder is busy and can then be run again.
  with_quest(() => {
    check_concurrent("rom quest.cart out", "rom quest.cart out --bank-size 12", busy: ["busy"])
  })
}

// Into an empty folder.

test "whatever fails as rom fills a folder, there's a whole ROM or no rom.bin, and it can go on"
    with scenarios {
  with_small_game(() => {
    make_folder("mine")
    outcome = simulate(() => run_command("rom small.cart mine"))
    if each(false, true) { power_loss() }

    expect rom_in("mine") == small_rom or (outcome.exit_code != 0 and rom_in("mine").image is none)
    for folder in ["mine", "fresh"] {
      command = "rom small.cart {folder} --bank-size 12 --banks 4 --base 0x8000"
      expect run_command(command).exit_code == 0
    }

    expect rom_in("mine") == rom_in("fresh") and names_in("mine") == ["assets.inc", "rom.bin"]
  })
}

test "whatever stops rom from filling a folder, running it again finishes the work" with scenarios {
  with_small_game(() => {
    make_folder("mine")
    check_all_or_nothing("rom small.cart mine", reads: ["list small.cart"])
  })
}

// Over an earlier ROM.

const new_build = "rom small.cart out"

fn expect_new_build_works() {
  expect run_command(new_build) == CommandResult {
    stdout: "2 assets, 18 bytes end to end, 14 bytes used, 14 bytes in 1 bank\n",
  }

  expect rom_in("out") == small_rom
}

test "rom builds again into the folder that it made" with scenarios {
  with_earlier_rom(() => {
    expect_new_build_works()
    expect run_command("rom small.cart out --bank-size 12 --banks 1")
      == refused("the assets need 2 banks")
    expect run_command("extract small.cart out") == refused("out: it already exists")
    expect rom_in("out") == small_rom and names_in("out") == ["assets.inc", "rom.bin"]

    // A ROM's own folder can be packed.
    expect run_command("pack out out.cart") == CommandResult {
      stdout: "2 assets, 105 bytes end to end, 105 bytes packed, 166 bytes with the directory\n",
    }

    expect small_rom.addresses == run_command("cat out.cart assets.inc").stdout
  })
}

test "rom leaves source files alone, though they're named as a ROM's are" with scenarios {
  with_small_game(() => {
    write_file("src/rom.bin", "boot")
    write_file("src/assets.inc", "BANKS = 4\n")
    expect run_command("rom small.cart src") == refused("src: it already exists")
    expect read_file("src/rom.bin") == "boot" and read_file("src/assets.inc") == "BANKS = 4\n"
  })
}

test "whatever else is beside an earlier ROM stays" with scenarios {
  with_earlier_rom(() => {
    others = ["out/notes", "out/.gitignore", "out/saves/rom.bin"]
    for path in others { write_file(path, "mine") }
    expect_new_build_works()
    for path in others { expect read_file(path) == "mine" }
  })
}

test "any build over any other gives just what a first run does" with scenarios {
  with_earlier_rom(() => {
    write_file("nothing.cart", samples.encode([], ""))
    builds = ["small.cart", "small.cart --bank-size 99 --base 1", "nothing.cart"]
    expect run_command("rom {each(builds)} out").exit_code == 0
    later = each(builds)
    expect run_command("rom {later} out") == run_command("rom {later} fresh")
    expect rom_in("out") == rom_in("fresh")
  })
}

test "two runs that replace one ROM take turns" with scenarios {
  with_earlier_rom(() => check_concurrent(new_build, "rom small.cart out --bank-size 12"))
}

test "whatever stops rom from replacing a ROM, running it again finishes the work" with scenarios {
  with_earlier_rom(() => check_all_or_nothing(new_build, reads: ["list small.cart"]))
}

test "whatever fails, rom.bin is never beside another build's assets.inc" with scenarios {
  with_earlier_rom(() => {
    old_rom = rom_in("out")
    write_file("out/notes", "mine")
    outcome = simulate(() => run_command(new_build))
    if each(false, true) { power_loss() }

    left = rom_in("out")
    expect left == small_rom or (outcome.exit_code != 0 and (left == old_rom or left.image is none))
    expect read_file("out/notes") == "mine"
    expect_new_build_works()
  })
}

test "a ROM that the disk has no room for leaves the earlier one, and nothing else" with scenarios {
  with_earlier_rom(() => {
    old_rom = rom_in("out")

    // There may be room for rom.bin, but there's none for assets.inc.
    free_bytes = each(0, 5, 20)
    main_host().edit_disk(disk => { disk.free_bytes = free_bytes })
    outcome = run_command(new_build)
    expect outcome
      == refused("out/{if free_bytes < 14 { "rom.bin" } else { "assets.inc" }}: the disk is full")

    expect rom_in("out") == old_rom and names_in("out") == ["assets.inc", "rom.bin"]
  })
}
