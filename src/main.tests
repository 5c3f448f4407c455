// The tests in commands/ run the real main on a simulated machine. This has the setups and helpers
// that they share, and the tests that aren't about any one command.
import file_details
import io
import server/scenarios {
  CommandResult, main_host, read_file, read_file_bytes, run_command, write_file,
}

// Runs a test's commands on a machine that has just these files.
pub fn with_files(files: [(Str, [u8])], scene: fn()) {
  scenarios.run(main, autostart: false, files: files, scene)
}

pub fn with_empty_disk(scene: fn()) { with_files([], scene) }

// The folder `game` has five assets, and `other` has one.
pub fn with_game(scene: fn()) {
  files = [
    ("game/sprites/dragon", "dragontail".bytes),
    ("game/sprites/wyvern", "dragontail".bytes),
    ("game/tunes/bass", "tailspin".bytes),
    ("game/maps/cave", "rag".bytes),
    ("game/maps/void", "".bytes),
    ("other/x", "x".bytes),
  ]

  with_files(files, scene)
}

// Like `with_game`, once `game` has been packed into the file `cart`.
pub fn with_packed_game(scene: fn()) {
  with_game(() => {
    expect run_command("pack game cart").exit_code == 0
    scene()
  })
}

pub const game_summary =
  "5 assets, 31 bytes end to end, 14 bytes packed, 150 bytes with the directory\n"

// The folder `small` has two assets, which have been packed into `small.cart`.
pub fn with_small_game(scene: fn()) {
  with_files([("small/dragon", "dragontail".bytes), ("small/tune", "tailspin".bytes)], () => {
    expect run_command("pack small small.cart") == CommandResult { stdout: small_summary }
    scene()
  })
}

pub const small_summary =
  "2 assets, 18 bytes end to end, 14 bytes packed, 68 bytes with the directory\n"

// Like `with_small_game`, once a ROM of four banks has been built into the folder `out`.
pub fn with_earlier_rom(scene: fn()) {
  with_small_game(() => {
    build = "rom small.cart out --bank-size 12 --banks 4 --base 0x8000"
    expect run_command(build) == CommandResult {
      stdout: "2 assets, 18 bytes end to end, 18 bytes used, 48 bytes in 4 banks\n",
    }

    scene()
  })
}

pub data RomFiles { image: List<u8>?, addresses: Text? }

pub fn rom_in(folder: Str) -> RomFiles {
  RomFiles {
    image: read_file_bytes("{folder}/rom.bin"),
    addresses: read_file("{folder}/assets.inc"),
  }
}

// The ROM of `small.cart`, when no option is given.
pub const small_rom = RomFiles {
  image: concat(["dragontailspin"]),
  addresses: "BANK_DRAGON = 0\nADDR_DRAGON = 0\nSIZE_DRAGON = 10\n"
    + "BANK_TUNE = 0\nADDR_TUNE = 6\nSIZE_TUNE = 8\n",
}

pub fn refused(message: Str) -> CommandResult {
  CommandResult { exit_code: 1, stderr: "cartpack: {message}\n" }
}

// Everything that's directly in the folder, hidden or not.
pub fn names_in(folder: Path) -> List<Text> {
  main_host().run_function(() => io.list_names(folder) catch e { panic("{e}") })
}

pub fn make_folder(folder: Path, mode: Int = 0o2770, user: Int = 0, group: Int = 50) {
  main_host().run_function(() => {
    {
      io.make_folders(folder)
      file_details.chown(folder, user, group)
      file_details.chmod(folder, mode)
      io.sync(folder)
    } catch e {
      panic("{e}")
    }
  })
}

test "a wrong command line exits with 2" with scenarios {
  with_game(() => {
    expect run_command(
      each("", "pack game", "squash game cart", "shares cart --at-least 0")
    ).exit_code == 2
  })
}

test "a game goes through every command, and comes back as it was" with scenarios {
  assets = [
    ("maps/cave", "rag"),
    ("maps/void", ""),
    ("sprites/dragon", "dragonscaletail"),
    ("sprites/wyvern", "dragonscaletail"),
    ("tunes/bass", "scaletailspin"),
    ("tunes/horn", "nag"),
  ]

  with_empty_disk(() => {
    for (name, contents) in assets { write_file("saga/{name}", contents) }
    packed = CommandResult {
      stdout: "6 assets, 49 bytes end to end, 21 bytes packed, 179 bytes with the directory\n",
    }

    expect run_command("pack saga saga.cart") == packed

    all_shares = """
      sprites/dragon = sprites/wyvern: identical, 15 bytes
      sprites/dragon[1..4] = maps/cave[0..3]: 3 bytes, 726167
      sprites/dragon[6..15] = tunes/bass[0..9]: 9 bytes, 7363616c65746169...
      tunes/bass[12..13] = tunes/horn[0..1]: 1 byte, 6e
      """
    expect run_command("shares saga.cart") == CommandResult { stdout: "{all_shares}\n" }

    wyvern_shares = """
      sprites/wyvern[0..15] = sprites/dragon[0..15]: 15 bytes, 647261676f6e7363...
      sprites/wyvern[6..15] = tunes/bass[0..9]: 9 bytes, 7363616c65746169...
      """
    expect run_command("shares saga.cart sprites/wyvern --at-least 4")
      == CommandResult { stdout: "{wyvern_shares}\n" }

    expect run_command("extract saga.cart copy") == CommandResult {}
    for (name, contents) in assets { expect read_file("copy/{name}") == contents }
    expect names_in("copy") == names_in("saga")
    for folder in names_in("saga") {
      expect names_in("copy/{folder}") == names_in("saga/{folder}")
    }

    expect run_command("pack copy copy.cart") == packed
    expect run_command("cat copy.cart maps") == refused("maps: the cartridge has no such asset")

    write_file("cut.cart", "OCP1 and no more")
    expect run_command("list cut.cart") == refused("cut.cart: the cartridge is truncated")

    outcome = run_command("rom saga.cart out --banks 2")
    expect outcome.exit_code == 2 and outcome.stdout == ""
    expect outcome.stderr.contains("--banks needs --bank-size")
  })
}
