// What `list`, `cat` and `shares` print, and how every command refuses a bad cartridge.
import crc
import server/scenarios { CommandResult, read_file, read_file_bytes, run_command, write_file }
import ../cartridge { Entry }
import ../main { game_summary, refused, with_empty_disk, with_game, with_packed_game }
import ../samples

test "pack, and then list" with scenarios {
  with_game(() => {
    expect run_command("pack game cart") == CommandResult { stdout: game_summary }
    directory = """
           start       size  name
               1          3  maps/cave
               0          0  maps/void
               0         10  sprites/dragon
               0         10  sprites/wyvern
               6          8  tunes/bass
      """
    expect run_command("list cart") == CommandResult { stdout: "{directory}\n{game_summary}" }
  })
}

test "every asset comes back" with scenarios {
  with_packed_game(() => {
    expect run_command("extract cart out") == CommandResult {}
    for name in ["sprites/dragon", "sprites/wyvern", "tunes/bass", "maps/cave", "maps/void"] {
      original = read_file("game/{name}") else panic("it's in the game")
      expect read_file("out/{name}") == original
      expect run_command("cat cart {name}") == CommandResult { stdout: original }
    }

    expect run_command("cat cart maps") == refused("maps: the cartridge has no such asset")
  })
}

test "shares reports who shares what" with scenarios {
  with_packed_game(() => {
    twins = "sprites/dragon = sprites/wyvern: identical, 10 bytes\n"
    cave = "sprites/dragon[1..4] = maps/cave[0..3]: 3 bytes, 726167\n"
    bass = "sprites/dragon[6..10] = tunes/bass[0..4]: 4 bytes, 7461696c\n"
    expect run_command("shares cart") == CommandResult { stdout: twins + cave + bass }
    expect run_command("shares cart --at-least 4") == CommandResult { stdout: twins + bass }
  })
}

test "shares reports on one asset" with scenarios {
  with_packed_game(() => {
    lines = """
      sprites/wyvern[0..10] = sprites/dragon[0..10]: 10 bytes, 647261676f6e7461...
      sprites/wyvern[6..10] = tunes/bass[0..4]: 4 bytes, 7461696c
      """
    expect run_command("shares cart sprites/wyvern --at-least 4")
      == CommandResult { stdout: "{lines}\n" }
    expect run_command("shares cart maps/void") == CommandResult {}
    expect run_command("shares cart x") == refused("x: the cartridge has no such asset")
  })
}

// The commands that read a cartridge, which is in the file `bad`.
const readers: List<Text> = [
  "list bad", "extract bad out", "cat bad maps/cave", "shares bad", "rom bad out",
]

test "a damaged cartridge is refused" with scenarios {
  with_packed_game(() => {
    var image = read_file_bytes("cart") else panic("it was just packed")
    write_file("bad", image[..image.size - 1])
    for command in readers {
      expect run_command(command) == refused("bad: the cartridge is truncated")
    }

    image[image.size - 5] ^= 1
    write_file("bad", image)
    for command in readers {
      expect run_command(command) == refused("bad: the cartridge is damaged: its checksum is wrong")
    }

    image.store_le32(16, 12)
    write_file("bad", image)
    for command in readers {
      expect run_command(command)
        == refused("bad: directory entry 0 points outside the cartridge's data")
    }
  })
}

// The checksum may be mended, as a faulty packer would, so that the damage has to be found by
// itself.
test "every reader refuses what the decoder does, for the same reason" (
  place: u8,
  byte: u8,
  is_mended: Bool,
) with scenarios {
  with_packed_game(() => {
    var image = read_file_bytes("cart") else panic("it was just packed")
    image[place % image.size] = byte
    if is_mended {
      image.store_le32(image.size - 4, crc.crc32(0, image[..image.size - 4]))
    }

    write_file("bad", image)
    _ = cartridge.decode(image) catch damage {
      for command in readers { expect run_command(command) == refused("bad: {damage}") }
      return
    }

    for command in ["list bad", "shares bad"] { expect run_command(command).exit_code == 0 }
  })
}

test "a name that leads out of the folder is refused, however many assets there are"
    with scenarios {
  with_empty_disk(() => {
    // Hundreds of assets are extracted on all cores, and plain names take the quick check.
    count = each(1, 300)
    names = List.filled_by(count, i => "a/{i.zero_pad(3)}") + [each("b/../../x", "é/../../x")]
    write_file("bad", samples.encode(names.map(name => Entry { name, start: 0, size: 1 }), "!"))
    for command in readers {
      expect run_command(command) == refused("bad: directory entry {count} has a bad name")
    }

    expect read_file("x") is none and read_file("out/a/000") is none
  })
}
