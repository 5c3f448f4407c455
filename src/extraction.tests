// These tests take the parallel way with a few files.
import server/scenarios {
  CommandResult, check_all_or_nothing, check_concurrent, read_file, run_command,
}
import ./cartridge { Entry }
import ./samples

// With a third argument, it makes no second try, which could hide a fault in the first.
fn parallel_main() -> u8 {
  args = Env.args()
  [from, to, ..] = args else return 2
  {
    image = io.read("{from}")
    packed = cartridge.decode(image)
    target = Target { path: "{to}", typed: "the folder" }
    if args.size > 2 {
      extract_in_parallel(packed, target.path)
    } else {
      extract(packed, target, 0)
    }
  } catch _ {
    return 1
  }

  0
}

// Runs commands on a machine whose file `cart` has these names. Each asset is one letter.
fn with_cartridge(names: [Str], scene: fn()) {
  entries = List.filled_by(names.size, i => Entry { name: names[i].bytes, start: u32(i), size: 1 })
  image = samples.encode(entries, "abcdefgh")
  scenarios.run(parallel_main, autostart: false, files: [("cart", image[..])], scene)
}

test "every file is written once, wherever its folder's jobs are cut" with scenarios {
  names = ["+", ",", ".hidden", "a", "b/c/d", "b/c/e", "b/f", "g"]
  with_cartridge(names, () => {
    expect run_command("cart out once") == CommandResult {}
    for i, name in names { expect read_file("out/{name}") == "abcdefgh"[i..i + 1] }
  })
}

test "a name that's both a file's and a folder's leaves nothing behind" with scenarios {
  with_cartridge(["+", "a", "a/b"], () => {
    expect run_command("cart out once").exit_code == 1
    expect read_file("out/a/b") is none
  })
}

test "whatever fails, the cores write every asset or none" with scenarios {
  with_cartridge(["a", "b/c", "d"], () => check_all_or_nothing("cart out"))
}

test "of two runs at once, one makes the folder" with scenarios {
  with_cartridge(["a", "b/c", "d"], () => check_concurrent("cart out once", "cart out once"))
}
