// cartpack: the command line.

import cli
import error
import file_trees
import io
import printf
import system
import ./asset_folder
import ./builder
import ./byte_strings
import ./cartridge { Cartridge }
import ./report
import ./sharing { Threshold }

// Packs sprites, tunes and maps into a cartridge, overlapping them wherever their bytes agree.
data Options { command: Command }

type Command =
  | pack(folder: cli.File, cartridge: cli.File)     // pack every file below a folder
  | list(cartridge: cli.File)                       // show where each asset lies
  | extract(cartridge: cli.File, folder: cli.File)  // write every asset into a new folder
  | cat(cartridge: cli.File, asset: Text)           // write one asset to standard output
  | shares(cartridge: cli.File, Shares)             // report which assets share bytes

data Shares {
  asset: Text?,             // report only on this asset
  at_least: Threshold = 1,  // leave out those that share fewer than N bytes
}

Options is cli.Cli { command as "COMMAND" }
Shares is cli.Cli { asset as "ASSET", at_least as "--at-least N" }

// A failure that's ready to be shown to the user.
type Refusal { message: Text }

const too_large = "the assets and their cartridge each have to be under 4 GiB"

fn build(folder: Path) -> List<u8> {
  builder.build(asset_folder.read(folder)) catch e {
    message = match e {
      asset_folder.NotPlain(odd) => "{odd.path}: it isn't a plain file or a folder"
      builder.BadName(bad) => {
        name = printf.replace_control_chars(bad.name)
        "{name}: a name has to be UTF-8, with no control characters"
      }
      byte_strings.TooLarge(_) | cartridge.TooLarge(_) => too_large
      io.Error(failure) => failure.unquoted()
    }

    fail Refusal { message }
  }
}

fn pack(folder: Path, out: Path) {
  if io.is_within(out, folder) {
    fail Refusal { message: "{out}: the cartridge can't be inside the folder that's being packed" }
  }

  image = build(folder)
  io.save(out, image)
  Console.print(report.summary(decode(image, out), image.size))
}

fn decode(image: [u8], path: Path) -> Cartridge {
  from image

  cartridge.decode(image) catch e { fail Refusal { message: "{path}: {e}" } }
}

fn list(path: Path) {
  image = io.read(path)
  decoded = decode(image, path)
  report.directory(decoded.entries, line => Console.print(line))
  Console.print(report.summary(decoded, image.size))
}

// The folder appears whole or not at all, and only if its name is free or it's empty.
fn extract(path: Path, folder: Path) {
  image = io.read(path)
  decoded = decode(image, path)
  options = system.TreeOptions {
    max_total_bytes: Size.largest(),
    max_entries: Size.largest(),
    max_name_bytes: Size.largest(),
    max_depth: Size.largest(),
    mode: 0o666,
    allow_empty_target: true,
  }

  file_trees.save_tree_with(folder, options, (edit tree) => {
    for i, entry in decoded.entries { tree.add_file(entry.name, add => add(decoded.contents(i))) }
  })
}

fn find_asset(decoded: Cartridge, name: Str) -> Int {
  decoded.entries.find_where(entry => entry.name == name)
    else fail Refusal { message: "{name}: the cartridge has no such asset" }
}

fn cat(path: Path, name: Str) {
  image = io.read(path)
  decoded = decode(image, path)
  io.with_stdout(add => add(decoded.contents(find_asset(decoded, name))))
}

fn shares(path: Path, options: Shares) {
  image = io.read(path)
  decoded = decode(image, path)
  if options.asset is some(name) {
    chosen = find_asset(decoded, name)
    report.shares_of(decoded, chosen, options.at_least, line => Console.print(line))
  } else {
    report.all_shares(decoded, options.at_least, line => Console.print(line))
  }
}

fn run(command: Command) {
  match command {
    :pack(folder, out) => pack(folder.path(), out.path())
    :list(file) => list(file.path())
    :extract(file, folder) => extract(file.path(), folder.path())
    :cat(file, name) => cat(file.path(), name)
    :shares(file, options) => shares(file.path(), options)
  }
}

fn main() -> u8 {
  options = cli.read<Options>("cartpack") catch e { return cli.report(e) }
  run(options.command) catch e {
    message = match e {
      Refusal(refusal) => refusal.message
      io.Error(failure) => failure.unquoted()
      error.Error(failure) => "{failure.subject}: {failure}"
    }

    return io.report(1, "cartpack: {system.unquoted_line(message)}")
  }

  0
}
