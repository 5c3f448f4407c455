// cartpack: the command line.

import cli
import cores
import error
import io
import system { Stdout }
import ./asset_folder
import ./builder
import ./cartridge { Damaged, Directory }
import ./cartridge_file { CartridgeFile }
import ./chip { Chip }
import ./destination
import ./extraction
import ./report
import ./rom
import ./rom_in_game
import ./sharing { Threshold }
import ./target_folder { Target }

// Packs sprites, tunes and maps into a cartridge, overlapping them wherever their bytes agree.
data Options { command: Command }

type Command =
  | pack(folder: cli.File, cartridge: cli.File)       // pack a folder's files, but no hidden ones
  | list(cartridge: cli.File)                         // show where each asset lies
  | extract(cartridge: cli.File, folder: cli.File)    // write every asset into a folder
  | cat(cartridge: cli.File, asset: Text)             // write one asset to standard output
  | shares(cartridge: cli.File, Shares)               // report which assets share bytes
  | rom(cartridge: cli.File, folder: cli.File, Chip)  // write a banked ROM and its addresses

data Shares {
  asset: Text?,             // report only on this asset
  at_least: Threshold = 1,  // leave out those that share fewer than N bytes
}

Options is cli.Cli { command as "COMMAND" }
Shares is cli.Cli { asset as "ASSET", at_least as "--at-least N" }

fn pack(folder: Path, out: Path, out_as_typed: Str) {
  // What's saved is a cartridge of the assets that were read.
  claim before builder.Image.save(image, to) {
    to == out and any asset_folder.read(from) returned assets {
      from == folder and builder.is_cartridge_of(image.file(), assets)
    }
  }

  // None of their subfolders holds an earlier ROM.
  claim before builder.Image.save(image, _) {
    any asset_folder.read returned assets {
      builder.is_cartridge_of(image.file(), assets) and not rom_in_game.is_among(assets)
    }
  }

  // It's only saved over what may be replaced.
  claim before builder.Image.save(_, to) { last destination.check(to, _) returned _ }

  claim if succeeds { builder.Image.save returned _ }
  claim never uses files except [files.read, builder.Image.save]

  destination.check_outside(out, folder)
  is_to_stdout = io.is_same_file(out, "/dev/stdout")
  assets = asset_folder.read(folder)
  image = builder.build(assets)

  // The builder's refusals are to be reported before this one.
  if rom_in_game.find_among(assets) is some(subfolder) {
    fail rom_in_game.HoldsRom { path: io.Folder.open_to_read(folder).name_of(subfolder) }
  }

  // This comes last, since a file could appear there while a large game is being packed.
  destination.check(out, out_as_typed)
  image.save(out)

  // The summary mustn't become part of the cartridge.
  if not is_to_stdout { Console.print(report.summary(image.directory())) }
}

// Lines are made in batches on all cores, while earlier batches are being written.
const lines_per_batch = 2048

// Prints the lines for `0..count`, which `lines_of` makes a range at a time.
inline fn print_in_batches(count: Int, lines_of: concurrent fn(Int, Int) -> List<u8>) {
  firsts = List.filled_by(count.ceil_div(lines_per_batch), batch => batch * lines_per_batch)
  cores.fold(
    firsts,
    :in_order,
    (),
    first => lines_of(first, min(first + lines_per_batch, count)),
    (edit _, take lines) => Stdout.write(lines),
  )
}

fn list(path: Path) {
  file = CartridgeFile.open(path)
  directory = file.directory()
  _ = file.check_data([])
  Console.print(report.directory_heading)
  print_in_batches(directory.count, (from, to) => report.directory_lines(directory, from, to))
  Console.print(report.summary(directory))
}

fn extract(path: Path, target: Target) {
  image = cartridge_file.read_whole(path)
  extraction.extract(cartridge.decode(image), target)
}

data NoSuchAsset { name: Text }

NoSuchAsset is Shown {
  fn text(self) -> Text { "{@name}: the cartridge has no such asset" }
}

fn find_asset(directory: Directory, name: Str) -> Int {
  for index in 0..directory.count {
    if directory.entry(index).name == name.bytes { return index }
  }

  fail NoSuchAsset { name }
}

fn cat(path: Path, name: Str) {
  image = cartridge_file.read_whole(path)
  decoded = cartridge.decode(image)
  io.with_stdout(add => add(decoded.contents(find_asset(decoded.directory, name))))
}

fn shares_of(path: Path, name: Str, at_least: Threshold) {
  image = cartridge_file.read_whole(path)
  decoded = cartridge.decode(image)
  chosen = find_asset(decoded.directory, name)
  report.shares_of(decoded, chosen, at_least, line => Stdout.write(line))
}

fn all_shares(path: Path, at_least: Threshold) {
  file = CartridgeFile.open(path)
  groups = sharing.Groups(file.directory(), at_least)
  previews = file.check_data(groups.starts)
  print_in_batches(groups.count(), (from, to) => report.twin_lines(groups, from, to))
  _ = cores.fold_stream(
    sharing.first_pair,
    (edit next) => {
      pairs = groups.pairs(edit next, lines_per_batch)
      if pairs.is_empty() { none } else { pairs }
    },
    :in_order,
    (),
    (take pairs) => report.pair_lines(groups, pairs, previews),
    (edit _, take lines) => Stdout.write(lines),
  )
}

fn make_rom(path: Path, target: Target, chip: Chip) {
  // What's saved is a ROM of the cartridge that was read, and nothing else is written.
  claim before rom.Rom.save(built, to) {
    to.path == target.path and any cartridge.decode returned packed { built.is_of(packed, chip) }
  }

  claim before Console.print(_) { rom.Rom.save returned _ }
  claim if succeeds { rom.Rom.save returned _ }
  claim never uses files except [files.read, rom.Rom.save]

  image = cartridge_file.read_whole(path)
  built = rom.build(cartridge.decode(image), chip)
  built.save(target)
  Console.print(report.rom_summary(built))
}

fn run(command: Command) {
  // Every command that reads a cartridge refuses the same ones, whichever way it reads.
  claim every contents: List<u8> {
    if command is not :pack(_, _)
        and cartridge_file.has_contents(command.cartridge().path(), contents) {
      (if succeeds { cartridge.is_good(contents) })
        and if fails Damaged(_) { not cartridge.is_good(contents) }
    }
  }

  // No file or stream is read whole past the size of the largest cartridge.
  claim before io.read(_, max_bytes) { max_bytes < 1 << 32 }

  // Nothing is reported or extracted until the whole cartridge has been checked.
  claim before Stdout.write(_) { is_checked() }
  claim before Console.print(_) { command is :pack(_, _) or is_checked() }
  claim before io.with_stdout(_) { is_checked() }
  claim before extraction.extract(_, _, _) { is_checked() }
  claim before rom.Rom.save(_, _) { is_checked() }

  match command {
    :pack(folder, out) => pack(folder.path(), out.path(), out.text())
    :list(file) => list(file.path())
    :extract(file, folder) => extract(file.path(), Target(folder))
    :cat(file, name) => cat(file.path(), name)
    :shares(file, options) => match options.asset {
      some(name) => shares_of(file.path(), name, options.at_least)
      none => all_shares(file.path(), options.at_least)
    }
    :rom(file, folder, chip) => make_rom(file.path(), Target(folder), chip)
  }
}

spec fn is_checked() -> Bool {
  cartridge.decode returned _
    or (CartridgeFile.directory returned _ and CartridgeFile.check_data returned _)
}

fn Command.cartridge(self) -> cli.File {
  match self {
    :pack(_, file) | :list(file) | :extract(file, _) | :cat(file, _) | :shares(file, _) => file
    :rom(file, _, _) => file
  }
}

fn main() -> u8 {
  options = cli.read<Options>("cartpack") catch e { return cli.report(e) }

  // `with_stdout` fails if any output was lost, however it was printed.
  io.with_stdout(_ => run(options.command)) catch e {
    // A refusal is a type that `is Shown`, and has its path and its words with it. But the decoder
    // only sees bytes, and the library's failures aren't worded as this tool's are.
    message = match e {
      Damaged(damage) => "{options.command.cartridge().path()}: {damage}"
      io.Error(failure) => failure.unquoted()
      error.Error(failure) => "{failure.subject}: {failure}"
      else => "{e}"
    }

    return io.report(1, "cartpack: {system.unquoted_line(message)}")
  }

  0
}
