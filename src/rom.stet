// Makes a cartridge into a ROM, which has banks of data and no directory, and a table that tells
// the game's code where each asset is.

part proofs/rom

import file_trees { TreeWriter }
import io
import ./banking { DoesNotFit, Layout, Place }
import ./cartridge { Cartridge, Directory }
import ./chip { Chip }
import ./earlier_rom
import ./rom_files { image_name, table_name }
import ./rom_writer
import ./symbols { SameSymbol }
import ./target_folder { Target }

const max_size = 0xffff_ffff
const padding: u8 = 0xff

pub type Rom {
  pub readonly directory: Directory,
  pub readonly layout: Layout,
  pub readonly bank_size: u32,   // With its padding.
  pub readonly bank_count: u32,  // With those that are all padding.
  pub readonly base: u32,
}
  claim @layout.banks.size <= @bank_count
  claim every bank in @layout.banks { bank.joined.size <= @bank_size }

// All of rom.bin.
pub spec fn Rom.file(self) -> [u8] {
  claim result.size == @bank_count * @bank_size
  claim every at in 0..result.size { result[at] == @byte_in(at / @bank_size, at % @bank_size) }

  range_list(0, @bank_count * @bank_size).map(at => @byte_in(at / @bank_size, at % @bank_size))
}

spec fn Rom.byte_in(self, bank: Int, offset: Int) -> u8 {
  if 0 <= bank < @layout.banks.size and 0 <= offset < @layout.banks[bank].joined.size {
    @layout.banks[bank].joined[offset]
  } else {
    0xff
  }
}

// The console finds these bytes in rom.bin at that place, and they're all in the one bank.
spec fn Rom.has_at(self, bytes: [u8], place: Place) -> Bool {
  place.offset + bytes.size <= @bank_size
    and appears_at(@file(), bytes, place.bank * @bank_size + place.offset)
}

// It's a ROM of the cartridge's assets, and one that suits the chip.
pub spec fn Rom.is_of(self, packed: Cartridge, chip: Chip) -> Bool {
  identical(@directory, packed.directory)
    and @layout.places.size == packed.directory.count
    and (every i in 0..packed.directory.count {
      @has_at(banking.original(packed, i), @layout.places[i])
    })
    and symbols.are_distinct(packed.directory)
    and banking.used_in(@layout.banks) <= banking.end_to_end(packed.directory)
    and (if chip.bank_size is some(size) { @bank_size == u32(size) })
    and @bank_count == (if chip.banks is some(count) { u32(count) } else { @layout.banks.size })
    and @base == u32(chip.base)
    and @file().size < 1 << 32
}

pub data TooFewBanks { needed: Int }

pub TooFewBanks is Shown {
  fn text(self) -> Text { "the assets need {@needed.with_commas()} banks" }
}

// The ROM would be larger than `max_size`.
pub data TooLarge {}

pub TooLarge is Shown {
  fn text(self) -> Text { "the ROM has to be under 4 GiB" }
}

pub fn build(packed: Cartridge, chip: Chip) -> Rom
    fails DoesNotFit | SameSymbol | TooFewBanks | TooLarge {
  claim if succeeds { result.is_of(packed, chip) }

  // With no limit, one bank holds all that any cartridge has.
  limit = if chip.bank_size is some(size) { u32(size) } else { u32(cartridge.max_size) }
  layout = banking.lay_out(packed, limit)
  symbols.check_distinct(packed.directory)

  needed = u32(layout.banks.size)
  bank_count = if chip.banks is some(allowed) { u32(allowed) } else { needed }
  if needed > bank_count { fail TooFewBanks { needed } }

  bank_size = if chip.bank_size is none { u32(layout.used()) } else { limit }
  if u64(bank_count) * bank_size > max_size { fail TooLarge {} }
  built = Rom { directory: packed.directory, layout, bank_size, bank_count, base: u32(chip.base) }
  prove every i in 0..packed.directory.count {
    built.has_at(banking.original(packed, i), built.layout.places[i])
  } by {
    file_has_asset(built, banking.original(packed, i), built.layout.places[i])
  }

  built
}

pub fn Rom.size(self) -> Int {
  claim result == @file().size

  Int(@bank_count) * @bank_size
}

// Returns a part of rom.bin. It's never held whole, as even a tiny game may be padded to gigabytes.
pub fn Rom.bytes(self, from: Int, to: Int) -> List<u8> {
  require 0 <= from < to <= @size()

  claim result == @file()[from..to]

  var bytes = List.filled(to - from, padding)
  for number in from / @bank_size..min(to.ceil_div(@bank_size), @layout.banks.size) {
    invariant every at in from..to {
      bytes[at - from] == if at < number * @bank_size { @file()[at] } else { 0xff }
    }

    bank = @layout.banks[number]
    bank_start = number * @bank_size
    (start, end) = (max(from, bank_start), min(to, bank_start + bank.size()))
    if start < end {
      bytes[start - from..end - from].copy_from(bank.bytes(start - bank_start, end - bank_start))
    }
  }

  bytes
}

// Returns an asset's three lines of assets.inc.
pub fn Rom.lines(self, asset: Int) -> List<u8> {
  claim result
    == line("BANK_", @directory.name_of(asset), @layout.places[asset].bank)
      + line("ADDR_", @directory.name_of(asset), @base + @layout.places[asset].offset)
      + line("SIZE_", @directory.name_of(asset), @directory.size_of(asset))

  entry = @directory.entry(asset)
  place = @layout.places[asset]
  symbol = symbols.symbol_of(entry.name)
  var lines = List<u8>()
  add_line(edit lines, "BANK_", symbol, place.bank)
  add_line(edit lines, "ADDR_", symbol, Int(@base) + place.offset)
  add_line(edit lines, "SIZE_", symbol, entry.size)
  lines
}

spec fn line(prefix: [u8], name: [u8], value: Int) -> [u8] {
  prefix + symbols.spelled(name) + " = " + signed_decimal(value) + "\n"
}

fn add_line(edit lines: List<u8>, prefix: [u8], symbol: [u8], value: Int) {
  lines.extend(prefix)
  lines.extend(symbol)
  lines.extend(" = ")
  lines.extend_number(value, 10)
  lines.push('\n')
}

const bytes_per_write = 256 << 10

fn Rom.write_image<E>(self, add: fn([u8]) fails E) {
  for from in 0..@size() by bytes_per_write {
    add(@bytes(from, min(from + bytes_per_write, @size())))
  }
}

fn Rom.write_table<E>(self, add: fn([u8]) fails E) {
  for asset in 0..@directory.count { add(@lines(asset)) }
}

// The folder has to be new or empty, or hold an earlier ROM.
pub fn Rom.save(self, target: Target) {
  claim before file_trees.save_tree_with(to, options, _) {
    to == target.path and not options.replace_target and not options.allow_empty_target
  }

  claim before TreeWriter.add_file(_, name, _, _) { name == "rom.bin" or name == "assets.inc" }
  claim before earlier_rom.find(folder) { is_locked_target(folder, target) }
  claim before rom_writer.fill(_, folder, _, _) { is_locked_target(folder, target) }
  claim if succeeds {
    file_trees.save_tree_with returned _
      or rom_writer.replace returned _
      or rom_writer.fill returned _
  }

  claim never uses files except [
    files.read,
    file_trees.save_tree_with,
    TreeWriter.add_file,
    io.Folder.open_to_edit,
    io.Folder.lock,
    rom_writer.replace,
    rom_writer.fill,
    io.sync_parent,
  ]

  folder = target.make_or_open(() => @save_new(target.path)) else return
  _lock = folder.lock()
  if earlier_rom.find(folder) is some(earlier) {
    rom_writer.replace(earlier, add => @write_image(add), add => @write_table(add))
  } else {
    rom_writer.fill(target, folder, add => @write_image(add), add => @write_table(add))
  }

  // The run that made the folder may have failed before its name was safely on the disk.
  io.sync_parent(target.path)
}

spec fn is_locked_target(folder: io.Folder, target: Target) -> Bool {
  (any Target.make_or_open(named, _) returned some(opened) {
    named.path == target.path and identical(opened, folder)
  }) and any io.Folder.lock(locked, _, _) returned _ { identical(locked, folder) }
}

// The folder appears whole or not at all, and only if its name is free.
fn Rom.save_new(self, folder: Path) {
  file_trees.save_tree_with(folder, target_folder.tree_options, (edit tree) => {
    tree.add_file(image_name, add => @write_image(add))
    tree.add_file(table_name, add => @write_table(add))
  })
}
