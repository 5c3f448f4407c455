// Makes a cartridge into a ROM, which has banks of data and no directory, and a table that tells
// the game's code where each asset is.

import file_trees
import ./banking { DoesNotFit, Layout }
import ./cartridge { Cartridge, Directory }
import ./chip { Chip }
import ./extraction
import ./symbols { SameSymbol }

const max_size = 0xffff_ffff
const padding: u8 = 0xff

pub type Rom {
  pub readonly directory: Directory,
  pub readonly layout: Layout,
  pub readonly bank_size: u32,   // With its padding.
  pub readonly bank_count: u32,  // With those that are all padding.
  base: u32,
}

pub data TooFewBanks { needed: Int }

// The ROM would be larger than `max_size`.
pub data TooLarge {}

pub fn build(packed: Cartridge, chip: Chip) -> Rom
    fails DoesNotFit | SameSymbol | TooFewBanks | TooLarge {
  // With no limit, one bank holds all that any cartridge has.
  limit = if chip.bank_size is some(size) { u32(size) } else { u32(cartridge.max_size) }
  layout = banking.lay_out(packed, limit)
  symbols.check_distinct(packed.directory)

  needed = u32(layout.banks.size)
  bank_count = if chip.banks is some(allowed) { u32(allowed) } else { needed }
  if needed > bank_count { fail TooFewBanks { needed } }

  bank_size = if chip.bank_size is none { u32(layout.used()) } else { limit }
  if u64(bank_count) * bank_size > max_size { fail TooLarge {} }
  Rom { directory: packed.directory, layout, bank_size, bank_count, base: u32(chip.base) }
}

pub fn Rom.size(self) -> Int { Int(@bank_count) * @bank_size }

// Returns a part of rom.bin. It's never held whole, as even a tiny game may be padded to gigabytes.
pub fn Rom.bytes(self, from: Int, to: Int) -> List<u8> {
  require 0 <= from < to <= @size()

  var bytes = List.filled(to - from, padding)
  for number in from / @bank_size..min(to.ceil_div(@bank_size), @layout.banks.size) {
    bank = @layout.banks[number]
    bank_start = number * @bank_size
    (start, end) = (max(from, bank_start), min(to, bank_start + bank.size()))
    if start < end {
      bytes[start - from..end - from].copy_from(bank.bytes(start - bank_start, end - bank_start))
    }
  }

  bytes
}

// Returns an asset's three lines of assets.inc.
pub fn Rom.lines(self, asset: Int) -> List<u8> {
  entry = @directory.entry(asset)
  place = @layout.places[asset]
  symbol = symbols.symbol_of(entry.name)
  var lines = List<u8>()
  add_line(edit lines, "BANK_", symbol, place.bank)
  add_line(edit lines, "ADDR_", symbol, Int(@base) + place.offset)
  add_line(edit lines, "SIZE_", symbol, entry.size)
  lines
}

fn add_line(edit lines: List<u8>, prefix: [u8], symbol: [u8], value: Int) {
  lines.extend(prefix)
  lines.extend(symbol)
  lines.extend(" = ")
  lines.extend_number(value, 10)
  lines.push('\n')
}

const bytes_per_write = 256 << 10

// The folder appears whole or not at all, and only if its name is free or it's empty.
pub fn Rom.save(self, folder: Path) {
  file_trees.save_tree_with(folder, extraction.options, (edit tree) => {
    tree.add_file("rom.bin", add => {
      for from in 0..@size() by bytes_per_write {
        add(@bytes(from, min(from + bytes_per_write, @size())))
      }
    })

    tree.add_file("assets.inc", add => {
      for asset in 0..@directory.count { add(@lines(asset)) }
    })
  })
}
