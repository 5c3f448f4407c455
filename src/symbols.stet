// What an asset is called in the game's code: maps/cave-1 is MAPS_CAVE_1.

import ./cartridge { Directory }

const hex_digits = "0123456789ABCDEF"

pub fn symbol_of(name: [u8]) -> List<u8> {
  var symbol = List<u8>()
  symbol.reserve(name.size)
  for byte in name {
    match byte {
      'a'..='z' => symbol.push(byte.upper_ascii())
      'A'..='Z' | '0'..='9' => symbol.push(byte)
      128..=255 => symbol.extend([hex_digits[byte / 16], hex_digits[byte % 16]])
      else => symbol.push('_')
    }
  }

  symbol
}

// Two assets' names, in the directory's order.
pub data SameSymbol { first: Text, second: Text }

// Fails at the first asset whose symbol is taken.
pub fn check_distinct(directory: Directory) fails SameSymbol {
  var owners = Map<List<u8>, Int>()
  for asset in 0..Int(directory.count) {
    name = directory.entry(asset).name
    symbol = symbol_of(name)
    if owners.get(symbol) is some(owner) {
      fail SameSymbol { first: directory.entry(owner).name.utf8_lossy(), second: name.utf8_lossy() }
    }

    owners[symbol] = asset
  }
}
