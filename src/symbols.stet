// What an asset is called in the game's code: maps/cave-1 is MAPS_CAVE_1.

import ./cartridge { Directory }

const hex_digits = "0123456789ABCDEF"

// The rule, in the codes of ASCII.
pub spec fn spelled(name: [u8]) -> [u8] { name.flat_map(byte => spelling(byte)) }

spec fn spelling(byte: u8) -> [u8] {
  if byte > 127 { return [capital_hex(byte / 16), capital_hex(byte % 16)] }
  if 97 <= byte <= 122 { return [byte - 32] }
  if 65 <= byte <= 90 or 48 <= byte <= 57 { [byte] } else { [95] }
}

spec fn capital_hex(digit: u8) -> u8 {
  require digit < 16

  if digit < 10 { 48 + digit } else { 55 + digit }
}

pub spec fn are_distinct(directory: Directory) -> Bool {
  every j in 0..directory.count {
    every i in 0..j {
      spelled(directory.name_of(i)) != spelled(directory.name_of(j))
    }
  }
}

pub fn symbol_of(name: [u8]) -> List<u8> {
  claim result == spelled(name)

  var symbol = List<u8>()
  symbol.reserve(name.size)
  for byte in name {
    match byte {
      'a'..='z' => symbol.push(byte.upper_ascii())
      'A'..='Z' | '0'..='9' => symbol.push(byte)
      128..=255 => symbol.extend([hex_digits[byte / 16], hex_digits[byte % 16]])
      else => symbol.push('_')
    }
  }

  symbol
}

// Two assets' names, in the directory's order.
pub data SameSymbol { first: Text, second: Text }

pub SameSymbol is Shown {
  fn text(self) -> Text { "{@first} and {@second} have the same symbol" }
}

// Fails at the first asset whose symbol is taken.
pub fn check_distinct(directory: Directory) fails SameSymbol {
  claim succeeds == are_distinct(directory)

  var owners = Map<List<u8>, Int>()
  for asset in 0..Int(directory.count) {
    invariant every i in 0..asset { owners.get(spelled(directory.name_of(i))) == i }
    invariant every taken, owner in owners {
      0 <= owner < asset and taken == spelled(directory.name_of(owner))
    }

    name = directory.entry(asset).name
    symbol = symbol_of(name)
    if owners.get(symbol) is some(owner) {
      fail SameSymbol { first: directory.entry(owner).name.utf8_lossy(), second: name.utf8_lossy() }
    }

    owners[symbol] = asset
  }
}
