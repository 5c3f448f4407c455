import ./chip { Number }
import ./samples { Small, Start, letters }

fn chip_of(bank_size: u32?, banks: u32? = none, base: u32 = 0) -> Chip {
  Chip {
    bank_size: if bank_size is some(size) { Number(size) } else { none },
    banks: if banks is some(count) { Number(count) } else { none },
    base: Number(base),
  }
}

// The assets are slices of `letters`, as starts and sizes.
fn size_of(slices: [(Int, Int)], chip: Chip) -> Int {
  image = samples.of_slices(slices, letters)
  build(cartridge.decode(image), chip).size()
}

test "a ROM has to be under 4 GiB, with its padding" {
  expect size_of([(0, 1)], chip_of(0xffff_ffff)) == 0xffff_ffff
  expect size_of([(0, 1)], chip_of(0xffff, 0x10001)) == 0xffff_ffff
  expect size_of([(0, 1)], chip_of(0x10000, 0x10000)) fails TooLarge {}
  expect size_of([(0, 1)], chip_of(0xffff_ffff, 0xffff_ffff)) fails TooLarge {}
}

test "a ROM of empty assets has just the banks that are asked for" {
  expect size_of([(0, 0)], chip_of(each(none, 8))) == 0
  expect size_of([], chip_of(8, 3)) == 24
}

test "an address doesn't wrap" {
  image = samples.of_slices([(0, 2), (1, 2)], letters)
  expect build(cartridge.decode(image), chip_of(none, base: 0xffff_ffff)).lines(1)
    == "BANK_000001 = 0\nADDR_000001 = 4294967296\nSIZE_000001 = 2\n"
}

test "the console finds every asset where the table says, however the ROM is cut into parts" (
  drawn: List<(Start, Small)>,
  spare_bytes: Small?,
  spare_banks: Small,
  base: u32,
  part_size: Start,
) {
  slices = drawn.map(slice => (Int(slice.0), Int(slice.1)))
  image = samples.of_slices(slices, letters)
  packed = cartridge.decode(image)
  bank_size = spare_bytes.map(spare => u32(6 + spare))
  needed = build(packed, chip_of(bank_size)).bank_count
  banks = if bank_size is none or needed + spare_banks == 0 {
    none
  } else {
    u32(needed + spare_banks)
  }

  built = build(packed, chip_of(bank_size, banks, base))
  if needed > 1 {
    expect build(packed, chip_of(bank_size, needed - 1)) fails TooFewBanks { needed }
  }

  var file = List<u8>()
  while file.size < built.size() {
    file.extend(built.bytes(file.size, min(file.size + part_size + 1, built.size())))
  }

  // Whatever isn't an asset's is padding.
  var expected =
    List.filled(Int(banks else needed) * (bank_size else u32(built.layout.used())), u8(0xff))
  for i, (start, size) in slices {
    [bank, address, stated_size] = built.lines(i).utf8_lossy().lines().map(line => {
      line["BANK_000000 = ".size..].to_int() else panic("no number")
    }) else panic("not three lines")

    expect stated_size == size and 0 <= address - base <= (bank_size else u32(file.size)) - size
    at = bank * (bank_size else 0) + address - base
    expect file[at..][..size] == letters[start..][..size]
    expected[at..][..size].copy_from(letters[start..][..size])
  }

  expect file == expected and file.count(byte => byte != 0xff) == built.layout.used()
}
