import ./samples { Small, Start, letters }

// Each bank's used bytes, and each asset's bank and offset.
data Outcome { banks: List<Text>, places: List<(Int, Int)> }

// The assets are slices of `letters`, as starts and sizes.
fn laid_out(slices: [(Int, Int)], bank_size: u32) -> Outcome {
  image = samples.of_slices(slices, letters)
  layout = lay_out(cartridge.decode(image), bank_size)
  banks = layout.banks.map(bank => bank.bytes(0, bank.size()).utf8_lossy())
  expect layout.used() == banks.join("").size
  Outcome { banks, places: layout.places.map(place => (Int(place.bank), Int(place.offset))) }
}

test "an overlap is kept if the rest fits exactly, and given up if it doesn't" {
  slices = [(0, 4), (2, 4)]
  expect laid_out(slices, 6) == Outcome { banks: ["abcdef"], places: [(0, 0), (0, 2)] }
  expect laid_out(slices, 5) == Outcome { banks: ["abcd", "cdef"], places: [(0, 0), (1, 0)] }
}

test "an asset that's within the last goes with it, and doesn't become the last" {
  expect laid_out([(2, 1), (2, 4), (0, 4), (3, 4)], 5)
    == Outcome { banks: ["abcd", "cdefg"], places: [(1, 0), (1, 0), (0, 0), (1, 1)] }
}

test "an asset that only touches the last goes to the lowest bank, and overlaps follow it there" {
  expect laid_out([(0, 3), (3, 4), (7, 2), (8, 2)], 6)
    == Outcome { banks: ["abchij", "defg"], places: [(0, 0), (1, 0), (0, 3), (0, 4)] }
}

test "empty assets open no bank, and bytes that belong to no asset are left out" {
  expect laid_out([(5, 0)], 1) == Outcome { banks: [], places: [(0, 0)] }
  expect laid_out([(3, 2), (8, 0), (7, 2)], 2)
    == Outcome { banks: ["de", "hi"], places: [(0, 0), (0, 0), (1, 0)] }
}

test "the first asset in the directory that's larger than a bank is refused" {
  expect laid_out([(0, 3), (9, 4), (0, 5)], 3) fails DoesNotFit { name: "000001", size: 4 }
}

// The rules of placing, as they're written in NOTES.md.
fn plainly_laid_out(slices: [(Int, Int)], bank_size: Int) -> Outcome {
  var banks = List<Text>(), places = List.filled(slices.size, (0, 0))
  var last: Int? = none
  others = List.filled_by(slices.size, i => i).filter(i => slices[i].1 > 0)
  for i in others.sorted_by(i => (slices[i].0, -slices[i].1)) {
    (start, size) = slices[i]
    if last is some(before) {
      (last_start, last_size) = slices[before]
      (last_bank, last_offset) = places[before]
      shared = min(start + size, last_start + last_size) - max(start, last_start)
      if shared == size {
        places[i] = (last_bank, last_offset + start - last_start)
        continue
      }

      if shared > 0 and banks[last_bank].size + size - shared <= bank_size {
        places[i] = (last_bank, last_offset + start - last_start)
        banks[last_bank].add(letters[start + shared..start + size])
        last = i
        continue
      }
    }

    bank = banks.find_where(used => used.size + size <= bank_size) else banks.size
    if bank == banks.size { banks.push("") }
    places[i] = (bank, banks[bank].size)
    banks[bank].add(letters[start..start + size])
    last = i
  }

  Outcome { banks, places }
}

test "assets are placed by the plain rules, and read back from there" (
  drawn: List<(Start, Small)>,
  spare: Small,
) {
  slices = drawn.map(slice => (Int(slice.0), Int(slice.1)))
  bank_size = (slices.map(slice => slice.1).max() else 0) + spare
  outcome = laid_out(slices, u32(bank_size))
  expect outcome == plainly_laid_out(slices, bank_size)
  expect outcome.banks.all(bank => 0 < bank.size <= bank_size)
  expect outcome.banks.join("").size <= slices.sum(slice => slice.1)
  for i, (start, size) in slices {
    (bank, offset) = outcome.places[i]
    if size > 0 {
      expect outcome.banks[bank][offset..][..size] == letters[start..][..size]
    }
  }
}
