// Shares a cartridge's assets out among banks, and keeps their overlaps where a bank has room.

import ./cartridge { Cartridge, Directory, Entry }
import ./free_room { FreeRoom }
import ./packed_data { PackedData }
import ./sharing { Span }

pub data Place { bank: u32, offset: u32 }

// The used bytes of each bank, and a place for each asset, in the directory's order. The banks only
// refer to the cartridge's data, since a layout may turn out far too large to be a ROM.
pub data Layout { banks: List<PackedData>, places: List<Place> }

pub fn Layout.used(self) -> Int {
  claim result == used_in(@banks)

  @banks.sum(bank => Int(bank.size()))
}

pub spec fn used_in(banks: [PackedData]) -> Int { banks.sum(bank => bank.joined.size) }

pub spec fn end_to_end(directory: Directory) -> Int {
  range_list(0, directory.count).sum(asset => directory.size_of(asset))
}

// The bytes lie whole among the used bytes of one bank, at that place.
pub spec fn lies_at(banks: [PackedData], bytes: [u8], place: Place) -> Bool {
  if bytes.size == 0 {
    place.bank == 0 and place.offset == 0
  } else {
    place.bank < banks.size and appears_at(banks[place.bank].joined, bytes, place.offset)
  }
}

pub spec fn original(packed: Cartridge, asset: Int) -> [u8] {
  cartridge.stretch(packed.data, packed.directory.start_of(asset), packed.directory.size_of(asset))
}

// The asset is larger than a bank.
pub data DoesNotFit { name: Text, size: Int }

pub DoesNotFit is Shown {
  fn text(self) -> Text {
    "{@name}: its {@size.with_commas()} bytes don't fit in a bank"
  }
}

pub fn lay_out(packed: Cartridge, bank_size: u32) -> Layout fails DoesNotFit {
  claim fails == any i in 0..packed.directory.count { packed.directory.size_of(i) > bank_size }
  claim if succeeds {
    result.places.size == packed.directory.count and every i in 0..packed.directory.count {
      lies_at(result.banks, original(packed, i), result.places[i])
    }
  }

  claim if succeeds {
    every bank in result.banks { bank.joined.size <= bank_size }
  }

  claim if succeeds { used_in(result.banks) <= end_to_end(packed.directory) }

  directory = packed.directory
  for asset in 0..Int(directory.count) {
    invariant every i in 0..asset { directory.size_of(i) <= bank_size }

    entry = directory.entry(asset)
    if entry.size > bank_size {
      fail DoesNotFit { name: entry.name.utf8_lossy(), size: entry.size }
    }
  }

  var placer = Placer { data: packed.data, bank_size, free: FreeRoom(directory.count) }
  var places = List.filled(directory.count, Place { bank: 0, offset: 0 })
  order = placing_order(directory)
  for at, asset in order {
    invariant every later in at..order.size {
      placer.last.start <= directory.start_of(order[later])
    }

    invariant every i in 0..directory.count {
      if directory.size_of(i) == 0 { places[i].bank == 0 and places[i].offset == 0 }
    }

    invariant every done in 0..at {
      lies_at(placer.banks, original(packed, order[done]), places[order[done]])
    }

    invariant used_in(placer.banks) <= order[..at].sum(i => directory.size_of(i))

    entry = directory.entry(asset)
    if entry.size > 0 { places[asset] = placer.place(entry) }
  }

  proof permutation_sum(order, range_list(0, directory.count), i => directory.size_of(i))
  Layout { banks: take placer.banks, places }
}

// By start, the longer first.
fn placing_order(directory: Directory) -> List<Int> {
  claim is_permutation(result, range_list(0, directory.count))
  claim every asset in result { 0 <= asset < directory.count }
  claim every asset in 0..directory.count { result.has(asset) }
  claim every j in 0..result.size {
    every i in 0..j {
      directory.start_of(result[i]) <= directory.start_of(result[j])
    }
  }

  var order = List.filled_by(directory.count, asset => asset)
  order.sort_by(asset => (directory.entry(asset).start, -Int(directory.entry(asset).size)))
  order
}

type Placer {
  data: [u8],
  bank_size: u32,
  banks: List<PackedData> = [],
  free: FreeRoom,

  // The last asset that added any bytes. Its bank's used bytes end with it.
  last: Span = Span { start: 0, end: 0 },
  last_bank: Int = 0,
}
  claim every bank in @banks { bank.assets == @data and bank.joined.size <= @bank_size }
  claim every b in 0..@free.rooms().size {
    @free.rooms()[b] == if b < @banks.size { @bank_size - @banks[b].joined.size } else { 0 }
  }
  claim 0 <= @last.start <= @last.end <= @data.size
  claim @last.end == 0
    or (0 <= @last_bank < @banks.size
      and ends_with(@banks[@last_bank].joined, @data[@last.start..@last.end]))

spec fn ends_with(used: [u8], end: [u8]) -> Bool { appears_at(used, end, used.size - end.size) }

// Each bank has kept the bytes that it had.
spec fn has_grown(before: [PackedData], after: [PackedData]) -> Bool {
  before.size <= after.size
    and every b in 0..before.size { before[b].joined.is_prefix_of(after[b].joined) }
}

// The assets have to come in order of their starts. One that's within the last adds nothing, and
// one that overlaps it adds the rest, if that fits. Any other goes whole in the lowest bank with
// room.
fn Placer.place(edit self, entry: Entry) -> Place {
  proved require @last.start <= entry.start, entry.end() <= @data.size, 0 < entry.size <= @bank_size

  claim @data == old @data and @bank_size == old @bank_size and @last.start <= entry.start
  claim lies_at(@banks, @data[entry.start..entry.end()], result)
  claim has_grown(old @banks, @banks) and used_in(@banks) <= used_in(old @banks) + entry.size

  remaining = entry.end() - @last.end
  if remaining > 0 {
    if entry.start < @last.end and remaining <= @bank_size - @banks[@last_bank].size() {
      @add(entry, @last_bank, u32(remaining))
    } else {
      @add(entry, @free.lowest_with(entry.size) else @banks.size, entry.size)
    }
  }

  // Either way, it now lies within the last.
  Place {
    bank: u32(@last_bank),
    offset: u32(@banks[@last_bank].size() - (@last.end - entry.start)),
  }
}

// Adds so many of the asset's last bytes to a bank, which may be a new one.
fn Placer.add(edit self, entry: Entry, bank: Int, size: u32) {
  proved require 0 <= bank <= @banks.size, entry.end() <= @data.size, size <= entry.size
  proved require size + (if bank < @banks.size { @banks[bank].joined.size } else { 0 })
    <= @bank_size
  proved require size == entry.size
    or (bank < @banks.size
      and ends_with(@banks[bank].joined, @data[entry.start..entry.end() - size]))

  claim @data == old @data and @bank_size == old @bank_size
  claim @last.start == entry.start and @last.end == entry.end()
  claim has_grown(old @banks, @banks) and used_in(@banks) == used_in(old @banks) + size

  if bank == @banks.size { @banks.push(PackedData.new(@data, 0)) }
  @banks[bank].add(u32(entry.end() - size), size)
  @free.set(bank, @bank_size - @banks[bank].size())
  (@last, @last_bank) = (Span { start: entry.start, end: entry.end() }, bank)
}
