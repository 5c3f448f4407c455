// Shares a cartridge's assets out among banks, and keeps their overlaps where a bank has room.

import ./cartridge { Cartridge, Directory, Entry }
import ./free_room { FreeRoom }
import ./packed_data { PackedData }
import ./sharing { Span }

pub data Place { bank: u32, offset: u32 }

// The used bytes of each bank, and a place for each asset, in the directory's order. The banks only
// refer to the cartridge's data, since a layout may turn out far too large to be a ROM.
pub data Layout { banks: List<PackedData>, places: List<Place> }

pub fn Layout.used(self) -> Int { @banks.sum(bank => Int(bank.size())) }

// The asset is larger than a bank.
pub data DoesNotFit { name: Text, size: Int }

pub fn lay_out(packed: Cartridge, bank_size: u32) -> Layout fails DoesNotFit {
  directory = packed.directory
  for asset in 0..Int(directory.count) {
    entry = directory.entry(asset)
    if entry.size > bank_size {
      fail DoesNotFit { name: entry.name.utf8_lossy(), size: entry.size }
    }
  }

  var placer = Placer { data: packed.data, bank_size, free: FreeRoom(directory.count) }
  var places = List.filled(directory.count, Place { bank: 0, offset: 0 })
  for asset in placing_order(directory) {
    entry = directory.entry(asset)
    if entry.size > 0 { places[asset] = placer.place(entry) }
  }

  Layout { banks: take placer.banks, places }
}

// By start, the longer first.
fn placing_order(directory: Directory) -> List<Int> {
  var order = List.filled_by(directory.count, asset => asset)
  order.sort_by(asset => (directory.entry(asset).start, -Int(directory.entry(asset).size)))
  order
}

type Placer {
  data: [u8],
  bank_size: u32,
  banks: List<PackedData> = [],
  free: FreeRoom,

  // The last asset that added any bytes. Its bank's used bytes end with it.
  last: Span = Span { start: 0, end: 0 },
  last_bank: Int = 0,
}

// The assets have to come in order of their starts.
fn Placer.place(edit self, entry: Entry) -> Place {
  remaining = entry.end() - @last.end
  if remaining > 0 {
    keeps_overlap = entry.start < @last.end and remaining <= @room_in(@last_bank)
    bank = if keeps_overlap { @last_bank } else { @bank_for(entry.size) }
    added = if keeps_overlap { u32(remaining) } else { entry.size }
    @banks[bank].add(u32(entry.end() - added), added)
    @free.set(bank, @room_in(bank))
    (@last, @last_bank) = (Span { start: entry.start, end: entry.end() }, bank)
  }

  // Either way, it now lies within the last.
  Place {
    bank: u32(@last_bank),
    offset: u32(@banks[@last_bank].size() - (@last.end - entry.start)),
  }
}

fn Placer.room_in(self, bank: Int) -> u32 { @bank_size - @banks[bank].size() }

// Returns the lowest bank with room for so many bytes, or else opens one.
fn Placer.bank_for(edit self, size: u32) -> Int {
  if @free.lowest_with(size) is some(bank) { return bank }
  @banks.push(PackedData.new(@data, 0))
  @banks.size - 1
}
