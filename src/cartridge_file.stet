// Checks a cartridge without holding its data, for the commands that mainly need its directory.

import cores
import crc
import io
import ./cartridge { Damaged, Directory }
import ./checksum

// A pipe can't be read out of order, so all that comes through one is kept.
type Source = file(io.File) | bytes(List<u8>)

pub type CartridgeFile { source: Source, size: Size, head: List<u8> }

// Reads as far as the data. Call `directory` and then `check_data` before anything is believed.
pub fn CartridgeFile.open(path: Path) -> CartridgeFile {
  if io.stat(path) is some(stat) and stat.kind is :file and stat.size > 0 {
    file = io.open(path)
    size = file.size()
    var header = List.filled(min(size, cartridge.header_size), u8(0))
    read_fully(file, 0, edit header)
    var head = List.filled(cartridge.head_size(header, size), u8(0))
    head[..header.size].copy_from(header)
    read_fully(file, header.size, edit head[header.size..])
    return CartridgeFile { source: :file(file), size, head }
  }

  image = io.read(path)
  CartridgeFile {
    size: image.size,
    head: copy image[..cartridge.head_size(image, image.size)],
    source: :bytes(image),
  }
}

fn read_fully(file: io.File, at: Int, edit into: [u8]) {
  if file.read_at(at, edit into) < into.size { fail Damaged.truncated }
}

fn CartridgeFile.read(self, at: Int, edit into: [u8]) {
  match @source {
    :file(file) => read_fully(file, at, edit into)
    :bytes(image) => into.copy_from(image[at..at + into.size])
  }
}

pub fn CartridgeFile.directory(self) -> Directory fails Damaged {
  cartridge.decode_head(@head, @size)
}

// A core checks one part of the data at a time, in reads that are small enough to stay in its
// cache.
const bytes_per_read = 128 << 10
const reads_per_part = 16

type Checked { checksum: u32, size: Size, previews: List<u64> }

// Tests the checksum. On the way it takes a preview, which is the next eight bytes, at each of the
// starts. Those are places in the data, in rising order.
pub fn CartridgeFile.check_data(
  self,
  starts: [u32],
  read_size: Size = bytes_per_read,
) -> List<u64> {
  data_size = @size - @head.size - 4
  part_size = reads_per_part * read_size
  var previews = List<u64>()
  previews.reserve_exact(starts.size)
  whole = cores.fold(
    List.filled_by(data_size.ceil_div(part_size), part => part * part_size),
    :in_order,
    Checked { checksum: crc.crc32(0, @head), size: @head.size, previews },
    from => @check_part(from, min(from + part_size, data_size), starts, read_size),
    (edit all, take part) => {
      all.checksum = checksum.join(all.checksum, part.checksum, part.size)
      all.size += part.size
      all.previews.extend(part.previews)
    },
  )

  var stored = [u8(0); 4]
  @read(whole.size, edit stored)
  if stored.load_le32(0) != whole.checksum { fail Damaged.bad_checksum }
  take whole.previews
}

fn CartridgeFile.check_part(self, from: Int, to: Int, starts: [u32], read_size: Size) -> Checked {
  var part = Checked { checksum: 0, size: to - from, previews: [] }
  var buffer = List.filled(min(read_size, to - from) + 8, u8(0))
  var next = starts.partition_point(start => start < from)
  for at in from..to by read_size {
    size = min(read_size, to - at)
    edit bytes = buffer.first_items(min(size + 8, @size - @head.size - at))
    @read(@head.size + at, edit bytes)
    part.checksum = crc.crc32(part.checksum, bytes[..size])
    while starts.get(next) is some(start) and start < at + size {
      part.previews.push(bytes[start - at..].load_le64_padded())
      next += 1
    }
  }

  part
}
