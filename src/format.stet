// The format, in the words that claims use. It has its own numbers, and shares none with the code.
part of cartridge

// A cartridge that has to be accepted. Any other has to be refused.
pub spec fn is_good(image: [u8]) -> Bool {
  is_good_head(image, image.size) and has_good_checksum(image)
}

pub spec fn has_good_checksum(image: [u8]) -> Bool {
  image.size >= 4 and image.load_le32(image.size - 4) == crc.crc32_of(0, image[..image.size - 4])
}

pub spec fn is_good_head(head: [u8], image_size: Int) -> Bool {
  is_good_header(head, image_size)
    and data_start_of(head) <= head.size
    and are_good_rows(
      rows_of(head),
      count_of(head),
      names_of(head),
      image_size - data_start_of(head) - 4,
    )
}

pub spec fn is_good_header(head: [u8], image_size: Int) -> Bool {
  head.size >= 16
    and head[..4] == "OCP1"
    and head.load_le32(4) == image_size
    and data_start_of(head) + 4 <= image_size
}

spec fn are_good_rows(rows: [u8], count: Int, names: [u8], data_size: Int) -> Bool {
  rows.size == 12 * count and every i in 0..count {
    is_inside(rows, i, names.size, data_size) and is_well_named(rows, i, names)
  }
}

spec fn is_inside(rows: [u8], i: Int, names_size: Int, data_size: Int) -> Bool {
  Int(rows.load_le32(12 * i)) + rows.load_le32(12 * i + 4) <= data_size
    and rows.load_le32(12 * i + 8) <= names_size
    and (i == 0 or rows.load_le32(12 * i - 4) <= rows.load_le32(12 * i + 8))
}

spec fn is_well_named(rows: [u8], i: Int, names: [u8]) -> Bool {
  asset_name.is_valid(name_in(rows, i, names))
    and (i == 0 or name_in(rows, i - 1, names).less(name_in(rows, i, names)))
}

// What the console finds in a cartridge. An asset is one unbroken slice of it.
pub spec fn asset_of(image: [u8], i: Int) -> [u8] {
  stretch(data_of(image), start_in(rows_of(image), i), size_in(rows_of(image), i))
}

pub spec fn name_of(image: [u8], i: Int) -> [u8] { name_in(rows_of(image), i, names_of(image)) }

pub spec fn count_of(image: [u8]) -> Int { number_at(image, 8) }

pub spec fn data_start_of(image: [u8]) -> Int { 16 + 12 * count_of(image) + number_at(image, 12) }

pub spec fn data_of(image: [u8]) -> [u8] {
  stretch(image, data_start_of(image), image.size - data_start_of(image) - 4)
}

spec fn rows_of(image: [u8]) -> [u8] { stretch(image, 16, 12 * count_of(image)) }

spec fn names_of(image: [u8]) -> [u8] {
  stretch(image, 16 + 12 * count_of(image), number_at(image, 12))
}

spec fn start_in(rows: [u8], i: Int) -> Int { number_at(rows, 12 * i) }
spec fn size_in(rows: [u8], i: Int) -> Int { number_at(rows, 12 * i + 4) }

spec fn name_start_in(rows: [u8], i: Int) -> Int {
  if i == 0 { 0 } else { number_at(rows, 12 * i - 4) }
}

spec fn name_in(rows: [u8], i: Int, names: [u8]) -> [u8] {
  stretch(names, name_start_in(rows, i), number_at(rows, 12 * i + 8) - name_start_in(rows, i))
}

// These two give a value for any bytes. In a good cartridge, they're always in range.
spec fn number_at(bytes: [u8], at: Int) -> Int {
  if 0 <= at <= bytes.size - 4 { bytes.load_le32(at) } else { 0 }
}

pub spec fn stretch(bytes: [u8], start: Int, size: Int) -> [u8] {
  if 0 <= start <= start + size <= bytes.size { bytes[start..start + size] } else { [] }
}

// What follows the head doesn't change what the head says.
pub proof fn head_decides(image: [u8], head: [u8]) {
  claim if 16 <= head.size <= image.size
      and head == image[..head.size]
      and data_start_of(head) <= head.size {
    count_of(head) == count_of(image)
      and data_start_of(head) == data_start_of(image)
      and rows_of(head) == rows_of(image)
      and names_of(head) == names_of(image)
      and is_good_head(head, image.size) == is_good_head(image, image.size)
  }
}

// The head of a cartridge with just these entries and names, and so much data.
pub spec fn is_head_of(
  head: [u8],
  starts: [u32],
  sizes: [u32],
  name_ends: [u32],
  names: [u8],
  data_size: Int,
) -> Bool {
  head.size == 16 + 12 * starts.size + names.size
    and head[..4] == "OCP1"
    and head.load_le32(4) == head.size + data_size + 4
    and head.load_le32(8) == starts.size
    and head.load_le32(12) == names.size
    and has_rows(head, starts.size, starts, sizes, name_ends)
    and head[16 + 12 * starts.size..] == names
}

spec fn has_rows(head: [u8], count: Int, starts: [u32], sizes: [u32], name_ends: [u32]) -> Bool {
  count <= starts.size and starts.size == sizes.size == name_ends.size and every i in 0..count {
    number_at(head, 16 + 12 * i) == starts[i]
      and number_at(head, 20 + 12 * i) == sizes[i]
      and number_at(head, 24 + 12 * i) == name_ends[i]
  }
}

pub proof fn head_reads_back(
  head: [u8],
  starts: [u32],
  sizes: [u32],
  name_ends: [u32],
  names: [u8],
  data_size: Int,
) {
  require is_head_of(head, starts, sizes, name_ends, names, data_size)

  claim count_of(head) == starts.size and data_start_of(head) == head.size
  claim names_of(head) == names and rows_of(head).size == 12 * starts.size
  claim every i in 0..starts.size {
    start_in(rows_of(head), i) == starts[i]
      and size_in(rows_of(head), i) == sizes[i]
      and number_at(rows_of(head), 12 * i + 8) == name_ends[i]
      and name_start_in(rows_of(head), i) == if i == 0 { 0 } else { name_ends[i - 1] }
  }
}
