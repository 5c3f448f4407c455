part of builder

proof fn file_has_parts(image: Image) {
  spec file = image.file()

  claim file.size == image.head.size + image.data.joined.size + 4
  claim file[..image.head.size] == image.head
  claim file[image.head.size..file.size - 4] == image.data.joined
  claim cartridge.has_good_checksum(file)

  prove file[..file.size - 4] == image.body()
}

proof fn checksum_goes_on(head: [u8], data: [u8], from: Int, to: Int) {
  require 0 <= from <= to <= data.size

  claim crc.crc32_of(crc.crc32_of(0, head + data[..from]), data[from..to])
    == crc.crc32_of(0, head + data[..to])

  crc.crc32_of_concatenation(0, head + data[..from], data[from..to])
  prove head + data[..from] + data[from..to] == head + data[..to]
}
