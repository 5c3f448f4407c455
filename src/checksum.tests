import crc

test "joining gives the checksum of the whole" (first: List<u8>, second: List<u8>, zeros: u16) {
  longer = second + List.filled(zeros, u8(0))
  expect join(crc.crc32(0, first), crc.crc32(0, longer), longer.size)
    == crc.crc32(0, first + longer)
}
