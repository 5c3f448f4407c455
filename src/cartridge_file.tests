import system { FakeDisk }
import ./cartridge { Entry }
import ./samples

fn in_memory(image: [u8]) -> CartridgeFile {
  head = copy image[..cartridge.head_size(image, image.size)]
  CartridgeFile { source: :bytes(copy image), size: image.size, head }
}

test "data that's checked in parts has its previews, and no flipped bit is missed" {
  data = List.filled_by(each(0, 1, 47, 48, 100), i => u8(i + 1))
  read_size = each(1, 3, bytes_per_read)
  var image = samples.encode([Entry { name: "a", start: 0, size: 0 }], data)
  starts = List.filled_by(2 * data.size, i => u32(i / 2))
  previews = in_memory(image).check_data(starts, read_size)
  for i, start in starts {
    expect previews[i].le_bytes().starts_with(data[start..].first_items(8))
  }

  for at in cartridge.header_size..image.size {
    image[at] ^= 4
    expect in_memory(image).check_data([], read_size) fails Damaged.bad_checksum
    image[at] ^= 4
  }
}

test "a file that's cut short after it was opened is refused"
    with Fs, Disk, FileInfo, FileControl = FakeDisk.new() {
  image = samples.encode([Entry { name: "a", start: 0, size: 5 }], "hello")
  io.save("cart", image)
  file = CartridgeFile.open("cart")
  expect file.check_data([]) succeeds
  io.open_to_write("cart").resize(image.size - each(1, 6))
  expect file.check_data([]) fails Damaged.truncated
}
