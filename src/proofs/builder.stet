part of builder

proof fn file_has_parts(image: Image) {
  spec file = image.file()

  claim file.size == image.head.size + image.data.joined.size + 4
  claim file[..image.head.size] == image.head
  claim file[image.head.size..file.size - 4] == image.data.joined
  claim cartridge.has_good_checksum(file)
}

proof fn holds_assets(image: Image, assets: Assets, starts: [u32], sizes: [u32]) {
  spec names = assets.names
  spec contents = assets.contents
  spec data = image.data.joined

  require cartridge.is_head_of(image.head, starts, sizes, names.ends, names.bytes, data.size)
  require are_rising(names), every i in 0..names.count() { asset_name.is_valid(names.at(i)) }
  require starts.size == contents.count(), data.size <= contents.bytes.size
  require every i in 0..contents.count() {
    sizes[i] == contents.at(i).size and appears_at(data, contents.at(i), starts[i])
  }

  claim is_cartridge_of(image.file(), assets)

  file = image.file()
  file_has_parts(image)
  cartridge.head_decides(file, image.head)
  cartridge.head_reads_back(image.head, starts, sizes, names.ends, names.bytes, data.size)
  prove cartridge.data_of(file) == data
  prove every i in 0..names.count() { cartridge.name_of(image.head, i) == names.at(i) }
  prove cartridge.is_good_head(image.head, file.size)
}
