part of rom

proof fn file_has_asset(built: Rom, bytes: [u8], place: Place) {
  require banking.lies_at(built.layout.banks, bytes, place)

  claim built.has_at(bytes, place)

  prove every k in 0..bytes.size {
    built.file()[place.bank * built.bank_size + place.offset + k] == bytes[k]
  } by {
    file_has_byte(built, place.bank, place.offset + k)
  }
}

proof fn file_has_byte(built: Rom, bank: Int, offset: Int) {
  require 0 <= bank < built.bank_count, 0 <= offset < built.bank_size

  claim 0 <= bank * built.bank_size + offset < built.file().size
  claim built.file()[bank * built.bank_size + offset] == built.byte_in(bank, offset)

  prove (bank * built.bank_size + offset) / built.bank_size == bank
  prove (bank * built.bank_size + offset) % built.bank_size == offset
}
