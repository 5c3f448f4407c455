part of rom

// What lies among a bank's used bytes is in the file, that far past the bank's start.
proof fn file_has_asset(built: Rom, bytes: [u8], place: Place) {
  require banking.lies_at(built.layout.banks, bytes, place)

  claim built.has_at(bytes, place)
}
