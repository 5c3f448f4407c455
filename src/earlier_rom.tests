import file_details
import system { FakeDisk }

with Fs, Disk, FileInfo, FileControl = FakeDisk.new()

pub fn write_rom(addresses: Str = "BANK_A = 0\n") {
  io.make_folders("out")
  io.save("out/rom.bin", "old")
  io.save("out/assets.inc", addresses)
}

fn is_found(path: Path) -> Bool { find(io.Folder.open_to_edit(path)) is not none }

test "an earlier ROM's table is empty, or begins with BANK_" {
  write_rom(each("", "BANK_", "BANK_ and anything else"))
  expect is_found("out") and is_found("./out/")
}

test "a table that only nearly begins that way isn't a ROM's" {
  write_rom(each("B", "BANK", "BANKS = 4\n", "bank_", " BANK_", "\n", "\0\0\0\0\0"))
  expect not is_found("out")
}

test "both files have to be there, and be plain files" {
  write_rom()
  name = each("rom.bin", "assets.inc")
  io.rename("out/{name}", "out/mine")
  expect not is_found("out")

  file_details.make_symlink("mine", "out/{name}")
  expect not is_found("out")

  io.remove("out/{name}")
  io.make_folders("out/{name}")
  expect not is_found("out")
}

test "a rom.bin that was set aside counts, unless something else has taken its name" {
  write_rom()
  io.rename("out/rom.bin", "out/.partial-tree-of-old-rom.bin")
  expect is_found("out")

  file_details.make_symlink("mine", "out/rom.bin")
  expect not is_found("out")
}

test "a table that can't be read is refused, with the reason" {
  write_rom(each("", "BANK_"))
  file_details.chmod("out/assets.inc", 0o200)
  expect is_found("out") fails io.Error { reason: :denied, .. }
}
