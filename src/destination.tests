import file_details
import system { FakeDisk }

with Fs, Disk, FileInfo, FileControl = FakeDisk.new()

test "a file that can't be opened or read is refused, with the reason" {
  io.save("cart", each("", "OCP1"))
  expect check("cart", "cart") succeeds

  Disk.read_at_yielding.answer_next(:failed(:denied))
  expect check("cart", "cart") fails io.Error { reason: :denied, .. }

  file_details.chmod("cart", 0o200)
  expect check("cart", "cart") fails io.Error { reason: :denied, .. }
}
