// These tests replace an earlier ROM. Those that fill an empty folder are in commands/rom.tests.
import file_details
import system { FakeDisk }
import ./earlier_rom { write_rom }

with Fs, Disk, FileInfo, FileControl = FakeDisk.new()

// More changes to the disk than any rebuild makes.
const max_changes = 40

// Both files get the build's name.
fn rebuild(build: Str) {
  folder = io.Folder.open_to_edit("out")
  earlier = earlier_rom.find(folder) else panic("the folder is no longer taken for a ROM's")
  replace(earlier, add => add(build), add => add("BANK_{build}"))
}

fn expect_no_mix() {
  if io.exists("out/rom.bin") {
    expect io.read_text("out/assets.inc") == "BANK_{io.read_text("out/rom.bin")}"
  }
}

test "a failed run and then a power cut in the next leave no mix, and a folder to build into" {
  write_rom("BANK_old")
  failing_change = each(0..=max_changes)
  Fs.failing_changes = [failing_change]
  rebuild("first") catch _ { expect failing_change < max_changes }  // So no change was left out.
  Fs.failing_changes = []
  expect_no_mix()

  last_change = each(0..=max_changes)
  Disk.power_loss_after = last_change
  rebuild("second") catch _ { expect last_change < max_changes }
  Disk.restart(each(0..4))
  expect_no_mix()

  rebuild("third")
  expect_no_mix()
  expect io.read_text("out/rom.bin") == "third"
    and io.list_names("out") == ["assets.inc", "rom.bin"]
}

test "a run that fails before the table has changed puts rom.bin back" {
  write_rom("BANK_old")
  Fs.failing_changes = [each(0..=max_changes)]
  rebuild("new") catch _ {}
  if io.read_text("out/assets.inc") == "BANK_old" {
    expect io.read_text("out/rom.bin") == "old"
      and io.list_names("out") == ["assets.inc", "rom.bin"]
  }
}

test "a failed run leaves no mix, though rom.bin is linked to the one that was set aside" {
  write_rom("BANK_old")
  file_details.make_hard_link("out/rom.bin", "out/.partial-tree-of-old-rom.bin")
  Fs.failing_changes = [each(0..=max_changes)]
  rebuild("new") catch _ {}
  expect_no_mix()
}

// What earlier runs, and then other tools, may have left under a scratch name.
type Leftover = nothing | other_build | same_file_as_image | same_file_as_table | link_to_image

fn leave(path: Path, leftover: Leftover) {
  match leftover {
    :nothing => {}
    :other_build => io.save(path, "stale")
    :same_file_as_image => file_details.make_hard_link("out/rom.bin", path)
    :same_file_as_table => file_details.make_hard_link("out/assets.inc", path)
    :link_to_image => file_details.make_symlink("rom.bin", path)
  }
}

type Change = Int where 0 <= it <= max_changes
type Interruption = disk_error(Change) | power_cut(Change, seed: u8)

fn rebuild_until(interruption: Interruption, build: Str) {
  match interruption {
    :disk_error(change) => {
      Fs.failing_changes = [change]
      rebuild(build) catch _ { expect change < max_changes }  // So no change was left out.
      Fs.failing_changes = []
    }
    :power_cut(change, seed) => {
      Disk.power_loss_after = change
      rebuild(build) catch _ { expect change < max_changes }
      Disk.restart(seed)
    }
  }
}

test "whatever was left in the folder, no run of faults leaves a mix" (
  leftovers: [Leftover; 3],
  interruptions: List<Interruption>,
) {
  write_rom("BANK_old")
  for i, name in [stand_in_name, new_image_name, new_table_name] {
    leave("out/{name}", leftovers[i])
  }

  io.sync("out")
  for number, interruption in interruptions.last_items(4) {
    rebuild_until(interruption, "{number}")
    expect_no_mix()
  }

  rebuild("last")
  expect_no_mix()
  expect io.read_text("out/rom.bin") == "last" and io.list_names("out") == ["assets.inc", "rom.bin"]
}

// A file's mode, owner and group.
fn permissions_of(path: Path) -> (Int, Int, Int)? {
  details = try file_details.metadata(path, follow: false)
  (details.mode & 0o7777, details.user, details.group)
}

test "a private rom.bin that was set aside is still private once it's rebuilt" {
  write_rom()
  file_details.chmod("out/rom.bin", 0o600)
  io.rename("out/rom.bin", "out/.partial-tree-of-old-rom.bin")
  rebuild("new")
  expect permissions_of("out/rom.bin") == (0o600, 0, 0)
}

test "a disk error while the permissions are being copied doesn't narrow them" {
  write_rom()
  file_details.chown("out/rom.bin", 1000, 1001)
  file_details.chmod("out/rom.bin", 0o660)
  rebuild_until(:disk_error(each(0..=max_changes)), "new")
  expect permissions_of("out/rom.bin") is none | some((0o660, 1000, 1001))
}

type Mode = Int where 0o400 <= it <= 0o777

test "both files keep their permissions, whatever faults there have been" (
  files: [(Mode, u8, u8); 2],
  interruptions: List<Interruption>,
) {
  write_rom("BANK_old")
  paths: List<Path> = ["out/rom.bin", "out/assets.inc"]
  for i, (mode, user, group) in files {
    file_details.chown(paths[i], user, group)
    file_details.chmod(paths[i], mode)
    io.sync(paths[i])
  }

  before = paths.map(path => permissions_of(path))
  for number, interruption in interruptions.last_items(4) {
    rebuild_until(interruption, "{number}")
    for i, path in paths {
      expect permissions_of(path) is none or permissions_of(path) == before[i]
    }
  }

  rebuild("last")
  expect paths.map(path => permissions_of(path)) == before
}
