// Decides whether a cartridge may be saved at a path, so that a slip can't cost the user a file.

import io
import ./cartridge

pub data NotACartridge {}

// Fails if a save would replace a plain file that isn't empty and doesn't begin as a cartridge
// does, or one whose beginning can't be read. A link is followed.
pub fn check(path: Path) {
  if is_output_stream(path.display()) { return }
  stat = io.stat(path) else return
  if stat.kind is not :file { return }

  // The stat's size isn't asked, since some of the system's files report none and still have bytes.
  var beginning = [u8(0); cartridge.magic.size]
  size = io.open(path).read_at(0, edit beginning)
  if size > 0 and beginning[..size] != cartridge.magic.bytes { fail NotACartridge {} }
}

// A save to one of these names adds to the stream, even if the shell has sent that to a file. This
// has to go by the name, since a save to the same file under its own name would replace it.
fn is_output_stream(path: Str) -> Bool {
  steps = path.split('/').filter(step => step is not "" | ".")
  path.starts_with("/") and steps is ["dev", "stdout" | "stderr"] | ["dev", "fd", "1" | "2"]
}

expect is_output_stream(each("/dev/stdout", "//dev/./stderr", "/dev/fd/1", "/dev/fd//2"))

expect not is_output_stream(
  each("", "dev/stdout", "/dev/stdin", "/dev/fd/3", "/dev/fd/1/notes", "/dev/shm/stdout")
)
