// Decides whether a cartridge may be saved at a path, so that a slip can't cost the user a file.

import file_details
import io
import ./cartridge

pub data NotACartridge { path: Text }

pub NotACartridge is Shown {
  fn text(self) -> Text { "{@path}: it isn't a cartridge, so it won't be replaced" }
}

pub data InsideGame { path: Text }

pub InsideGame is Shown {
  fn text(self) -> Text {
    "{@path}: the cartridge can't be inside the folder that's being packed"
  }
}

// Fails if a save would write inside the folder that's being packed.
pub fn check_outside(path: Path, game: Path) {
  // A save follows a link even if it leads to nothing yet, which `is_within` doesn't.
  if io.is_within(file_details.resolve_link(path), game) { fail InsideGame { path: "{path}" } }
}

// Fails if a save would replace a plain file that isn't empty and doesn't begin as a cartridge
// does, or one whose beginning can't be read. A link is followed. A refusal has the path as it
// was `typed`, which a Path doesn't keep.
pub fn check(path: Path, typed: Str) {
  claim never uses files except [files.read]

  // Only a stream, or a path where the system finds no plain file, passes whatever it holds.
  claim every contents: List<u8> {
    if succeeds and io.holds(path.display(), contents) {
      is_output_stream(path.display()) or has_no_plain_file(path) or is_expendable(contents)
    }
  }

  // No old cartridge is taken for something else, however little is left of it after four bytes.
  claim every contents: List<u8> {
    if fails NotACartridge(_) and io.holds(path.display(), contents) { not is_expendable(contents) }
  }

  // Nothing but a plain file is opened.
  claim before io.open(opened) {
    opened == path and not is_output_stream(path.display()) and not has_no_plain_file(path)
  }

  if is_output_stream(path.display()) { return }
  stat = io.stat(path) else return
  if stat.kind is not :file { return }

  // The stat's size isn't asked, since some of the system's files report none and still have bytes.
  var beginning = [u8(0); cartridge.magic.size]
  size = io.open(path).read_at(0, edit beginning)
  if size > 0 and beginning[..size] != cartridge.magic.bytes { fail NotACartridge { path: typed } }
}

spec fn is_expendable(contents: [u8]) -> Bool {
  contents.is_empty() or (contents.size >= 4 and contents[..4] == "OCP1")
}

spec fn has_no_plain_file(path: Path) -> Bool {
  any io.stat(of) returned found {
    of == path and if found is some(stat) { stat.kind is not :file }
  }
}

// A save to one of these names adds to the stream, even if the shell has sent that to a file. This
// has to go by the name, since a save to the same file under its own name would replace it.
fn is_output_stream(path: Str) -> Bool {
  steps = path.split('/').filter(step => step is not "" | ".")
  path.starts_with("/") and steps is ["dev", "stdout" | "stderr"] | ["dev", "fd", "1" | "2"]
}

expect is_output_stream(each("/dev/stdout", "//dev/./stderr", "/dev/fd/1", "/dev/fd//2"))

expect not is_output_stream(
  each("", "dev/stdout", "/dev/stdin", "/dev/fd/3", "/dev/fd/1/notes", "/dev/shm/stdout")
)
