// What `pack` and `extract` share, to get through a great many files quickly. Each has a quick way
// that only handles the usual case, and a slow way that can say what's wrong.

import io
import ./asset_name { stays_inside }

// The quick way has met something that it doesn't handle, so the slow way has to be tried. The user
// never sees this.
pub data Unusual {}

// A bare name in an open folder takes the fewest system calls. The path "" is the top itself.
pub fn with_subfolder<T: Owned, E>(
  top: io.Folder,
  path: Str,
  work: fn(io.Folder) -> T fails E | io.Error,
) -> T {
  if path.is_empty() { work(top) } else { work(top.subfolder(path)) }
}

// Returns the path of the folder that a file is in, and its name there.
pub fn split_path(path: Str) -> (Str, Str) {
  claim not result.1.has('/')
  claim path == result.0 + "/" + result.1 or (result.0 == "" and path == result.1)
  claim if stays_inside(path) { stays_inside(result.0) and stays_inside(result.1) }

  slash = path.find_last('/') else return (path[..0], path)
  (path[..slash], path[slash + 1..])
}
