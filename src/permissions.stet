// Gives a file's draft the mode, owner and group of the file that it's going to replace.

import file_details
import io

// Staging narrows the permissions that it couldn't copy, even if that was the disk's fault. So this
// tries again, and fails if the disk does. What this user may not give is left as staging left it.
pub fn restore(folder: io.Folder, draft: Str, like: Str) {
  wanted = file_details.metadata_in(folder, like) else return
  given = file_details.metadata_in(folder, draft) else return
  if (given.mode, given.user, given.group) == (wanted.mode, wanted.user, wanted.group) { return }

  // `copy_permissions` would take a disk error here for a refusal.
  unless_refused(
    () => file_details.set_metadata(folder, draft, user: wanted.user, group: wanted.group)
  )
  unless_refused(() => {
    _ = file_details.copy_permissions(folder.open(like), folder.open(draft))
  })
}

fn unless_refused(change: fn() fails io.Error) {
  change() catch io.Error { reason: :denied | :unsupported | :invalid, .. } {}
}
