# Notes

## Rules that must always hold
1. Every asset reads back as one unbroken slice, identical to the original. In a ROM it lies whole
   inside one bank, just where the table says, under a symbol that no other asset has.
2. Neither the packed data nor a ROM's used bytes are ever more than the assets laid end to end, and
   a ROM never has more banks than I allowed. The header, the directory and the names aren't
   counted, so a cartridge of assets that share little is larger than they are.
3. An asset that's found whole inside another takes no room, and the rest are joined longest overlap
   first.
4. A cartridge that's truncated, or whose directory points outside it, is refused. No cartridge
   crashes the tool.
5. The report names the assets that share bytes, all of them and no others.
6. A cartridge that `pack` makes has every file below my folder that isn't hidden, none that is, and
   no subfolder's earlier ROM, and `extract` can give it back.
7. `pack` never replaces a file of mine, unless it's empty or begins as a cartridge does. I can
   always pack over an old cartridge whose first four bytes can be read, even if it has lost its end.
8. `extract` never replaces a file of mine, or writes outside the folder that I named.
9. `rom` never writes outside the folder that I named, or replaces or removes a file of mine other
   than an earlier ROM's rom.bin and assets.inc. Running it again into its own folder gives the same
   two files as a new folder would get. A refused run leaves them as they were, and no crash or
   failing disk leaves a rom.bin beside another build's assets.inc, whatever earlier runs left there.
10. A folder that I made, and a ROM that's rebuilt, keep their permissions, even after an
    interrupted run.
11. Twenty thousand assets totalling a few megabytes pack in seconds, whatever their bytes are. `rom`
    takes seconds at most for 200,000 assets, however many banks they fill.

## Other rules
### Packing
- Among overlaps of one length, the one whose bytes sort last is joined first. Then the left piece
  whose last asset's bytes sort first wins, and then the right piece whose first asset's do. Pieces
  that overlap nothing more are laid out in the order of their first assets' bytes. So the packed
  data doesn't depend on the assets' names.
- An asset that another begins with lies at the start of the first such asset, in order of their
  bytes. Any other that's inside some lies in the one that has it nearest its start, and then the
  first.
- An empty asset is allowed. It lies at 0, and shares nothing.
- What's hidden isn't read, so nothing in it is a fault. The packed folder's own path may have hidden
  names, and it may be a ROM's own folder.
- A scratch name is refused in capitals too, and even on an empty folder.
- Of several subfolders with a ROM, `pack` names the one whose assets.inc would be listed first. It
  reports any other fault in the game before that, and a file that it won't replace after.
- The cartridge can't be inside the folder even through a link, or under a hidden name.
- `pack` refuses to replace a file whose beginning can't be read, even if it's empty. A link is judged
  by the file that it leads to.
- `pack` reads nothing from a destination that's a pipe, a device, or standard output or error, even
  if the shell has sent that stream to a file. A file that's named in any other way is judged, as in
  `pack game log >> log` or `pack game /dev/fd/3 3>> log`.
- `pack` can write to a pipe that's its standard output or error, but refuses a named one. It prints
  no summary if the cartridge goes to standard output.

### Reading
- A cartridge is also refused if it has bytes after its end, a wrong checksum, or names that are
  invalid, repeated or out of order.
- A cartridge that comes through a pipe is held whole before it's checked, and refused at 4 GiB.
- Another packer's cartridge may have names that `pack` wouldn't take. Hidden ones are fine. Only
  `extract` refuses a scratch name, a path of more than 128 parts, or both `a` and `a/b`.
- Assets share bytes only if they lie on the same bytes of the cartridge. Equal bytes in two places
  aren't reported.

### Making a ROM
- `rom` puts an empty asset at offset 0 of bank 0, and opens no bank for it. So a ROM of nothing else
  has 0 banks and 0 bytes, unless `--banks` asks for some.
- `rom` takes the other assets in order of their start in the cartridge, the longer first. "The last"
  is the one most recently added by the second or third of these rules.
  1. One that lies wholly within the last in the cartridge lies at the same place within it.
  2. One that shares bytes with the last keeps that overlap, if its remaining bytes fit in that bank.
  3. Any other goes whole after the used bytes of the lowest bank with room, or opens a new bank.
- `rom` reports the first of these that applies: a bad cartridge, an asset that's larger than a bank
  (the first in `list`'s order), two assets with one symbol (the first whose symbol is taken, after
  the one that took it), too few banks, a rom.bin of 4 GiB or more with its padding, and a folder
  that's in use. Numbers in those messages have commas, as in the summary.
- An address of 2^32 or more is written in full, and isn't refused.
- In `rom`'s options, hex digits may be of either case, but `0X`, a sign and `_` are refused. A
  leading zero doesn't mean octal. If an option is repeated, only its last value is looked at.
- If only its summary can't be printed, `rom` exits with 1 but keeps the finished folder.

### The folder that `rom` or `extract` writes to
- `new/.` makes `new`, and `link/.` is refused as the link is. "It already exists" has the path as I
  typed it.
- A run that's killed while it makes a new folder leaves its scratch folder beside the target. Of two
  runs that make one at once, one may be refused as busy.
- A folder that has only a command's own scratch names counts as empty for that command, which
  clears them away. The other command refuses it.
- While a folder has no rom.bin, `.partial-tree-of-old-rom.bin` counts as one.
- If an earlier assets.inc can't be read, `rom` says why, and replaces nothing.
- A rebuilt ROM's permissions are its mode, owner and group. But only root can keep another user as
  the owner, and if I may not give the files that group, their mode is narrowed with a warning.
- `extract` may sync the whole disk. It does so several times while it writes a cartridge of 256
  assets or more, and so waits for what other programs have written there.
