# Notes

## Open questions
- SPEC.md says that the packed data is never longer than the assets laid end to end. That's taken to
  mean the assets' bytes alone. The header, the directory and the names come on top, so a cartridge
  of assets that share little is larger than they are.
- Do games of hundreds of megabytes matter? SPEC.md asks for a few, which pack in under a second.
  But one long blank asset makes a large game pack 10 to 50 times as slowly (README.md, Speed), and
  a game of over a gigabyte would then need more than 20 GB. The alternative is to give the index
  only the assets that repeat, which means reworking the packer.
- Are 128 parts enough for a path? SPEC.md has no limit, but without one a small cartridge can keep
  `extract` busy for minutes. This is the library's default, and could be raised.
- Should `pack` replace a file that isn't a cartridge? It does, so a slip such as
  `pack game notes.txt` loses the notes. It could refuse, unless the file begins as a cartridge does.
- Should `extract` have a limit on what it writes? It has none, and since assets may share all their
  bytes, a small cartridge from a stranger can fill the disk. `list` shows the total beforehand.
- May `extract` sync the whole disk (see below)? It's quicker on a quiet machine, but waits for other
  programs' writes on a busy one.

## Rules that must always hold
1. Every asset reads back as one unbroken slice of the cartridge, identical to the original.
2. The packed data is never longer than the assets laid end to end.
3. An asset that's found whole inside another takes no room, and the rest are joined longest overlap
   first.
4. A cartridge that's truncated, or whose directory points outside it, is refused. No cartridge
   crashes the tool.
5. The report names the assets that share bytes, all of them and no others.
6. Extracting never replaces a file of mine, or writes outside the folder that I named.
7. Twenty thousand assets totalling a few megabytes pack in seconds, whatever their bytes are.
8. `pack` only makes a cartridge that `extract` can give back.

## Other rules
- Among overlaps of one length, the one whose bytes sort last is joined first. Then the left piece
  whose last asset's bytes sort first wins, and then the right piece whose first asset's do. Pieces
  that overlap nothing more are laid out in the order of their first assets' bytes. So the packed
  data doesn't depend on the assets' names.
- An asset that another begins with lies at the start of the first such asset, in order of their
  bytes. Any other that's inside some lies in the one that has it nearest its start, and then the
  first.
- `pack` takes every file below the folder, hidden ones too. It refuses a link or a special file, a
  name that isn't UTF-8 or has control characters or marks that change the direction of text, and a
  cartridge that would be inside the folder, even through a link.
- `pack` replaces an existing file at the cartridge's path. Empty folders, modes and times aren't kept.
- `pack` prints no summary if the cartridge goes to standard output, as with `/dev/stdout`.
- An empty asset is allowed. It lies at 0, and shares nothing.
- The assets together, and the cartridge, each have to be under 4 GiB, as offsets have 32 bits.
- A cartridge is also refused if it has bytes after its end, a wrong checksum, or names that are
  invalid, repeated or out of order.
- A cartridge that comes through a pipe is held whole before it's checked, and refused at 4 GiB.
- `extract` needs a folder that's new or empty, inside one that exists, and it can't be named as `.`.
- `pack` and `extract` refuse a path of more than 128 parts, as `a/b/c` has three. The other
  commands read a cartridge that has one.
- An `extract` that's killed leaves a scratch folder, `.partial-tree-of-…`, beside its target. `pack`
  refuses a file with such a name in its path, in capitals too. So does `extract`, in a cartridge
  from elsewhere, whose assets `cat` can still read.
- `extract` syncs the whole disk several times while it writes a cartridge of 256 assets or more,
  which also flushes what other programs have written there.
- Assets share bytes only if they lie on the same bytes of the cartridge. Equal bytes in two places
  aren't reported.
