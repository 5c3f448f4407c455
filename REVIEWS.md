# Reviews

## 2027-01-06, at 505ae2d
Two bugs were found, and both need an unusual folder. None was found in packing, placing or the
reports.

### What was tried
- 34,000 small random games, with blanks, repeats, tiles and many ties, against new models of the
  greedy packer, the report and the placing. Each ROM was built over the last. Every byte matched.
- 5,600 runs with a kill or an error injected at a system call, in `pack`, `extract` and `rom`. `rom`
  went into a new folder, an empty one, an earlier ROM and one whose rom.bin had been set aside. None
  left a mixed pair or a half-written result, and running it again finished the work.
- 400 rounds of eight `rom` runs at once, and a cartridge that's replaced while it's being read.
- Odd, long and deep names, links, pipes from `pack` into `rom`, every cut of a small cartridge, a
  cartridge inside another, and a cartridge kept in the ROM's folder.
- 20,000 assets in nine awkward shapes, and 200,000 in one, each of which packed in a second or less.
  A game of 4.19 GB came back whole, and ROMs of 2^32 - 1 bytes took under 5 s.

### Bugs
Both begin with this cartridge.

    mkdir game; printf dragontail > game/dragon; printf tailspin > game/tune
    cartpack pack game game.cart

**1. A failed rebuild can leave the old rom.bin beside the new assets.inc.** It's unlikely: it takes
a killed run, then a tool that hard-links identical files, and then a second kill or disk fault.

    cartpack rom game.cart out
    strace -o /dev/null -e inject=unlinkat:signal=KILL:when=3 cartpack rom game.cart out
    hardlink -c out    # This links rom.bin and .partial-tree-of-old-rom.bin.
    strace -o /dev/null -e inject=renameat:error=EIO:when=3 cartpack rom game.cart out --bank-size 12

- Right: both files are one build's, or there's no rom.bin. Rule 16 in NOTES.md says that no crash or
  failing disk leaves a rom.bin beside another build's assets.inc.
- Seen: the last run exits with 1. rom.bin is still the 14 bytes `dragontailspin`, in one bank, while
  assets.inc has `BANK_TUNE = 1` and `ADDR_TUNE = 0`. A kill in place of the error leaves the same.
  The next good run mends it.

**2. `rom` and `extract` refuse an empty folder that belongs to another user,** even one that anyone
may write to. A user would meet it by making the folder and then building as root. As root:

    mkdir -m 777 out; chown 1000 out
    cartpack rom game.cart out

- Right: the ROM is written. README.md and NOTES.md say that an empty folder will do, and name no
  owner. An earlier ROM in another user's folder is replaced.
- Seen: `cartpack: out: it already exists`, which doesn't say what's wrong. `extract` says the same.

### For the owner to decide
Each of these was seen. None breaks a written rule, but each could hurt a user.
- **A ROM folder inside the game is packed into the next ROM, with no warning.** Repeating `pack game
  game.cart` and `rom game.cart game/out` gave ROMs of 14, 105 and 336 bytes, and a sprite that was
  then deleted stayed in rom.bin. `pack` refuses the like for its cartridge. Should it here?
- **A hand-written pair is lost if assets.inc begins with `BANK_SIZE = 16384`,** which is a likely
  first line. That's the ticket's rule. Making both files read-only doesn't save them, which is the
  open question in NOTES.md.
- **An empty folder is swapped for a new one, and not filled.** A shared one of mode 2770 became 0750
  and lost its group. A shell that's inside it, after `rom ../game.cart "$PWD"`, sees no files.
- **Ctrl-C at the very end of a rebuild can leave no rom.bin,** as README.md says of a crash. If the
  next build doesn't fit, the old ROM stays under its hidden name, and nothing says that it's there.
- **Moving or deleting just rom.bin blocks the next build,** with "it already exists". So does a
  folder that has only a `.gitkeep`. Both follow the ticket.
- **`rom` waits in silence for a lock that any program has on the folder.** So `flock out cartpack rom
  game.cart out` hangs when out holds an earlier ROM.

## 2027-01-06, at ba41180
This looked where the review above didn't, and found one more small bug. The code hasn't changed
since, so that review's bugs and questions are still open.

### What was tried
- 17,000 random games of up to 600 assets, against a new model of the greedy packer and its ties.
  Their sizes lay at the edges of the sieve's windows and blocks, and they had long runs, repeats and
  strings made for their hashes to collide. Every byte and every start matched.
- 600 cartridges from another writer, with assets at the edges of the parts that `shares` reads. Both
  reports matched a model, with and without `--at-least`, and so did the full one through a pipe.
- Eleven repetitive games of 1 to 38 MB, each packed in under a second. A report of 134 million
  lines took 6 s. One asset of 2.2 GB came back whole, and so did a game of 100,000 folders.
- Every Unicode character in a name, and names like options or another system's devices. Whatever
  `pack` accepted came back. It also refuses the private characters U+10FE80 to U+10FEFF.
- One core, too few threads or open files, a limit on file size, and a full or closed standard
  output. Each run either worked or failed with a message.
- Lasting errors injected on one asset or subfolder, and files and folders renamed during a pack.
  An asset was only left out when the system said that it, or its folder, was gone.
- Owners and modes across rebuilds, a group's shared folder, hard-linked backups of a ROM, and `..`
  after a link.

### Bugs
**3. After an interrupted rebuild, the next one drops rom.bin's permissions.** A private ROM becomes
readable by everyone, with no warning. It's unlikely: it takes a Ctrl-C, a kill or a disk fault in
the moment when rom.bin is set aside. With the cartridge above, and a umask of 022:

    cartpack rom game.cart out; chmod 600 out/*
    strace -o /dev/null -e inject=renameat:signal=KILL:when=2 cartpack rom game.cart out
    cartpack rom game.cart out; stat -c '%a %n' out/*

- Right: both files are 600, as after any other rebuild. NOTES.md says that "the two new files get
  the old ones' permissions", and that a rom.bin that was set aside "counts as the folder's rom.bin".
- Seen: the last run succeeds. assets.inc is 600, but rom.bin is 644, though the one that was set
  aside was still 600. The owner and the group go too: as root, a rom.bin of 1000:1001 and mode 660
  became 0:0 and 644, where an ordinary rebuild kept all three.

### For the owner to decide
Each of these was seen. None breaks a written rule, but each could hurt a user.
- **A `.git` folder in the game ends up on the chip.** After `git init` and `git add .` in a game of
  two assets and 14 bytes, the ROM had 22 assets and 24,180 bytes, git's objects among them. Only the
  summary's numbers hint at it. NOTES.md says that hidden files are packed. Should they be?
- **An asset that an editor is saving in place can be packed as empty,** with no warning. That
  happened in 7 of 300 packs while one was being rewritten over and over, and never when it was saved
  by a rename. It matters if a watcher runs `pack` on each change.
- **A long, steady tone slows packing as a long blank does,** and NOTES.md only excuses a blank. One
  square wave of 4.4 MB took a game of 50 MB from 0.09 s and 65 MB to 3.3 s and 980 MB.
