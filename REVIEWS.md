# Reviews

## 2027-01-06, at 505ae2d
Two bugs were found, and both need an unusual folder. None was found in packing, placing or the
reports.

### What was tried
- 34,000 small random games, with blanks, repeats, tiles and many ties, against new models of the
  greedy packer, the report and the placing. Each ROM was built over the last. Every byte matched.
- 5,600 runs with a kill or an error injected at a system call, in `pack`, `extract` and `rom`. `rom`
  went into a new folder, an empty one, an earlier ROM and one whose rom.bin had been set aside. None
  left a mixed pair or a half-written result, and running it again finished the work.
- 400 rounds of eight `rom` runs at once, and a cartridge that's replaced while it's being read.
- Odd, long and deep names, links, pipes from `pack` into `rom`, every cut of a small cartridge, a
  cartridge inside another, and a cartridge kept in the ROM's folder.
- 20,000 assets in nine awkward shapes, and 200,000 in one, each of which packed in a second or less.
  A game of 4.19 GB came back whole, and ROMs of 2^32 - 1 bytes took under 5 s.

### Bugs
Both begin with this cartridge.

    mkdir game; printf dragontail > game/dragon; printf tailspin > game/tune
    cartpack pack game game.cart

**1. A failed rebuild can leave the old rom.bin beside the new assets.inc.** It's unlikely: it takes
a killed run, then a tool that hard-links identical files, and then a second kill or disk fault.

    cartpack rom game.cart out
    strace -o /dev/null -e inject=unlinkat:signal=KILL:when=3 cartpack rom game.cart out
    hardlink -c out    # This links rom.bin and .partial-tree-of-old-rom.bin.
    strace -o /dev/null -e inject=renameat:error=EIO:when=3 cartpack rom game.cart out --bank-size 12

- Right: both files are one build's, or there's no rom.bin. Rule 16 in NOTES.md says that no crash or
  failing disk leaves a rom.bin beside another build's assets.inc.
- Seen: the last run exits with 1. rom.bin is still the 14 bytes `dragontailspin`, in one bank, while
  assets.inc has `BANK_TUNE = 1` and `ADDR_TUNE = 0`. A kill in place of the error leaves the same.
  The next good run mends it.

**2. `rom` and `extract` refuse an empty folder that belongs to another user,** even one that anyone
may write to. A user would meet it by making the folder and then building as root. As root:

    mkdir -m 777 out; chown 1000 out
    cartpack rom game.cart out

- Right: the ROM is written. README.md and NOTES.md say that an empty folder will do, and name no
  owner. An earlier ROM in another user's folder is replaced.
- Seen: `cartpack: out: it already exists`, which doesn't say what's wrong. `extract` says the same.

### For the owner to decide
Each of these was seen. None breaks a written rule, but each could hurt a user.
- **A ROM folder inside the game is packed into the next ROM, with no warning.** Repeating `pack game
  game.cart` and `rom game.cart game/out` gave ROMs of 14, 105 and 336 bytes, and a sprite that was
  then deleted stayed in rom.bin. `pack` refuses the like for its cartridge. Should it here?
- **A hand-written pair is lost if assets.inc begins with `BANK_SIZE = 16384`,** which is a likely
  first line. That's the ticket's rule. Making both files read-only doesn't save them, which is the
  open question in NOTES.md.
- **An empty folder is swapped for a new one, and not filled.** A shared one of mode 2770 became 0750
  and lost its group. A shell that's inside it, after `rom ../game.cart "$PWD"`, sees no files.
- **Ctrl-C at the very end of a rebuild can leave no rom.bin,** as README.md says of a crash. If the
  next build doesn't fit, the old ROM stays under its hidden name, and nothing says that it's there.
- **Moving or deleting just rom.bin blocks the next build,** with "it already exists". So does a
  folder that has only a `.gitkeep`. Both follow the ticket.
- **`rom` waits in silence for a lock that any program has on the folder.** So `flock out cartpack rom
  game.cart out` hangs when out holds an earlier ROM.
