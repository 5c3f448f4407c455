#!/bin/sh
# Has `extract` give games back as real files.
. "$(dirname "$0")/helpers.sh"

step "A small game comes back, but not over anything that's there."
pack_small_game
"$PROGRAM" extract cart copy
diff -r game copy
expect_refusal exists extract cart game
expect_refusal exists extract cart cart

step "A game of no assets comes back."
mkdir empty
"$PROGRAM" pack empty cart | grep -F '0 assets'
"$PROGRAM" extract cart copy
diff -r empty copy

step "Many files come back, into a new folder, an empty one or one with a long name."
pack_many_files
mkdir empty
for target in copy empty/ "$(printf '%0250d' 1)"; do
  "$PROGRAM" extract cart "$target"
  diff -r many "$target"
done
[ "$(stat -c %a copy/a/1)" = "$(stat -c %a many/a/1)" ]
expect_refusal exists extract cart many

# Adds an empty file of this hidden name to many/a, and makes the cartridge `foreign`, which has it.
# Another packer could make that, but `pack` won't. So the file is packed with + in place of its
# dot, that byte is changed back in the cartridge, and the checksum in its last four bytes is made
# again. Nothing else there reads "a/+". The names stay in order, since both + and . sort before all
# the other names in many/a.
pack_with_hidden() {
  disguised="many/a/+${1#.}"
  : > "$disguised"
  "$PROGRAM" pack many cart
  mv "$disguised" "many/a/$1"
  python3 -c 'import sys, zlib
body = open("cart", "rb").read()[:-4].replace(b"a/+", b"a/.")
sys.stdout.buffer.write(body + zlib.crc32(body).to_bytes(4, "little"))' > foreign
}

step "A hidden file in another packer's cartridge comes back."
pack_many_files
pack_with_hidden .hidden
"$PROGRAM" extract foreign copy
diff -r many copy

step "A scratch name in another packer's cartridge is refused, and nothing is left."
pack_many_files
pack_with_hidden .partial-tree-of-x
expect_refusal .partial-tree-of-x extract foreign refused
[ ! -e refused ]
[ ! -e .partial-tree-of-refused ]
