#!/bin/sh
# Tries the built program, $PROGRAM, on real files. It runs in an empty folder.
set -eu

# Runs the program, and checks that it exits with 1 and gives the reason.
expect_refusal() {
  reason=$1
  shift
  code=0
  "$PROGRAM" "$@" > out 2> err || code=$?
  if [ "$code" != 1 ] || ! grep -qF -- "$reason" err; then
    echo "$*: expected exit code 1 and '$reason', but got $code: $(cat err)"
    exit 1
  fi
}

mkdir -p game/sprites game/tunes empty
printf 'dragon\000\377' > game/sprites/dragon
printf '\000\377bass' > 'game/tunes/bass line é'
"$PROGRAM" pack game cart | grep -F '14 bytes end to end, 12 bytes packed'
"$PROGRAM" list cart | grep -F 'tunes/bass line é'
"$PROGRAM" pack empty blank | grep -F '0 assets'

"$PROGRAM" extract cart copy
diff -r game copy
"$PROGRAM" cat cart sprites/dragon | cmp - game/sprites/dragon
"$PROGRAM" extract blank nothing
diff -r empty nothing
expect_refusal exists extract cart game
expect_refusal exists extract cart cart

# A cartridge may come through a pipe.
for command in list shares; do
  "$PROGRAM" $command cart > expected
  cat cart | "$PROGRAM" $command /dev/stdin | cmp - expected
done
"$PROGRAM" pack game /dev/stdout | "$PROGRAM" cat /dev/stdin sprites/dragon > piped
cmp piped game/sprites/dragon

# Output that's lost is a failure like any other.
for command in 'pack game cart' 'list cart' 'shares cart' 'shares cart sprites/dragon' \
  'cat cart sprites/dragon' 'rom cart unreported'; do
  code=0
  "$PROGRAM" $command > /dev/full 2> err || code=$?
  if [ "$code: $(cat err)" != '1: cartpack: standard output: the disk is full' ]; then
    echo "$command > /dev/full: got $code: $(cat err)"
    exit 1
  fi
done

head -c 40 cart > short
expect_refusal truncated list short

# A file that's larger than the memory is refused by its header. These are sparse, and take no room.
cp cart padded
truncate -s 500G padded disk_image
for command in 'list %s' 'shares %s' 'shares %s x' 'cat %s x' 'extract %s unpacked' \
  'rom %s unpacked'; do
  expect_refusal "after the cartridge's end" $(printf "$command" padded)
  expect_refusal "isn't a cartridge" $(printf "$command" disk_image)
done
rm padded disk_image

# A link may lead into the folder, even to a file that isn't there yet. One that leads elsewhere is
# followed.
mkdir links
ln -s ../game/sprites/dragon links/to_asset
ln -s ../game/new links/to_new
ln -s to_new links/to_link
ln -s ../elsewhere links/out
for link in to_asset to_new to_link; do
  expect_refusal "can't be inside" pack game links/$link
done
[ ! -e game/new ]
"$PROGRAM" pack game links/out
cmp elsewhere cart

ln -s sprites/dragon game/link
expect_refusal "isn't a plain file" pack game cart
rm game/link
mkfifo game/pipe
expect_refusal "isn't a plain file" pack game cart
rm game/pipe

# The file is sparse, so it takes no room.
truncate -s 4G game/huge
expect_refusal 'under 4 GiB' pack game cart
rm game/huge

printf x > "game/$(printf 'a\377')"
expect_refusal 'has to be UTF-8' pack game cart

# This has too many bytes to be read before the folder has been surveyed.
mkdir wide
truncate -s 17M wide/blank
printf x > wide/small
"$PROGRAM" pack wide cart | grep -F '17,825,793 bytes packed'

# Its data is checked in several parts, and damage in any of them is found.
for at in 100 2097300 17825700; do
  cp cart damaged
  printf '!' | dd of=damaged bs=1 seek=$at conv=notrunc 2> /dev/null
  expect_refusal 'checksum is wrong' list damaged
  expect_refusal 'checksum is wrong' shares damaged
done
"$PROGRAM" list cart | grep -F '17,825,793 bytes packed'

# This has enough files to be extracted on all cores.
mkdir -p many/a/b blank_folder
for i in $(seq 100); do
  for name in "many/$i" "many/a/$i" "many/a/b/$i"; do echo "$name" > "$name"; done
done
: > many/a/empty
"$PROGRAM" pack many cart
for target in many_copy blank_folder/ "$(printf '%0250d' 1)"; do
  "$PROGRAM" extract cart "$target"
  diff -r many "$target"
done
[ "$(stat -c %a many_copy/a/1)" = "$(stat -c %a many/a/1)" ]
expect_refusal exists extract cart many
: > many/a/.partial-tree-of-x
expect_refusal 'unfinished extracts' pack many cart
rm many/a/.partial-tree-of-x

# Makes the cartridge `foreign`, as another packer may, with this hidden file added to many/a.
pack_with_hidden() {
  : > "many/a/+${1#.}"
  "$PROGRAM" pack many cart
  mv "many/a/+${1#.}" "many/a/$1"
  python3 -c 'import sys, zlib
body = open("cart", "rb").read()[:-4].replace(b"a/+", b"a/.")
sys.stdout.buffer.write(body + zlib.crc32(body).to_bytes(4, "little"))' > foreign
}

pack_with_hidden .hidden
"$PROGRAM" extract foreign with_hidden
diff -r many with_hidden

pack_with_hidden .partial-tree-of-x
expect_refusal .partial-tree-of-x extract foreign refused
[ ! -e refused ]
[ ! -e .partial-tree-of-refused ]

# Nothing that's hidden is a fault, and a folder may have more of it than one look returns.
"$PROGRAM" pack wide wide.cart
mkdir -p "wide/.deep/$(printf 'd/%.0s' $(seq 130))"
mkfifo wide/.pipe
truncate -s 4G wide/.huge
(cd wide && touch "$(printf '.\377')" $(seq -f .%g 5000))
timeout 20 "$PROGRAM" pack wide cart 2> err
cmp cart wide.cart
[ ! -s err ]
