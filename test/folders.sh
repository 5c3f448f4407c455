#!/bin/sh
# Has `rom` and `extract` write into real folders, with their owners, groups, links and locks.
. "$(dirname "$0")/helpers.sh"
umask 022

identity_of() { stat -c '%i %a %u %g' "$1"; }

for command in rom extract; do
  step "$command fills an empty folder that a shell is inside, and it stays the same folder."
  pack_many_files
  "$PROGRAM" $command cart new
  for path in . ./ ../mine/. "$PWD/mine"; do
    mkdir -m 2770 mine
    before=$(identity_of mine)
    (cd mine && "$PROGRAM" $command ../cart "$path" && diff -r . ../new)
    [ "$(identity_of mine)" = "$before" ]
    rm -r mine
  done

  # Only root can make another user's folder.
  if [ "$(id -u)" = 0 ] && command -v setpriv > /dev/null; then
    step "$command fills another user's folder, whose parent can't be listed or written to."
    pack_many_files
    "$PROGRAM" $command cart new
    mkdir -m 711 theirs
    install -d -m 2777 -o 1000 -g 50 theirs/shared
    install -m 755 "$PROGRAM" cart theirs
    before=$(identity_of theirs/shared)
    (cd theirs && setpriv --reuid 1001 --regid 1001 --clear-groups \
      "./$(basename "$PROGRAM")" $command cart shared > /dev/null)
    diff -r theirs/shared new
    [ "$(identity_of theirs/shared)" = "$before" ]
    [ -z "$(find theirs/shared ! -group 50)" ]
  fi
done

# Packs one asset of one byte into `cart`.
pack_one_byte() {
  mkdir game
  printf '!' > game/mark
  "$PROGRAM" pack game cart
}

# A run that waits on a pipe or a lock, or reads a huge file, is stopped.
rom() { timeout 10 "$PROGRAM" rom cart "$@"; }

# `rom` has to refuse this path in just these words, and to leave nothing beside it.
expect_in_use() {
  before=$(ls -A)
  code=0
  rom "$1" > "$top/stdout" 2> "$top/stderr" || code=$?
  echo "cartpack: $1: it already exists" | diff - "$top/stderr"
  [ "$code" = 1 ]
  [ ! -s "$top/stdout" ]
  [ "$(ls -A)" = "$before" ]
}

step "An empty folder will do for rom, but not a link to one, or a link to nothing."
pack_one_byte
mkdir empty
ln -s empty to_empty
ln -s nothing to_nothing
expect_in_use to_empty
expect_in_use to_nothing
[ -z "$(ls -A empty)" ]
rom empty > printed 2> err
echo '1 asset, 1 byte end to end, 1 byte used, 1 byte in 1 bank' | diff - printed
[ ! -s err ]

step "An earlier ROM isn't replaced by way of a link."
pack_one_byte
for folder in out earlier; do rom $folder --bank-size 9 --base 9; done
ln -s out to_rom
for link in to_rom to_rom/ to_rom/. to_rom/./; do expect_in_use $link; done
diff -r out earlier

step "An earlier ROM can be named from a folder inside its own."
pack_one_byte
mkdir -p out/saves
: > out/rom.bin
: > out/assets.inc
(cd out/saves && "$PROGRAM" rom ../../cart ..)
[ -s out/rom.bin ]

step "A rebuild keeps the folder, a read-only mode, and the old bytes in a hard link."
pack_one_byte
rom out --bank-size 9 --base 9
rom expected
cp out/rom.bin expected/release.bin
ln out/rom.bin out/release.bin
chmod 400 out/rom.bin
before=$(identity_of out)
for path in out out/ out/. "$PWD/out"; do
  rom "$path"
  diff -r out expected
done
[ "$(identity_of out)" = "$before" ]
[ "$(stat -c %a out/rom.bin)" = 400 ]

step "An earlier ROM may be of any size."
pack_one_byte
for folder in out expected; do rom $folder; done
truncate -s 500G out/rom.bin out/assets.inc  # These are sparse, and take no room.
rom out
diff -r out expected

step "Runs at the same time all succeed, and both files are the last one's."
pack_one_byte
rom out
workers=
for first in $(seq 8); do
  for n in $(seq "$first" 8 24); do rom out --bank-size "$n" --base "$n"; done 2>> err &
  workers="$workers $!"
done
for worker in $workers; do wait "$worker"; done
[ ! -s err ]
[ "$(ls -A out | wc -l)" = 2 ]
grep -x "ADDR_MARK = $(wc -c < out/rom.bin)" out/assets.inc

step "Nothing is read from a pipe that's named assets.inc."
pack_one_byte
rom out
rm out/assets.inc
mkfifo out/assets.inc
expect_in_use out
