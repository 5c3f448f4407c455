#!/bin/sh
# Has `rom` and `extract` fill real folders, with their owners, groups and a shell inside.
set -eu
umask 022

# This has enough files to be extracted on all cores.
mkdir -p game/maps
for i in $(seq 150); do
  for name in "game/$i" "game/maps/$i"; do echo "$name" > "$name"; done
done
"$PROGRAM" pack game cart > /dev/null
cart=$PWD/cart

identity_of() { stat -c '%i %a %u %g' "$1"; }

for command in rom extract; do
  "$PROGRAM" $command cart new > /dev/null
  for path in . ./ ../mine/. "$PWD/mine"; do
    mkdir -m 2770 mine
    before=$(identity_of mine)
    (cd mine && "$PROGRAM" $command "$cart" "$path" > /dev/null && diff -r . ../new)
    [ "$(identity_of mine)" = "$before" ]
    rm -r mine
  done

  # Only root can make another user's folder. This one's parent can't be listed or written to.
  if [ "$(id -u)" = 0 ] && command -v setpriv > /dev/null; then
    mkdir -m 711 theirs
    install -d -m 2777 -o 1000 -g 50 theirs/shared
    install -m 755 "$PROGRAM" cart theirs
    before=$(identity_of theirs/shared)
    (cd theirs && setpriv --reuid 1001 --regid 1001 --clear-groups \
      "./$(basename "$PROGRAM")" $command cart shared > /dev/null)
    diff -r theirs/shared new
    [ "$(identity_of theirs/shared)" = "$before" ]
    [ -z "$(find theirs/shared ! -group 50)" ]
    rm -r theirs
  fi

  rm -r new
done

# An earlier ROM can be named from a folder inside its own.
mkdir -p out/saves
: > out/rom.bin
: > out/assets.inc
(cd out/saves && "$PROGRAM" rom "$cart" .. > /dev/null)
[ -s out/rom.bin ]
