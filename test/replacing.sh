#!/bin/sh
# What `pack` may replace, tried on real links, pipes and streams.
set -eu

mkdir game mine
printf dragontail > game/dragon
"$PROGRAM" pack game expected > /dev/null
echo 'my notes' | tee original > mine/notes

# Packs to this path, which leads to the notes. That has to be refused, and to leave no trace.
expect_kept() {
  code=0
  "$PROGRAM" pack game "$1" 2> err || code=$?
  reason="it isn't a cartridge, so it won't be replaced"
  if [ "$code: $(cat err)" != "1: cartpack: $1: $reason" ]; then
    echo "pack game $1: got $code: $(cat err)" >&2
    exit 1
  fi
  cmp original mine/notes >&2
  [ "$(ls -A mine)" = notes ]
}

ln -s mine/notes link
ln -s link link_to_link
ln mine/notes 'hard link é'
for out in mine/notes ./mine/./notes "$PWD/mine/notes" link link_to_link 'hard link é'; do
  expect_kept "$out" > printed
  [ ! -s printed ]
done

# The shell may have the file open too, and a path in /dev can lead to it.
expect_kept mine/notes >> mine/notes
expect_kept /dev/fd/3 3>> mine/notes
expect_kept /dev/fd/3/notes 3< mine
expect_kept /dev/stdin < mine/notes

# A link to a cartridge is followed, and stays a link.
head -c 4 expected > cut
ln -s cut link_to_cut
"$PROGRAM" pack game link_to_cut
cmp cut expected
[ -L link_to_cut ]

# Only a file's beginning is read. This one is sparse, and takes no room.
truncate -s 500G cut
timeout 20 "$PROGRAM" pack game cut
cmp cut expected

# A stream is added to, whatever its file holds.
for out in /dev/stdout /dev//stdout /./dev/stdout /dev/fd/1; do
  cp original log
  "$PROGRAM" pack game $out >> log
  cat original expected | cmp - log
done
for out in /dev/stderr /dev/./stderr /dev/fd/2; do
  cp original log
  "$PROGRAM" pack game $out 2>> log
  cat original expected | cmp - log
done

# Nothing is read from a device or a pipe. /dev/zero's bytes would be refused.
"$PROGRAM" pack game /dev/zero
timeout 20 "$PROGRAM" pack game /dev/stdout | cmp - expected

# A named pipe and a folder are refused by the save, in its own words.
mkfifo pipe
[ "$(timeout 20 "$PROGRAM" pack game pipe 2>&1)" \
  = "cartpack: pipe: it's a pipe, a socket or a device that can't be used here" ]
[ "$("$PROGRAM" pack game mine 2>&1)" = "cartpack: mine: it's a folder" ]
