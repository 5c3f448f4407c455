#!/bin/sh
# Has the commands read cartridges from real files and pipes, and print to real streams.
. "$(dirname "$0")/helpers.sh"

step "Names and bytes that aren't ASCII are printed as they are."
pack_small_game
"$PROGRAM" list cart | grep -F 'tunes/bass line é'
"$PROGRAM" cat cart sprites/dragon | cmp - game/sprites/dragon

step "A cartridge may come through a pipe."
pack_small_game
for command in list shares; do
  "$PROGRAM" $command cart > expected
  cat cart | "$PROGRAM" $command /dev/stdin | cmp - expected
done
"$PROGRAM" pack game /dev/stdout | "$PROGRAM" cat /dev/stdin sprites/dragon > piped
cmp piped game/sprites/dragon

step "Output that's lost is a failure like any other."
pack_small_game
for command in 'pack game cart' 'list cart' 'shares cart' 'shares cart sprites/dragon' \
  'cat cart sprites/dragon' 'rom cart unreported'; do
  code=0
  "$PROGRAM" $command > /dev/full 2> err || code=$?
  if [ "$code: $(cat err)" != '1: cartpack: standard output: the disk is full' ]; then
    echo "$command > /dev/full: got $code: $(cat err)"
    exit 1
  fi
done

step "A truncated cartridge is refused."
pack_small_game
head -c 40 cart > short
expect_refusal truncated list short

step "A file that's larger than the memory is refused by its header."
pack_small_game
cp cart padded
truncate -s 500G padded disk_image  # These are sparse, and take no room.
for command in 'list %s' 'shares %s' 'shares %s x' 'cat %s x' 'extract %s unpacked' \
  'rom %s unpacked'; do
  expect_refusal "after the cartridge's end" $(printf "$command" padded)
  expect_refusal "isn't a cartridge" $(printf "$command" disk_image)
done
rm padded disk_image

step "Damage is found in any part of a large cartridge's data."
pack_large_game
for at in 100 2097300 17825700; do
  cp cart damaged
  printf '!' | dd of=damaged bs=1 seek=$at conv=notrunc 2> /dev/null
  expect_refusal 'checksum is wrong' list damaged
  expect_refusal 'checksum is wrong' shares damaged
done
"$PROGRAM" list cart | grep -F '17,825,793 bytes packed'
