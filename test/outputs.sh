#!/bin/sh
# Wherever `pack` is told to save, and wherever its standard streams go, it either fails or leaves
# just the cartridge there.
set -eu

mkdir game
printf dragontail > game/dragon
"$PROGRAM" pack game expected > /dev/null
ln -s /dev/stdout link_to_stdout
ln -s got link_to_got

# Each of these sends standard output to the file `got`.
to_file() { pack "$@" > got; }
to_end_of_file() { pack "$@" >> got; }
to_pipe() { pack "$@" | cat > got; }

pack() {
  if [ "$1" = /dev/stderr ]; then
    "$PROGRAM" pack game "$1" 2>&1 || echo $? > code
  else
    "$PROGRAM" pack game "$1" 2> /dev/null || echo $? > code
  fi
}

# Takes one of those ways, a path to save to, and `or_refused` if the system may deny that path.
check() {
  rm -f got
  echo 0 > code
  "$1" "$2"
  if [ "$(cat code)" = 0 ] && cmp -s got expected; then return; fi
  if [ "$(cat code)" = 1 ] && [ "${3-}" = or_refused ] && [ ! -s got ]; then return; fi
  echo "pack game $2, $1: exit code $(cat code), and $(wc -c < got) bytes that aren't the cartridge"
  failed=1
}

failed=0
for way in to_file to_end_of_file to_pipe; do
  for out in /dev/stdout /dev//stdout /dev/./stdout /dev/stderr; do check $way $out; done
  for out in /dev/fd/1 /proc/self/fd/1 link_to_stdout; do check $way $out or_refused; done
done
check to_file got
check to_file link_to_got or_refused
exit $failed
