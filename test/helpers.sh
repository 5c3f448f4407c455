# What the shell scripts share. They try the built program, $PROGRAM, on real files, and each starts
# in an empty folder.
set -eu
top=$PWD

# Begins a step in a new, empty folder, so that it can't lean on what another has left.
step() {
  echo "$1"
  cd "$top"
  cd "$(mktemp -d step.XXXXXX)"
}

# Runs the program, and checks that it exits with 1 and gives the reason.
expect_refusal() {
  reason=$1
  shift
  code=0
  "$PROGRAM" "$@" > "$top/stdout" 2> "$top/stderr" || code=$?
  if [ "$code" != 1 ] || ! grep -qF -- "$reason" "$top/stderr"; then
    echo "$*: expected exit code 1 and '$reason', but got $code: $(cat "$top/stderr")"
    exit 1
  fi
}

# Makes the folder `game`, with two assets that overlap, and packs it into `cart`.
pack_small_game() {
  mkdir -p game/sprites game/tunes
  printf 'dragon\000\377' > game/sprites/dragon
  printf '\000\377bass' > 'game/tunes/bass line é'
  "$PROGRAM" pack game cart | grep -F '14 bytes end to end, 12 bytes packed'
}

# Packs the folder `large` into `cart`. It has too many bytes to be read before a survey, and
# its cartridge's data is checked in several parts.
pack_large_game() {
  mkdir large
  truncate -s 17M large/blank
  printf x > large/small
  "$PROGRAM" pack large cart | grep -F '17,825,793 bytes packed'
}

# Packs the folder `many` into `cart`. It has enough files to be extracted on all cores.
pack_many_files() {
  mkdir -p many/a/b
  for i in $(seq 100); do
    for name in "many/$i" "many/a/$i" "many/a/b/$i"; do echo "$name" > "$name"; done
  done
  : > many/a/empty
  "$PROGRAM" pack many cart
}
