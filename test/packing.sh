#!/bin/sh
# What `pack` takes from a real folder, and what it refuses.
. "$(dirname "$0")/helpers.sh"

step "The cartridge can't be inside the folder by way of a link, even one to a new file."
pack_small_game
mkdir links
ln -s ../game/sprites/dragon links/to_asset
ln -s ../game/new links/to_new
ln -s to_new links/to_link
for link in to_asset to_new to_link; do
  expect_refusal "can't be inside" pack game links/$link
done
[ ! -e game/new ]

step "A link that leads elsewhere is followed."
pack_small_game
mkdir links
ln -s ../elsewhere links/out
"$PROGRAM" pack game links/out
cmp elsewhere cart

step "A link in the game is refused."
pack_small_game
ln -s sprites/dragon game/link
expect_refusal "isn't a plain file" pack game cart

step "A named pipe in the game is refused."
pack_small_game
mkfifo game/pipe
expect_refusal "isn't a plain file" pack game cart

step "A game of 4 GiB is refused."
pack_small_game
truncate -s 4G game/huge  # The file is sparse, so it takes no room.
expect_refusal 'under 4 GiB' pack game cart

step "A name that isn't UTF-8 is refused."
pack_small_game
printf x > "game/$(printf 'a\377')"
expect_refusal 'has to be UTF-8' pack game cart

step "A scratch name is refused."
pack_many_files
: > many/a/.partial-tree-of-x
expect_refusal 'unfinished extracts' pack many cart

step "Nothing that's hidden is a fault, and a folder may have more of it than one look returns."
pack_large_game
mkdir -p "large/.deep/$(printf 'd/%.0s' $(seq 130))"
mkfifo large/.pipe
truncate -s 4G large/.huge
(cd large && touch "$(printf '.\377')" $(seq -f .%g 5000))
timeout 20 "$PROGRAM" pack large again 2> err
cmp again cart
[ ! -s err ]
