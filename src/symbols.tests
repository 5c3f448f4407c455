import ./cartridge { Entry }
import ./samples

expect symbol_of("maps/cave-1") == "MAPS_CAVE_1"
expect symbol_of("tunes/é") == "TUNES_C3A9"
expect symbol_of("9 Lives_😀.bin") == "9_LIVES_F09F9880_BIN"

// These are the ends of each range, and their neighbors.
expect symbol_of("/09:@AZ[`az\{~") == "_09__AZ__AZ__"
expect symbol_of([u8(127), 128, 255]) == "_80FF"

fn check_names(names: [Str]) {
  image = samples.encode(names.map(name => Entry { name, start: 0, size: 0 }), "")
  check_distinct(cartridge.decode(image).directory)
}

test "names that differ may have the same symbol" {
  (first, second) = each(("A", "a"), ("a-b", "a/b"), ("c3a9", "é"))
  expect check_names([first, second]) fails SameSymbol { first, second }
}

test "the first asset whose symbol is taken is refused, with the one that took it" {
  check_names(["A", "B-", "a_", "b"])
  expect check_names(["A", "B-", "B.", "B_", "a"]) fails SameSymbol { first: "B-", second: "B." }
}
