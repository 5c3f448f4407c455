import ./joins { Join }

fn chains_of(words: [Str]) -> Chains {
  join_by_index(Index(words.map(word => word.bytes)), List.filled(words.size, true))
}

test "the longest overlap wins a beginning, and the loser tries a shorter one" {
  chains = chains_of(["abcx", "cy", "pbc", "qabc", "rab"])
  expect chains.firsts == [2, 3, 4]
  expect chains.joins[3] == Join { next: 0, overlap: 3 }
  expect chains.joins[2] == Join { next: 1, overlap: 1 }
  expect chains.joins[4] is none
}

test "a chain is never closed into a ring" {
  alone = chains_of(["aba"])
  expect alone.firsts == [0] and alone.joins == [none]

  chains = chains_of(["ab", "bc", "ca"])
  expect chains.firsts == [0] and chains.joins[2] is none
}

test "a string that's left out isn't joined" {
  chains = join_by_index(Index(["ab".bytes, "bc".bytes]), [true, false])
  expect chains.firsts == [0] and chains.joins == [none, none]
}
