fn parsed(words: Str) -> Chip { cli.parse<Chip>("rom", words.words().list()) }

test "a number is decimal, or hex after 0x" (value: u32) {
  text = each("{value}", "0{value}", "0x{value.hex(1)}", "0x{value.hex(20).upper_ascii()}")
  expect parsed("--base {text}") == Chip { bank_size: none, banks: none, base: Number(value) }
}

test "every option takes the largest number" {
  largest = Number(0xffff_ffff)
  expect parsed("--bank-size 4294967295 --banks 0xffffffff --base 0xFFFFFFFF")
    == Chip { bank_size: largest, banks: largest, base: largest }
}

test "anything else is refused" {
  option = each("--bank-size", "--bank-size 1 --banks", "--base")
  text = each(
    "",
    "0x",
    "x1",
    "0X1",
    "1f",
    "+1",
    "-0",
    "-1",
    "0x+1",
    "0x-1",
    "0x0x1",
    "1_0",
    "1,000",
    "1.0",
    "16K",
    "4294967296",
    "0x100000000",
    "18446744073709551617",
    "0x10000000000000001",
  )
  expect parsed("{option}={text}") fails cli.Error { .. }
}

test "only the base may be 0, and --banks needs --bank-size" {
  expect parsed("") == parsed("--base 0")
  expect parsed(
    each("--bank-size 0", "--bank-size 0x0", "--bank-size 1 --banks 0", "--banks 1")
  ) fails cli.Error { .. }
}
