// The chip that a ROM is made for, as the command line describes it.

import cli

pub data Chip {
  bank_size: Positive?,      // cut the ROM into banks of N bytes
  banks: Positive?,          // pad the ROM to exactly N banks
  base: Number = Number(0),  // the address at which the console sees a bank
} where banks is none or bank_size is not none, "--banks needs --bank-size"

pub Chip is cli.Cli {
  bank_size as "--bank-size N", banks as "--banks N", base as "--base N"
}

pub type Number = distinct u32
pub type Positive = Number where u32(it) > 0, "can't be 0"

pub Number is Shown {
  fn text(self) -> Text { "{u32(self)}" }
}

pub Number is FromText {
  misfit = "has to be below 2^32, in decimal or in hex after 0x"

  fn read(text: Str) -> Number? {
    value = if text.strip_prefix("0x") is some(digits) {
      digits.parse_digits(16)
    } else {
      text.parse_digits(10)
    }

    Number(try u32.of(try value))
  }
}
